// Inputs whose answers are small, so that the work has to be too.

import evidence { Evidence, Frame, Mass, Rule, Weight, combine }
import tasks

fn numbers(count: Size) -> Frame<Int> { Frame.of(List.filled_by(count, n => n)) }

// Work that grows too fast is stopped here, before it can fill the machine.
const modest = tasks.Limits { cpu: :total(5s), memory: 100 << 20 }

test "40 sources that each rule out a different possibility can be pooled" {
  rule = each(Rule.average, Rule.disjunctive)
  conflict = tasks.isolated(limits: modest, () => {
    frame = numbers(40)
    sources = frame.possibilities().map(ruled_out => {
      Evidence.simple(frame, frame.possibilities().filter(n => n != ruled_out), Weight.percent(50))
    })

    combine(sources, rule).conflict
  })

  expect conflict == Weight.ratio(1, 1 << 40)
}
