# Weights of Evidence

A Stet package for Dempster-Shafer evidence, with exact weights. SPEC.md says what it's for.
