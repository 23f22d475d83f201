# wov

A file system for simulated write-once discs. SPEC.md says what it's for.
