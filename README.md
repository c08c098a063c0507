# spantree

Builds a call tree for each request from scattered spans. SPEC.md says what it's for.
