# needle

Needle control for an industrial sewing machine. SPEC.md says what it has to do.
