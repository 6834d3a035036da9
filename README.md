# isolation
Tests whether a transactional store isolates transactions as it claims. SPEC.md says what it's for,
and NOTES.md lists the rules that it keeps.
