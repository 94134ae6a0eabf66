# steelpan

A library for C programs that fits decaying sine waves to a struck steelpan note. SPEC.md says what
it's for, and NOTES.md has its rules.
