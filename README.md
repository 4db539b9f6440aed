# steady

A library that steadies shaky video, for a Rust program to call. SPEC.md says what it's to do, and NOTES.md lists its rules.
