# morton
Morton keys for simulations in three dimensions. SPEC.md says what it's for, and NOTES.md lists its rules.
