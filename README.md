# Will the Carpet Hold

A maker of weaving puzzles. SPEC.md says what it's to do, and NOTES.md has its rules.
