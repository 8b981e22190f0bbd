# Meal Penalty Rate Book

A server that prices the meal penalties in a film shoot's wrap report. SPEC.md describes it, and NOTES.md has its rules.
