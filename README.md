# Pulling a Story Overnight

A publishing service on Postgres. SPEC.md says what it's for, and NOTES.md has its rules.
