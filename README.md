# Rooms With Bounded Load

Simulated chat servers that place rooms by consistent hashing, with a firm load ceiling. SPEC.md
has the brief, and NOTES.md the rules.
