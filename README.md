# meter-reads

A command that turns cumulative meter readings into consumption. SPEC.md describes it, and NOTES.md has its rules.
