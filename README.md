# consensus
Finds an overall order that disagrees least with many partial rankings. SPEC.md describes it, and NOTES.md lists its rules.
