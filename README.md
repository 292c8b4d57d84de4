# Spill Crew Callout

Calls responders in parallel until every boat crew has the skills that it needs. SPEC.md has the
brief, and NOTES.md the rules.
