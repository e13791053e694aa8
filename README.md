# Family Tracing Name Watch

A broker that sends newly transcribed archive entries to the caseworkers whose standing inquiries
they may answer. SPEC.md has the brief, and NOTES.md has the rules.
