# Personal Digest Editions

An HTTP service that assembles each reader's daily or weekly digest. SPEC.md has the brief, and
NOTES.md has the rules and the open questions.
