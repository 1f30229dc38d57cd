# Notes

## Open questions about the spec

- **Does asking once settle an ambiguous fragment for good?** Here it doesn't. While "rope" is part
  of two established things, the partner asks every time, even after it was confirmed as one of
  them. Otherwise she could pay out rope to someone who is falling.
- **What counts as an exchange that both understood?** Here, one of three things: she asked and you
  said yes; what one of you did was what the other needed; or she answered your line, you were shown
  how she took it, and you went on without saying no.

## Rules that must always hold

1. Neither of us ever says more words than the altitude allows.
2. A fragment gains a meaning only through an exchange that we both understood.
3. If what I say could stand for two established things, she asks before she acts.
4. Shorthand that we've agreed on is never lost, and if it fits only one thing, it works.
5. She only uses shorthand that comes from things we've both understood.
6. The summit conversation is printed twice, line for line: as spoken, and with all that it meant.
