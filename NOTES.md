# Notes

## Open questions
- SPEC.md gives no API for either server, and no format for notes, so this project chooses them. Do the farm's real servers take conditional writes? Rules 1 and 3 depend on that when two runs, or a run and a person, act at once.

## Rules that must always hold
1. One calving is registered once, however many people noted it, and however often the command is run or cut short.
2. A new breeding cancels the unfinished reminders that came from the previous one.
3. A completed chore stays completed.
4. A problem with one cow never holds up another's notes.
5. A note that can't be true isn't registered. We're asked about it instead.
6. A cow's new events reach the register in the order that they happened.
7. Nothing leaves the register unless one of us marked it wrong.
