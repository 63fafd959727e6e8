# Notes

## Open questions
- SPEC.md gives no API for either server, and no format for notes, so this project chooses them (see README.md). Do the farm's real servers take conditional writes? Rules 1 and 3 depend on that when two runs, or a run and a person, act at once.
- Reminders always follow the latest breeding, as SPEC.md says. If a cow turns out to have settled to an earlier one, she's dried off late unless the later one is marked wrong. Should a pregnancy check be able to name its breeding?

## Rules that must always hold
1. One calving is registered once, however many people noted it, and however often the command is run or cut short.
2. A new breeding cancels the unfinished reminders that came from the previous one.
3. A completed chore stays completed.
4. A problem with one cow never holds up another's notes.
5. A note that can't be true isn't registered. We're asked about it instead.
6. A cow's new events reach the register in the order that they happened.
7. Nothing leaves the register unless one of us marked it wrong.

## Other rules
- Tags, sires and pens are compared and sent in lower case. Leading zeros count, so 07 and 7 are two cows.
- Today is the date in the computer's time zone. A note with a later date waits, with a question.
- Several reports of one event take the date that's already registered, or else the earliest. `noted_by` names those who wrote that very date.
- A move back to a pen, after a move elsewhere, is a new event however soon it comes.
- Events on one day are taken in this order: calving, check, breeding, move.
- These contradict each other: two pens on one day; two sires, or two results of a check, within `same_event` days; a calving, breeding or pregnancy too soon after a calving; and a calving too soon after an open check.
- A note that contradicts the register waits. If two new notes contradict each other, both wait. The cow's other notes go ahead.
- A calving or a pregnancy waits until a breeding explains it, unless the cow has no earlier calving, breeding or open check.
- A breeding that follows a pregnant check is registered, and asked about until her next check, breeding or calving.
- A late note is added at the end of the cow's entries, with its own date. If an entry is refused, her later ones wait for it.
- If a sent line's date is edited by up to `date_correction` days, we're asked whether the old one is wrong. A larger edit counts as a new note.
- A note of a withdrawn event is asked about until it's marked `wrong` or `restore`. With both marks, `wrong` wins.
- A calving, or an open check at least `breeding_to_check` days after a breeding, cancels that breeding's reminders. A sooner check changes nothing. An open check's own reminders end at her next breeding, check or calving.
- A reminder is created even if it's already overdue, and is listed every day until it's finished.
- A chore that a person canceled isn't made again, one that they put off keeps its day until its event or interval changes, and one with no `source` is listed but never changed.
- A job that's renamed in farm.json is a new job.
- If a server doesn't answer `GET /cows`, or refuses the token, the run goes on without it. Without the register, only unreadable lines are asked about.
