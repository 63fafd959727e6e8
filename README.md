# Dairy Barn Notebook
`barn FOLDER` combines a family's barn notes, sends each cow's events to a herd register, and creates, moves or cancels her reminders on a chore server. It then prints today's jobs by pen, and questions about notes that don't fit together. It writes no files, and is safe to run again at any time, or on two computers at once.

## Try it
Build it with `stet build`, which writes tmp/main. example/ has two people's notes, and a stand-in for both servers.

    python3 example/stand_in.py 8080 & sleep 1
    export REGISTER_URL=http://127.0.0.1:8080/register REGISTER_TOKEN=any
    export CHORES_URL=http://127.0.0.1:8080/chores CHORES_TOKEN=any
    tmp/main example
    kill $!

On 8 January 2027, that prints:

    Jobs for 2027-01-08

    Pen fresh
      214: fresh cow check

    Pen north
      187: watch for return to heat (11 days late)
      187: pregnancy check

    Questions
      93: checked open on 2027-01-07 (ben.txt:3) and checked pregnant on 2027-01-07 (ann.txt:4) don't fit together. Which is wrong?

The exit code is 0 if everything is up to date, 1 if there are questions, 2 if it couldn't start, and 3 if a file or a server failed and work is left for the next run.

## Writing notes
Each person has a file in the folder, such as ann.txt. A line has a date, a cow's tag and what happened.

    2027-01-05 214 calved            # anything after a # is a remark
    2027-01-05 214 moved to fresh
    2027-01-06 187 bred to Atlas
    2027-01-07 93 pregnant
    2027-01-07 61 open

To correct a note, put `wrong` before it, or before a copy of it in your own file, and write the right one. That strikes the event out whoever noted it, and withdraws it from the register. To undo that, change `wrong` to `restore`. Editing or deleting a line withdraws nothing, so old notes can be put away.

    wrong 2027-01-06 187 bred to Atlas
    2027-01-02 187 bred to Atlas

## The farm's intervals
The folder also needs a farm.json, like [the example's](example/farm.json). Each of its `reminders` is a `job` that's due some `days` `after` the cow's latest `calving`, `breeding` or `open_check`. With `until`, a later `breeding` or `check` cancels it.

It may also change these `limits`, which are in days, as in `"limits": {"same_event": 1}`.

| Limit | Default | Meaning |
|-|-|-|
| same_event | 2 | Matching notes at most this far apart are one event (0 to 10) |
| shortest_gestation, longest_gestation | 240, 310 | From a breeding to its calving (150 to 365) |
| calving_to_breeding | 14 | The soonest that a cow is bred after calving |
| breeding_to_check | 25 | The soonest that a check can find a pregnancy |
| date_correction | 10 | A completed chore still counts if its event's date is corrected by at most this |

## The servers
Each is sent its bearer token, and speaks JSON. Both respond to `GET /cows` with a list of tags, to a cow with no records with `[]`, and to a write whose condition doesn't hold with 412.

**The register** lists a cow's entries in order at `GET /cows/TAG/entries`. `PUT /cows/TAG/entries/N`, with `If-None-Match: *`, adds the Nth, counting from 1. `action` is `record` or `withdraw`, and `what` is `"calved"`, `"pregnant"`, `"open"`, `{"bred": SIRE}` or `{"moved": PEN}`.

    {"action": "record", "event": {"date": "2026-12-07", "what": {"bred": "atlas"}}, "noted_by": ["ann"]}

**The chore server** lists all of a cow's chores, finished ones too, at `GET /cows/TAG/chores`. `PUT /cows/TAG/chores/ID` creates one with `If-None-Match: *`, or replaces one with `If-Match: "VERSION"`. The server adds `id` and `version`, and raises the version at every change. `status` is `open`, `done` or `canceled`, and `pen` and `source` are optional. People mark chores as done there.

    {"id": "barn-2", "version": 1, "job": "pregnancy check", "due": "2027-01-08", "pen": "north",
     "status": "open", "source": {"after": "breeding", "date": "2026-12-07", "days": 32}}

## What's proved, and what's tested
These are proved of what a run decides to do, given a cow's notes, history and chores:
- It registers no calving twice, or less than 150 days from another that stays in the register.
- It registers only events that someone noted, that nobody marked wrong and that aren't in the future, in order of date.
- It withdraws exactly the registered events that are marked wrong.
- It cancels every unfinished reminder from a registered breeding that a later one follows.
- It never moves or cancels a completed chore.

It's also proved that a failed call about one cow is never passed up to the run as a whole, and that no index or conversion in this project's code can panic.

The rest is only tested. That includes reading the notes and the register's entries, that good notes do get registered and reminders made, the other impossible sequences, and the printed page. Carrying the decisions out is tested against fake servers, with lost replies, crashes, one cow's calls failing, several runs at once, and a chore that's completed during a run. test/run.py runs the built program on five years of notes about 500 cows, which takes a few seconds.
