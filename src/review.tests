import ./notes { Place }
import ./samples { Drawn, atlas, day, on }

fn marked(mark: Mark, noted: [Event]) -> List<Note> {
  noted.map(event => Note { cow: "7", event, mark, place: Place { file: "ann.txt", line: 1 } })
}

fn reviewed(standing: [Event], noted: [Event], wrong: [Event] = []) -> Review {
  review(Registered { standing }, marked(:plain, noted) + marked(:wrong, wrong), Limits {}, day(0))
}

fn records(to_record: [Event]) -> Review { Review { to_withdraw: [], to_record, questions: [] } }
fn asks(questions: [Question]) -> Review { Review { to_withdraw: [], to_record: [], questions } }

test "several reports of a calving make one event, with the earliest date" {
  expect reviewed([], [on(0, :calved), on(-2, :calved), on(0, :calved)])
    == records([on(-2, :calved)])
  expect reviewed([on(-1, :calved)], [on(-3, :calved), on(0, :calved)]) == records([])
}

test "events are put in order" {
  (calving, move, breeding) = (on(-60, :calved), on(-60, :moved("fresh")), on(0, atlas))
  expect reviewed([], [breeding, move, calving]) == records([calving, move, breeding])
}

test "a move back to a pen isn't a repeat" {
  (there, away, back) = (on(-2, :moved("a")), on(-1, :moved("b")), on(0, :moved("a")))
  expect reviewed([there], [back]) == records([])
  expect reviewed([there], [back, away]) == records([away, back])
}

test "two new notes that disagree both wait, and the cow's other notes don't" {
  (yes, no, move) = (on(-1, :pregnant), on(0, :open), on(0, :moved("a")))
  expect reviewed([], [no, yes, move])
    == Review { ..records([move]), questions: [:contradiction(yes, no)] }
}

test "a note that disagrees with the register waits" {
  (first, second) = (on(-3, :calved), on(0, :calved))
  expect reviewed([second], [first]) == asks([:contradiction(second, first)])
}

test "a note from the future waits, and doesn't hold up a true one" {
  expect reviewed([], [on(0, :calved), on(9, :calved)])
    == Review { ..records([on(0, :calved)]), questions: [:in_future(on(9, :calved))] }
}

test "a pregnancy waits for the late note of its breeding" {
  (calving, breeding, check) = (on(-100, :calved), on(-35, atlas), on(0, :pregnant))
  expect reviewed([calving], [check]) == asks([:no_breeding(check)])
  expect reviewed([calving], [check, breeding]) == records([breeding, check])
}

test "a late open check can't undo a registered pregnancy, unless a breeding followed it" {
  (check, late, again) = (on(0, :pregnant), on(-60, :open), on(-40, atlas))
  standing = [on(-100, atlas), check]
  expect reviewed(standing, [late]) == asks([:contradiction(late, check)])
  expect reviewed(standing, [late, again]) == records([late, again])
}

test "a correction replaces the registered event" {
  (mistaken, right) = (on(-9, :calved), on(-1, :calved))
  expect reviewed([mistaken], [mistaken, right], wrong: [mistaken])
    == Review { ..records([right]), to_withdraw: [mistaken] }
}

test "withdrawing a breeding puts its pregnancy in doubt" {
  (breeding, check) = (on(-35, atlas), on(0, :pregnant))
  expect reviewed([on(-100, :calved), breeding, check], [], wrong: [breeding])
    == Review { ..asks([:no_breeding(check)]), to_withdraw: [breeding] }
}

test "a withdrawn event comes back only when it's restored" {
  calving = on(0, :calved)
  registered = Registered { withdrawn: [calving] }
  restore = marked(:restore, [calving])
  expect review(registered, marked(:plain, [calving]), Limits {}, day(0))
    == asks([:was_withdrawn(calving)])
  expect review(registered, restore, Limits {}, day(0)) == records([calving])
  expect review(registered, restore + marked(:wrong, [calving]), Limits {}, day(0))
    == asks([:wrong_and_restored(calving)])
}

type Morning = List<Drawn> where it.size <= 8
type Mornings = List<Morning> where it.size <= 8

test "however notes arrive, the history stays possible and a second run sends nothing" (
  mornings: Mornings,
) {
  var standing = List<Event>(), noted = List<Event>()
  for morning in mornings {
    noted.append(morning.map(drawn => drawn.event()))
    to_record = reviewed(standing, noted).to_record
    expect reviewed(standing, noted.reversed()).to_record == to_record

    standing.append(to_record)
    expect reviewed(standing, noted).to_record == []
    expect reviewed(standing, []).questions.all(question => question is :bred_while_pregnant(_))
  }
}

fn Question.is_about(self, f: fn(Event) -> Bool) -> Bool {
  match self {
    :contradiction(a, b) => f(a) or f(b)
    :no_breeding(event) => f(event)
    else => false
  }
}

test "no note is dropped in silence" (earlier: List<Drawn>, later: List<Drawn>) {
  standing = reviewed([], earlier.map(drawn => drawn.event())).to_record
  noted = later.map(drawn => drawn.event())
  outcome = reviewed(standing, noted)
  for event in noted {
    expect (standing + outcome.to_record).any(other => is_near(event, other))
      or outcome.questions.any(question => question.is_about(other => is_near(event, other)))
  }
}

fn is_near(a: Event, b: Event) -> Bool { a.what == b.what and a.days_until(b).abs() <= 2 }
