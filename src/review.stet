// Sets one cow's notes beside her registered history, and decides what to send and what to ask.
import time { Date }
import ./events { Event }
import ./farm { Limits }
import ./notes { Mark, Note }
import ./sequences { breeding_while_pregnant, clash, lacks_breeding }

// What the register has for a cow. An event that was withdrawn and then restored is in both lists.
pub data Registered {
  standing: List<Event> = [],
  withdrawn: List<Event> = [],
  authors: List<(Event, Text)> = [],
}

pub type Question =
  | in_future(Event)
  | contradiction(Event, Event)
  | no_breeding(Event)
  | was_withdrawn(Event)
  | wrong_and_restored(Event)
  | bred_while_pregnant(Event)
  | date_edited(sent: Event, noted: Event)

pub data Review { to_withdraw: List<Event>, to_record: List<Event>, questions: List<Question> }

pub fn review(registered: Registered, notes: [Note], limits: Limits, today: Date) -> Review {
  // No calving is sent within 150 days of another that's sent, or that stays in the register.
  claim every event in result.to_record { result.to_record.count(other => other == event) == 1 }
  claim every event in result.to_record {
    every other in result.to_record { other == event or not could_be_one_calving(event, other) }
  }

  claim every event in result.to_record {
    every known in registered.standing {
      result.to_withdraw.has(known) or not could_be_one_calving(event, known)
    }
  }

  // Nothing is sent unless someone noted it, nobody marked it wrong and its day has come.
  claim every event in result.to_record { is_vouched_for(event, notes, today) }

  // Events are sent in order of date.
  claim every at in 1..result.to_record.size {
    result.to_record[at - 1].date.day_number() <= result.to_record[at].date.day_number()
  }

  // An event is withdrawn exactly when it's registered and someone marked it wrong.
  claim every event: Event {
    result.to_withdraw.has(event) == (registered.standing.has(event) and is_struck(event, notes))
  }

  to_withdraw = registered.standing.filter(event => is_marked(notes, event, :wrong))
  kept = registered.standing.filter(event => not is_marked(notes, event, :wrong))

  var questions = List<Question>()
  noted = noted_events(registered, notes, today, edit questions)
  distinct = without_repeats(noted, kept, limits)
  agreed = without_contradictions(distinct, kept, limits, edit questions)
  to_record =
    without_unexplained(agreed, kept, limits, edit questions).sorted_by(event => event.order())

  questions.append(questions_about(kept + to_record, limits))
  questions.append(edited_dates(registered, notes, limits))
  Review { to_withdraw, to_record, questions }
}

spec fn could_be_one_calving(a: Event, b: Event) -> Bool {
  a.what is :calved and b.what is :calved and -150 < a.date.day_number() - b.date.day_number() < 150
}

spec fn is_struck(event: Event, notes: [Note]) -> Bool {
  any note in notes { note.event == event and note.mark is :wrong }
}

spec fn is_vouched_for(event: Event, notes: [Note], today: Date) -> Bool {
  event.date <= today and not is_struck(event, notes) and any note in notes { note.event == event }
}

fn is_marked(notes: [Note], event: Event, mark: Mark) -> Bool {
  notes.any(note => note.event == event and note.mark == mark)
}

// Returns the events that the notes vouch for and the register lacks, earliest first.
fn noted_events(
  registered: Registered,
  notes: [Note],
  today: Date,
  edit questions: List<Question>,
) -> List<Event> {
  claim every event in result {
    is_vouched_for(event, notes, today) and not registered.standing.has(event)
  }

  var noted = List<Event>()
  for note in notes {
    event = note.event
    if is_marked(notes, event, :wrong) {
      if note.mark is :restore { questions.push_unique(:wrong_and_restored(event)) }
    } else if registered.standing.has(event) {
      continue
    } else if registered.withdrawn.has(event) and not is_marked(notes, event, :restore) {
      questions.push_unique(:was_withdrawn(event))
    } else if event.date > today {
      questions.push_unique(:in_future(event))
    } else {
      noted.push_unique(event)
    }
  }

  // The text breaks ties, so that the order of the files doesn't matter.
  noted.sorted_by(event => (event.order(), "{event}"))
}

// Of several reports of one event, this keeps the earliest, or none if it's registered already.
fn without_repeats(noted: [Event], kept: [Event], limits: Limits) -> List<Event> {
  claim every event in result { noted.has(event) }

  moves = (kept + noted).filter(event => event.what is :moved(_))
  var distinct = List<Event>()
  for event in noted {
    if kept.any(known => repeats(event, known, moves, limits)) { continue }
    if distinct.any(known => repeats(event, known, moves, limits)) { continue }
    distinct.push(event)
  }

  distinct
}

fn repeats(event: Event, known: Event, moves: [Event], limits: Limits) -> Bool {
  if event.what != known.what or known.days_until(event).abs() > limits.same_event { return false }
  if event.what is not :moved(_) { return true }

  // A cow who went somewhere else in between really did move to this pen twice.
  (first, last) = (min(event.day(), known.day()), max(event.day(), known.day()))
  not moves.any(other => {
    other.what != event.what and first <= other.day() <= last and other.day() != known.day()
  })
}

// The register wins against a new note. Between two new notes there's no telling, so both wait.
fn without_contradictions(
  distinct: [Event],
  kept: [Event],
  limits: Limits,
  edit questions: List<Question>,
) -> List<Event> {
  claim every event in result { distinct.has(event) }
  claim every event in result {
    every known in kept { known == event or not could_be_one_calving(event, known) }
  }

  claim every event in result {
    every other in result { other == event or not could_be_one_calving(event, other) }
  }

  var possible = List<Event>()
  for event in distinct {
    if kept.first_where(known => clash(known, event, limits)) is some(known) {
      questions.push(:contradiction(known, event))
    } else {
      possible.push(event)
    }
  }

  questions.append(contradictions_among(possible, limits))
  possible.filter(event => not possible.any(other => clash(event, other, limits)))
}

fn contradictions_among(history: [Event], limits: Limits) -> List<Question> {
  var questions = List<Question>()
  for at, event in history {
    for other in history[at + 1..] {
      if clash(event, other, limits) { questions.push(:contradiction(event, other)) }
    }
  }

  questions
}

// Holds back each event that would leave a calving or a pregnancy with no breeding. One late note
// can explain another, so this goes round until it accepts no more.
fn without_unexplained(
  agreed: [Event],
  kept: [Event],
  limits: Limits,
  edit questions: List<Question>,
) -> List<Event> {
  claim every event in result {
    agreed.has(event) and result.count(other => other == event) == 1
  }

  var accepted = List<Event>(), history = copy kept
  loop {
    accepted_before = accepted.size
    var objections = List<Question>()
    for event in agreed {
      if accepted.has(event) { continue }
      if objection_to(event, history, limits) is some(question) {
        objections.push(question)
      } else {
        accepted.push(event)
        history.push(event)
      }
    }

    if accepted.size == accepted_before {
      questions.append(objections)
      return accepted
    }
  }
}

fn objection_to(event: Event, history: [Event], limits: Limits) -> Question? {
  if lacks_breeding(event, history, limits) { return :no_breeding(event) }

  extended = history + [event]
  spoiled = try history.first_where(later => {
    later.order() > event.order()
      and lacks_breeding(later, extended, limits)
      and not lacks_breeding(later, history, limits)
  })

  :contradiction(event, spoiled)
}

// The registered history itself can be in doubt, as after a withdrawal or a change of limits.
fn questions_about(history: [Event], limits: Limits) -> List<Question> {
  var questions = contradictions_among(history, limits)
  for event in history {
    if lacks_breeding(event, history, limits) { questions.push(:no_breeding(event)) }
  }

  if breeding_while_pregnant(history) is some(event) { questions.push(:bred_while_pregnant(event)) }
  questions
}

// Changing the date in a line that was already sent withdraws nothing, and may even pass for a
// second report of the event. So ask, or its author would think that the correction had been made.
fn edited_dates(registered: Registered, notes: [Note], limits: Limits) -> List<Question> {
  var questions = List<Question>()
  for (sent, author) in registered.authors {
    if not registered.standing.has(sent) or notes.any(note => note.event == sent) { continue }

    edited = notes.first_where(note => {
      note.event.what == sent.what
        and sent.days_until(note.event).abs() <= limits.date_correction
        and note.author() == author
        and not is_marked(notes, note.event, :wrong)
    }) else continue

    questions.push_unique(:date_edited(sent, edited.event))
  }

  questions
}
