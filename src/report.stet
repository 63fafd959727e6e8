// The page that the family reads.
import printf
import time { Date }
import ./events { Event }
import ./notes { Note, Notebook }
import ./review { Question }
import ./sync { CowOutcome }

pub fn page(today: Date, outcomes: [CowOutcome], notebook: Notebook, is_complete: Bool) -> Text {
  cows = outcomes.sorted_by(outcome => name_order(outcome.cow))
  jobs = job_lines(cows, today)
  var lines: List<Text> = ["Jobs for {today}"]
  if not is_complete {
    lines.push("Something failed, so this page may be incomplete or out of date.")
  } else if jobs.is_empty() {
    lines.push("Nothing is due.")
  }

  lines.append(jobs)
  lines.append(question_lines(cows, notebook))
  lines.map(line => "{printf.replace_control_chars(line)}\n").join("")
}

// Numbers come first, in their own order, so that cow 9 is listed before cow 10.
fn name_order(name: Str) -> (Int, Text) { (name.to_int() else Int.max_value(), name) }

fn job_lines(cows: [CowOutcome], today: Date) -> List<Text> {
  var by_pen = Map<Text, List<Text>>(), without_pen = List<Text>()
  for outcome in cows {
    due = outcome.chores.filter(chore => chore.status is :open and chore.due <= today)
    for chore in due.sorted_by(chore => chore.due) {
      line = "  {outcome.cow}: {chore.job}{lateness(chore.due, today)}"
      match outcome.pen else chore.pen {
        some(pen) => by_pen.get_or_insert(pen, []).push(line)
        none => without_pen.push(line)
      }
    }
  }

  pens = by_pen.keys().sorted_by(pen => name_order(pen))
  pens.flat_map(pen => section("Pen {pen}", by_pen[pen])) + section("No pen noted", without_pen)
}

fn lateness(due: Date, today: Date) -> Text {
  days = time.days_between(due, today)
  if days == 0 { "" } else { " ({days.with_noun("day", "days")} late)" }
}

fn section(heading: Str, lines: [Text]) -> List<Text> {
  if lines.is_empty() { return [] }
  opening: List<Text> = ["", heading]
  opening + lines
}

fn question_lines(cows: [CowOutcome], notebook: Notebook) -> List<Text> {
  var lines = List<Text>()
  for outcome in cows {
    for question in outcome.questions {
      lines.push("  {outcome.cow}: {wording(question, notebook.about(outcome.cow))}")
    }
  }

  for line in notebook.unreadable {
    lines.push("  {line.place}: what does this line mean? {line.mistake.advice}")
  }

  section("Questions", lines)
}

fn wording(question: Question, notes: [Note]) -> Text {
  match question {
    :in_future(event) => "{cite(event, notes)} is after today. Is the date right?"
    :contradiction(a, b) =>
      "{cite(a, notes)} and {cite(b, notes)} don't fit together. Which is wrong?"
    :no_breeding(event) =>
      "{cite(event, notes)} fits none of her breedings. Is it wrong, or is a breeding missing?"
    :was_withdrawn(event) =>
      "{cite(event, notes)} was withdrawn earlier. Should it be marked wrong, or restore?"
    :wrong_and_restored(event) =>
      "{cite(event, notes)} is marked both wrong and restore. Which mark should go?"
    :date_edited(sent, noted) =>
      "{cite(noted, notes)} seems to replace {cite(sent, notes)}. Should that be marked wrong?"
    :bred_while_pregnant(event) =>
      "{cite(event, notes)} after she was checked pregnant. Is it wrong, or was she open that day?"
  }
}

// Describes an event, and says where to find it.
fn cite(event: Event, notes: [Note]) -> Text {
  places = notes.filter(note => note.event == event).map(note => "{note.place}")
  if places.is_empty() { "{event} (register)" } else { "{event} ({places.join(", ")})" }
}
