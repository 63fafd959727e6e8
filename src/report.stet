// The page that the family reads.
import printf
import ./events { Event }
import ./notes { Note, Notebook }
import ./review { Question }
import ./sync { CowOutcome }

pub fn page(outcomes: [CowOutcome], notebook: Notebook) -> Text {
  cows = outcomes.sorted_by(outcome => name_order(outcome.cow))
  lines = question_lines(cows, notebook)
  lines.map(line => "{printf.replace_control_chars(line)}\n").join("")
}

// Numbers come first, in their own order, so that cow 9 is listed before cow 10.
fn name_order(name: Str) -> (Int, Text) { (name.to_int() else Int.max_value(), name) }

fn question_lines(cows: [CowOutcome], notebook: Notebook) -> List<Text> {
  var lines = List<Text>()
  for outcome in cows {
    for question in outcome.questions {
      lines.push("  {outcome.cow}: {wording(question, notebook.about(outcome.cow))}")
    }
  }

  for line in notebook.unreadable {
    lines.push("  {line.place}: what does this line mean? {line.mistake.advice}")
  }

  if not lines.is_empty() { lines.insert(0, "Questions") }
  lines
}

fn wording(question: Question, notes: [Note]) -> Text {
  match question {
    :in_future(event) => "{cite(event, notes)} is after today. Is the date right?"
    :contradiction(a, b) =>
      "{cite(a, notes)} and {cite(b, notes)} don't fit together. Which is wrong?"
    :no_breeding(event) =>
      "{cite(event, notes)} fits none of her breedings. Is it wrong, or is a breeding missing?"
    :was_withdrawn(event) =>
      "{cite(event, notes)} was withdrawn earlier. Should it be marked wrong, or restore?"
    :wrong_and_restored(event) =>
      "{cite(event, notes)} is marked both wrong and restore. Which mark should go?"
    :bred_while_pregnant(event) =>
      "{cite(event, notes)} after she was checked pregnant. Is it wrong, or was she open that day?"
  }
}

// Describes an event, and says where to find it.
fn cite(event: Event, notes: [Note]) -> Text {
  places = notes.filter(note => note.event == event).map(note => "{note.place}")
  if places.is_empty() { "{event} (register)" } else { "{event} ({places.join(", ")})" }
}
