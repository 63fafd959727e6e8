// Brings the servers up to date with the notes, each cow by herself. Nothing is kept between runs:
// each one reads what the servers have, and sends what's missing.
import error
import tasks
import time { Date }
import ./chore_server { ChoreServer }
import ./chores { Chore }
import ./events { Event }
import ./farm { Farm }
import ./notes { Note, Notebook }
import ./register { Entry, Register }
import ./reminders
import ./review { Question, Review }

pub data Sync { register: Register, chore_server: ChoreServer, farm: Farm, today: Date }

// `failures` says what couldn't be done, which the next run tries again.
pub data CowOutcome {
  cow: Text,
  pen: Text? = none,
  chores: List<Chore> = [],
  questions: List<Question> = [],
  failures: List<Text> = [],
}

data Reachable { register: Bool = true, chore_server: Bool = true }

const cows_at_once = 16

// How often to start a cow again because someone else changed her records meanwhile.
const max_rounds = 10

// This covers the cows that either server knows too, since their notes may have been put away.
pub fn Sync.herd(self, notebook: Notebook, edit failures: List<Text>) -> List<CowOutcome> {
  var cows = Set.of(notebook.by_cow.keys()), reachable = Reachable {}
  cows.extend(@register.cows()) catch e {
    failures.push("herd register: {e.reason}")
    reachable.register = not e.is_outage
  }

  cows.extend(@chore_server.cows()) catch e {
    failures.push("chore server: {e.reason}")
    reachable.chore_server = not e.is_outage
  }

  outcomes = tasks.map(cows.keys(), max_tasks: cows_at_once, cow => {
    @cow(cow, notebook.about(cow), reachable)
  })

  for outcome in outcomes { failures.extend(outcome.failures) }
  outcomes
}

// This can't fail, so one cow's trouble never cancels the others' tasks.
fn Sync.cow(self, cow: Str, notes: [Note], reachable: Reachable) -> CowOutcome {
  claim succeeds

  var outcome = CowOutcome { cow }
  if reachable.register {
    @update_register(cow, notes, edit outcome.questions) catch e {
      outcome.failures.push("cow {cow}: herd register: {e.operator_message()}")
    }
  }

  // Even after that failure, the reminders should follow whatever did reach the register. With no
  // register at all, today's jobs can still be listed.
  if reachable.chore_server {
    @refresh_chores(reachable, edit outcome) catch e {
      outcome.failures.push("cow {cow}: reminders: {e.operator_message()}")
    }
  }

  outcome
}

fn Sync.update_register(self, cow: Str, notes: [Note], edit questions: List<Question>) {
  for _ in 0..max_rounds {
    entries = @register.entries(cow)
    reviewed = review.review(register.replay(entries), notes, @farm.limits, @today)
    questions = reviewed.questions
    if @append_all(cow, entries.size, new_entries(reviewed, notes)) { return }
  }

  fail error.other("her records kept changing")
}

// Returns false if the register has gained an entry since it had `known_count` of them.
fn Sync.append_all(self, cow: Str, known_count: Size, entries: [Entry]) -> Bool {
  for at, entry in entries {
    if @register.append(cow, known_count + at + 1, entry) is :outdated { return false }
  }

  true
}

// Withdrawals go first, so that a calving and its correction never stand side by side.
fn new_entries(reviewed: Review, notes: [Note]) -> List<Entry> {
  strikes = notes.filter(note => note.mark is :wrong)
  reviewed.to_withdraw.map(event => Entry {
    action: :withdraw,
    event,
    noted_by: authors(strikes, event),
  })
    + reviewed.to_record.map(event => Entry {
      action: :record,
      event,
      noted_by: authors(notes, event),
    })
}

fn authors(notes: [Note], event: Event) -> List<Text> {
  Set.of(notes.filter(note => note.event == event).map(note => note.author())).keys()
}

// This only ends once a fresh look finds nothing to change, because another run may register a
// breeding while this one is still writing reminders for the previous one.
fn Sync.refresh_chores(self, reachable: Reachable, edit outcome: CowOutcome) {
  cow = outcome.cow
  for _ in 0..max_rounds {
    // The chores are read first, so that none of them comes from a newer history than this one.
    outcome.chores = @chore_server.chores(cow)
    if not reachable.register { return }

    history = register.replay(@register.entries(cow)).standing
    outcome.pen = reminders.current_pen(history)
    changes = chores.rebuild(outcome.chores, history, @farm) catch e { fail error.other("{e}") }
    if changes.is_empty() { return }
    @chore_server.apply(cow, outcome.pen, outcome.chores, changes)
  }

  fail error.other("her chores kept changing")
}
