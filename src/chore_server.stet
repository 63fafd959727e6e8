// The chore server, where the family marks chores as done.
import json { Json }
import time { Date }
import web
import ./chores { Change, Chore, Status }
import ./reminders { Source }
import ./service { Condition, Written }

pub type ChoreServer { api: web.Client }

// A chore as it's sent. The server sets its version.
pub data Draft { job: Text, due: Date, pen: Text?, status: Status, source: Source? }
pub Draft is Json

pub fn from_env() -> ChoreServer {
  ChoreServer { api: service.with_retries(web.from_env(url: "CHORES_URL", bearer: "CHORES_TOKEN")) }
}

pub fn ChoreServer.cows(self) -> List<Text> { service.list_cows(@api) }

pub fn ChoreServer.chores(self, cow: Str) -> List<Chore> {
  @api.get_json<List<Chore>>("/cows/{cow}/chores")
}

// Makes changes that were planned from `known`, and stops at the first that's out of date.
pub fn ChoreServer.apply(self, cow: Str, pen: Text?, known: [Chore], changes: [Change]) {
  var taken = Set.of(known.map(chore => chore.id))
  for change in changes {
    draft = draft_for(change, pen)
    written = match change {
      :create(_) => @put(cow, take_next_id(edit taken), :is_new, draft)
      // The version keeps this from overwriting a chore that was completed a moment ago.
      :move(chore, _) | :cancel(chore) => @put(cow, chore.id, :has_version(chore.version), draft)
    }

    if written is :outdated { return }
  }
}

fn ChoreServer.put(self, cow: Str, id: Str, condition: Condition, draft: Draft) -> Written {
  service.put_if(@api, "/cows/{cow}/chores/{id}", condition, json.encode(draft))
}

// Two runs that see the same chores choose the same id, so only one of them creates the chore.
fn take_next_id(edit taken: Set<Text>) -> Text {
  var number = 1
  while not taken.add("barn-{number}") { number += 1 }
  "barn-{number}"
}

fn draft_for(change: Change, pen: Text?) -> Draft {
  match change {
    :create(reminder) => Draft {
      job: reminder.job,
      due: reminder.due,
      pen,
      status: :open,
      source: reminder.source,
    }
    :move(chore, reminder) => {
      // If only the pen has changed, a chore that someone put off keeps its day.
      due = if chore.source == reminder.source { chore.due } else { reminder.due }
      Draft { job: reminder.job, due, pen, status: :open, source: reminder.source }
    }
    // Dropping the source tells this apart from a chore that a person dismissed.
    :cancel(chore) => Draft {
      job: chore.job,
      due: chore.due,
      pen: chore.pen,
      status: :canceled,
      source: none,
    }
  }
}
