// Decides how to bring one cow's chores into line with the reminders that she should have.
import json { Json }
import time { Date }
import ./events { Event }
import ./farm { Limits }
import ./reminders { Reminder, Source, is_trigger }

pub type Status = open | done | canceled

// A chore with no source isn't ours to change: someone made it by hand, or we've canceled it.
pub data Chore {
  id: Text,
  version: Int,
  job: Text,
  due: Date,
  pen: Text?,
  status: Status,
  source: Source?,
}

pub Chore is Json

pub type Change = create(Reminder) | move(Chore, Reminder) | cancel(Chore)

pub fn plan(chores: [Chore], wanted: [Reminder], history: [Event], limits: Limits) -> List<Change> {
  pen = reminders.current_pen(history)
  var unmet =
    wanted.filter(reminder => not chores.any(chore => chore.settles(reminder, history, limits)))
  var changes = List<Change>()
  for chore in chores {
    if chore.status is not :open or chore.source is none { continue }

    match unmet.find_where(reminder => chore.can_become(reminder, chores, history)) {
      none => changes.push(:cancel(chore))
      some(at) => {
        reminder = unmet.remove(at)
        if chore.source != reminder.source or chore.pen != pen {
          changes.push(:move(chore, reminder))
        }
      }
    }
  }

  for reminder in unmet { changes.push(:create(reminder)) }
  changes
}

fn Chore.is_for(self, reminder: Reminder) -> Bool { @days_from(reminder) == 0 }

// Returns how far apart the two were counted from, if they're the same job.
fn Chore.days_from(self, reminder: Reminder) -> Int? {
  source = try @source
  if @job != reminder.job or source.after != reminder.source.after { return none }
  (source.date.day_number() - reminder.source.date.day_number()).abs()
}

// Says whether the event that this chore came from has been withdrawn.
fn Chore.is_orphan(self, history: [Event]) -> Bool {
  source = @source else return false
  not history.any(event => is_trigger(event, source.after) and event.date == source.date)
}

// A chore that a person has finished or dismissed isn't asked for again, even after its event's
// date is corrected. But a withdrawn event much further off may have been another event altogether.
fn Chore.settles(self, reminder: Reminder, history: [Event], limits: Limits) -> Bool {
  days = @days_from(reminder) else return false
  @status is not :open and (days == 0 or (days <= limits.date_correction and @is_orphan(history)))
}

// A chore follows its event through a correction, but never passes from one event to the next.
fn Chore.can_become(self, reminder: Reminder, chores: [Chore], history: [Event]) -> Bool {
  if @is_for(reminder) { return true }
  @days_from(reminder) is not none
    and @is_orphan(history)
    and not chores.any(other => other.is_for(reminder))
}
