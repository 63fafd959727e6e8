// Decides how to bring one cow's chores into line with the reminders that she should have.
import json { Json }
import time { Date }
import ./events { Event }
import ./farm { Farm, Limits }
import ./reminders { Reminder, Source, is_superseded, is_trigger }

pub type Status = open | done | canceled

// A chore with no source isn't ours to change: someone made it by hand, or we've canceled it.
pub data Chore {
  id: Text,
  version: Int,
  job: Text,
  due: Date,
  pen: Text?,
  status: Status,
  source: Source?,
}

pub Chore is Json

pub type Change = create(Reminder) | move(Chore, Reminder) | cancel(Chore)

pub fn rebuild(chores: [Chore], history: [Event], intervals: Farm) -> List<Change> {
  // A completed chore is never moved or canceled.
  claim if succeeds {
    every change in result { spares_finished(change, chores) }
  }

  // A new breeding cancels every unfinished reminder that came from an earlier one.
  claim if succeeds {
    every chore in chores {
      if is_left_over(chore, history) { result.has(:cancel(chore)) }
    }
  }

  plan(chores, reminders.wanted(history, intervals), history, intervals.limits)
}

spec fn spares_finished(change: Change, chores: [Chore]) -> Bool {
  match change {
    :create(_) => true
    :move(chore, _) | :cancel(chore) =>
      chores.has(chore) and chore.status is :open and chore.source is not none
  }
}

spec fn is_left_over(chore: Chore, history: [Event]) -> Bool {
  chore.status is :open
    and chore.source is some(source)
    and is_superseded(source, history)
    and any event in history { event.what is :bred(_) and event.date == source.date }
}

fn plan(chores: [Chore], wanted: [Reminder], history: [Event], limits: Limits) -> List<Change> {
  proved require every reminder in wanted { not is_superseded(reminder.source, history) }
  claim every change in result { spares_finished(change, chores) }
  claim every chore in chores {
    if is_left_over(chore, history) { result.has(:cancel(chore)) }
  }

  pen = reminders.current_pen(history)
  var unmet =
    wanted.filter(reminder => not chores.any(chore => chore.settles(reminder, history, limits)))
  var changes = List<Change>()
  for index, chore in chores {
    invariant every reminder in unmet { wanted.has(reminder) }
    invariant every earlier in chores[..index] {
      if is_left_over(earlier, history) { changes.has(:cancel(earlier)) }
    }

    if chore.status is not :open or chore.source is none { continue }

    match unmet.find_where(reminder => chore.can_become(reminder, chores, history)) {
      none => changes.push(:cancel(chore))
      some(at) => {
        reminder = unmet.remove(at)
        if chore.source != reminder.source or chore.pen != pen {
          changes.push(:move(chore, reminder))
        }
      }
    }
  }

  changes + unmet.map(reminder => Change.create(reminder))
}

fn Chore.is_for(self, reminder: Reminder) -> Bool { @days_from(reminder) == 0 }

// Returns how far apart the two were counted from, if they're the same job.
fn Chore.days_from(self, reminder: Reminder) -> Int? {
  source = try @source
  if @job != reminder.job or source.after != reminder.source.after { return none }
  (source.date.day_number() - reminder.source.date.day_number()).abs()
}

// Says whether the event that this chore came from has been withdrawn.
fn Chore.is_orphan(self, history: [Event]) -> Bool {
  source = @source else return false
  not history.any(event => is_trigger(event, source.after) and event.date == source.date)
}

// A chore that a person has finished or dismissed isn't asked for again, even after its event's
// date is corrected. But a withdrawn event much further off may have been another event altogether.
fn Chore.settles(self, reminder: Reminder, history: [Event], limits: Limits) -> Bool {
  days = @days_from(reminder) else return false
  @status is not :open and (days == 0 or (days <= limits.date_correction and @is_orphan(history)))
}

// A chore follows its event through a correction, but never passes from one event to the next.
fn Chore.can_become(self, reminder: Reminder, chores: [Chore], history: [Event]) -> Bool {
  claim if is_left_over(self, history) and not is_superseded(reminder.source, history) {
    not result
  }

  if @is_for(reminder) { return true }
  @days_from(reminder) is not none
    and @is_orphan(history)
    and not chores.any(other => other.is_for(reminder))
}
