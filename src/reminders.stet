// Works out which reminders a cow's history calls for.
import json { Json }
import time { Date }
import ./events { Event }
import ./farm { Days, Farm, Interval, Limits, Trigger }
import ./sequences { ends_pregnancy, is_check_of }

// Why there's a reminder: it's due `days` after the calving, breeding or open check on `date`.
pub data Source { after: Trigger, date: Date, days: Days }
pub Source is Json

pub data Reminder { job: Text, due: Date, source: Source }

pub data PastTheCalendar { date: Date }

pub PastTheCalendar is Shown {
  fn text(self) -> Text {
    "a reminder counted from {@date} would be due after the year 9999"
  }
}

pub fn wanted(history: [Event], intervals: Farm) -> List<Reminder> {
  // Each reminder is due one of the farm's intervals after its event.
  claim if succeeds {
    every reminder in result { follows_interval(reminder, intervals) }
  }

  // None comes from a breeding that a newer one has replaced.
  claim if succeeds {
    every reminder in result { not is_superseded(reminder.source, history) }
  }

  var found = List<Reminder>()
  for interval in intervals.reminders {
    start = current(interval.after, history, intervals.limits) else continue
    if is_ended(interval, start, history, intervals.limits) { continue }

    due = start.date.plus_days(interval.days) else fail PastTheCalendar { date: start.date }
    source = Source { after: interval.after, date: start.date, days: interval.days }
    found.push(Reminder { job: interval.job, due, source })
  }

  found
}

spec fn follows_interval(reminder: Reminder, intervals: Farm) -> Bool {
  any interval in intervals.reminders {
    interval.job == reminder.job
      and interval.after == reminder.source.after
      and reminder.due.day_number() == reminder.source.date.day_number() + interval.days
  }
}

pub spec fn is_superseded(source: Source, history: [Event]) -> Bool {
  source.after is :breeding and any event in history {
    event.what is :bred(_) and event.date.day_number() > source.date.day_number()
  }
}

pub fn is_trigger(event: Event, trigger: Trigger) -> Bool {
  match trigger {
    :calving => event.what is :calved
    :breeding => event.what is :bred(_)
    :open_check => event.what is :open
  }
}

// Returns the cow's latest event of this kind, unless she has moved on from it.
fn current(trigger: Trigger, history: [Event], limits: Limits) -> Event? {
  match trigger {
    :calving => latest(:calving, history)
    :breeding => current_breeding(history, limits)
    :open_check => {
      check = try latest(:open_check, history)
      is_last = history.all(other => other.what is :moved(_) or other.order() <= check.order())
      if is_last and current_breeding(history, limits) is none { check } else { none }
    }
  }
}

fn current_breeding(history: [Event], limits: Limits) -> Event? {
  breeding = try latest(:breeding, history)
  if history.any(other => ends_pregnancy(breeding, other, limits)) { none } else { breeding }
}

fn latest(trigger: Trigger, history: [Event]) -> Event? {
  history.filter(event => is_trigger(event, trigger)).max_by(event => event.day())
}

fn is_ended(interval: Interval, start: Event, history: [Event], limits: Limits) -> Bool {
  match interval.until {
    none => false
    some(:breeding) =>
      history.any(other => other.what is :bred(_) and other.order() > start.order())
    some(:check) => history.any(other => is_check_of(start, other, limits))
  }
}

pub fn current_pen(history: [Event]) -> Text? {
  moves = history.filter(event => event.what is :moved(_))
  if moves.max_by(event => event.day())?.what is some(:moved(pen)) { pen } else { none }
}
