// The farm's own intervals, which it keeps in farm.json.
import json { Json }

pub type Days = Int where 0 <= it <= 36_500

// What's possible for a cow, and how far off a noted date may be, in days. The first two ranges
// keep a slip in farm.json from merging two heats, or from letting one calving count as two.
pub data Limits {
  same_event: SameEventDays = 2,
  shortest_gestation: GestationDays = 240,
  longest_gestation: GestationDays = 310,
  calving_to_breeding: Days = 14,
  breeding_to_check: Days = 25,
  date_correction: Days = 10,
} where shortest_gestation <= longest_gestation, "shortest_gestation is above longest_gestation"

pub type SameEventDays = Int where 0 <= it <= 10
pub type GestationDays = Int where 150 <= it <= 365

// The event that a reminder's days are counted from.
pub type Trigger = calving | breeding | open_check

// A later event that makes a reminder unnecessary.
pub type Ending = breeding | check

pub type JobName = Text where not it.is_blank(), "can't be blank"

pub data Interval { job: JobName, after: Trigger, days: Days, until: Ending? }

pub data Farm { reminders: List<Interval>, limits: Limits = Limits {} }
  where has_distinct_jobs(reminders), "two reminders have the same job after the same event"

pub Farm is Json

// A chore is matched to its interval by these two fields.
fn has_distinct_jobs(intervals: [Interval]) -> Bool {
  intervals.all(a => intervals.count(b => a.job == b.job and a.after == b.after) == 1)
}
