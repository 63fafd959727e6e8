// The things that happen to a cow.
import json { Json }
import time { Date }

pub type What = calved | bred(sire: Text) | pregnant | open | moved(pen: Text)

pub data Event { date: Date, what: What }
pub Event is Json

// An event prints as a phrase, such as "bred to atlas on 2027-01-05".
pub Event is Shown {
  fn text(self) -> Text {
    match @what {
      :calved => "calved on {@date}"
      :bred(sire) => "bred to {sire} on {@date}"
      :pregnant => "checked pregnant on {@date}"
      :open => "checked open on {@date}"
      :moved(pen) => "moved to {pen} on {@date}"
    }
  }
}

// This is negative if `other` happened first.
pub fn Event.days_until(self, other: Event) -> Int { other.day() - @day() }

pub fn Event.day(self) -> time.DayNumber { @date.day_number() }

pub fn Event.is_check(self) -> Bool { @what is :pregnant | :open }

// Notes have no time of day, so events on one day take the order in which they could happen.
pub fn Event.order(self) -> Int {
  within_day = match @what {
    :calved => 0
    :pregnant | :open => 1
    :bred(_) => 2
    :moved(_) => 3
  }

  @day() * 4 + within_day
}
