// Values that several modules' tests share. Day 0 is the day on which a simulated run begins.
import json
import time { Date }
import ./events { Event, What }
import ./farm { Farm }

pub const farm_json: [u8] = embed "../example/farm.json"

pub const atlas: What = :bred("atlas")

pub fn example_farm() -> Farm { json.decode_strict<Farm>(farm_json) }

pub fn day(number: Int) -> Date {
  Date.of(2027, 3, 1)?.plus_days(number) else panic("a test's day is in range")
}

pub fn on(number: Int, what: What) -> Event { Event { date: day(number), what } }

// A generated event. It has few possible days, which lie near the limits, so that events often
// repeat, clash with or explain one another.
pub data Drawn { period: Period, slip: Slip, kind: Kind }

pub type Period = Int where 0 <= it < 7
pub type Slip = Int where 0 <= it < 5
pub type Kind = calved | atlas | zeus | pregnant | open | north | south

const period_starts = [-680, -400, -380, -340, -319, -290, -60]

pub fn Drawn.event(self) -> Event {
  what: What = match @kind {
    :calved => :calved
    :pregnant => :pregnant
    :open => :open
    :atlas | :zeus => :bred(@kind.name)
    :north | :south => :moved(@kind.name)
  }

  on(period_starts[@period] + @slip, what)
}
