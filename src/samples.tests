// Values that several modules' tests share. Day 0 is the day on which a simulated run begins.
import json
import time { Date }
import ./events { Event, What }
import ./farm { Farm }

pub const farm_json: [u8] = embed "../example/farm.json"

pub fn example_farm() -> Farm { json.decode_strict<Farm>(farm_json) }

pub fn day(number: Int) -> Date {
  Date.of(2027, 3, 1)?.plus_days(number) else panic("a test's day is in range")
}

pub fn on(number: Int, what: What) -> Event { Event { date: day(number), what } }
