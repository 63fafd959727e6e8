import ./samples { atlas, day, example_farm, on }

// Lists each job with the day on which it's due.
fn jobs(history: [Event]) -> List<Text> {
  wanted(history, example_farm()).map(each => "{each.job} {time.days_between(day(0), each.due)}")
}

test "a calving's reminders follow the farm's intervals" {
  expect jobs([on(0, :calved)]) == ["fresh cow check 3", "start watching for heat 50"]
  expect jobs([]) == []
}

test "only the latest breeding has reminders, whichever was noted first" {
  expect jobs([on(0, atlas), on(-21, atlas), on(-80, :calved)]) == [
    "watch for return to heat 21",
    "pregnancy check 32",
    "dry off 220",
    "move to the calving pen 266",
  ]
}

test "a pregnancy ends the reminders to find out" {
  expect jobs([on(0, atlas), on(30, :pregnant)]) == ["dry off 220", "move to the calving pen 266"]
}

test "an open check or a calving ends a breeding's reminders" {
  expect jobs([on(0, atlas), on(32, :open)]) == ["plan to breed again 33"]
  expect jobs([on(-260, atlas), on(0, :calved)]) == jobs([on(0, :calved)])
}

test "a check that comes too soon after a breeding changes nothing" {
  check = on(each(-5, 0, 24), each(events.What.open, :pregnant))
  expect jobs([on(-30, atlas), on(0, atlas), check]) == jobs([on(0, atlas)])
}

test "a date at the end of the calendar is a failure" {
  last_day = Date.of(9999, 12, 31) else panic("that's a date")
  expect jobs([Event { date: last_day, what: :calved }]) fails PastTheCalendar { .. }
}

test "a late note of an older move doesn't change the pen" {
  expect current_pen([on(0, :moved("a")), on(-5, :moved("b")), on(1, :calved)]) == "a"
  expect current_pen([on(1, :calved)]) is none
}
