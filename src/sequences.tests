import ./events { What }
import ./samples { atlas, on }

// Expects that `second` is possible this many days after `first`, and not a day sooner.
fn expect_possible_after(first: What, days: Int, second: What) {
  expect clash(on(0, first), on(days - 1, second), Limits {})
  expect clash(on(days - 1, second), on(0, first), Limits {})
  expect not clash(on(0, first), on(days, second), Limits {})
}

test "events that are too close together clash" {
  expect_possible_after(:calved, 240, :calved)
  expect_possible_after(:calved, 14, atlas)
  expect_possible_after(:calved, 39, :pregnant)
  expect_possible_after(:open, 216, :calved)
  expect_possible_after(:pregnant, 3, :open)
  expect_possible_after(atlas, 3, :bred("zeus"))
  expect_possible_after(:moved("a"), 1, :moved("b"))
  expect not clash(on(0, :calved), on(0, :moved("a")), Limits {})
}

fn is_explained(event: Event, history: [Event]) -> Bool {
  not lacks_breeding(event, history, Limits {})
}

test "a calving needs a breeding one gestation before it" {
  days = each(239, 240, 310, 311)
  expect is_explained(on(days, :calved), [on(0, atlas)]) == (days is 240 | 310)
}

test "a pregnancy needs a breeding since the last calving or open check" {
  expect not is_explained(on(100, :pregnant), [on(0, :calved)])
  expect not is_explained(on(24, :pregnant), [on(0, atlas)])
  expect not is_explained(on(60, :pregnant), [on(32, :open), on(0, atlas)])
  expect not is_explained(on(300, :pregnant), [on(0, atlas), on(250, :calved)])
  expect is_explained(on(25, :pregnant), [on(0, atlas)])
}

test "an open check says nothing about a breeding just before it" {
  expect is_explained(on(60, :pregnant), [on(0, atlas), on(21, atlas), on(32, :open)])
}

test "a cow may arrive pregnant" {
  expect is_explained(on(0, :pregnant), [])
  expect is_explained(on(30, :calved), [on(0, :moved("dry")), on(1, :pregnant)])
}

test "a pregnant cow's breeding is in doubt until she's checked again" {
  expect breeding_while_pregnant([on(90, atlas), on(32, :pregnant)]) == on(90, atlas)
  expect breeding_while_pregnant([on(90, atlas), on(32, :pregnant), on(90, :open)]) is none
  expect breeding_while_pregnant([]) is none
}
