import ./samples { atlas, day, on }

fn check_after(bred: Int) -> Reminder {
  source = Source { after: :breeding, date: day(bred), days: 32 }
  Reminder { job: "pregnancy check", due: day(bred + 32), source }
}

fn chore_after(bred: Int, status: Status) -> Chore {
  Reminder { job, due, source } = check_after(bred)
  Chore { id: "chore {bred}", version: 1, job, due, pen: none, status, source }
}

// Plans for a cow who was bred on these days, and needs a check after the last of them.
fn planned(chores: [Chore], bred: [Int]) -> List<Change> {
  wanted = bred.last_items(1).map(number => check_after(number))
  plan(chores, wanted, bred.map(number => on(number, atlas)), Limits {})
}

test "a reminder is created once" {
  expect planned([], bred: [0]) == [:create(check_after(0))]
  expect planned([chore_after(0, each(Status.all))], bred: [0]) == []
}

test "a new breeding cancels the previous one's chore, unless it's done" {
  again = each(3, 21)
  unfinished = chore_after(0, :open)
  expect planned([unfinished], bred: [0, again])
    == [:cancel(unfinished), :create(check_after(again))]
  expect planned([chore_after(0, :done)], bred: [0, again]) == [:create(check_after(again))]
}

test "a corrected date moves a chore, and a withdrawal cancels it" {
  chore = chore_after(0, :open)
  expect planned([chore], bred: [-40]) == [:move(chore, check_after(-40))]
  expect planned([chore], bred: []) == [:cancel(chore)]
}

test "a completed chore isn't repeated after a small correction" {
  expect planned([chore_after(0, :done)], bred: [each(-10, 10)]) == []
  expect planned([chore_after(0, :done)], bred: [11]) == [:create(check_after(11))]
}

test "of two chores for one reminder, the spare is canceled" {
  (orphan, exact) = (chore_after(0, :open), chore_after(5, :open))
  twin = Chore { ..exact, id: "twin" }
  expect planned([orphan, exact, twin], bred: [5]) == [:cancel(orphan), :cancel(twin)]
}

test "a chore follows its cow to a new pen" {
  chore = chore_after(0, :open)
  expect plan([chore], [check_after(0)], [on(0, atlas), on(1, :moved("a"))], Limits {})
    == [:move(chore, check_after(0))]
}

test "a chore that was made by hand is left alone" {
  expect planned([Chore { ..chore_after(0, :open), source: none }], bred: []) == []
}
