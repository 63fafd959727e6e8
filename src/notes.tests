fn read(contents: [u8]) -> Notebook {
  var notebook = Notebook {}
  notebook.add_file("ann.txt", contents)
  notebook
}

fn parsed(line: Str) -> Note { parse_note(line, Place { file: "ann.txt", line: 1 }) }

test "each kind of note is read" {
  expect "{parsed("2027-01-05 214 calved").event}" == "calved on 2027-01-05"
  expect parsed("2027-01-05 214 bred atlas").event.what == :bred("atlas")
  expect parsed("2027-01-05 214 pregnant").event.what == :pregnant
  expect parsed("2027-01-05 214 checked open").event.what == :open
  expect parsed("2027-01-05 214 moved to dry lot").event.what == :moved("dry lot")
  expect parsed("2027-01-05 214 calved").mark == :plain
  expect parsed("Wrong 2027-01-05 214 calved").mark == :wrong
  expect parsed("restore 2027-01-05 214 calved").mark == :restore
}

test "capitals and spacing don't matter" {
  expect parsed(" 2027-01-05\tB-7  Bred to BIG   Émile ") == parsed("2027-01-05 b-7 bred big émile")
}

test "a note that isn't clear is refused" {
  expect parsed("2027-02-30 214 calved") fails Mistake.bad_date
  expect parsed("wrong") fails Mistake.bad_date
  expect parsed("2027-01-05") fails Mistake.bad_tag
  expect parsed("2027-01-05 ../214 calved") fails Mistake.bad_tag
  expect parsed("2027-01-05 214") fails Mistake.bad_event
  expect parsed("2027-01-05 214 moved to") fails Mistake.bad_event
  expect parsed("2027-01-05 214 pregnant maybe") fails Mistake.bad_event
}

test "remarks, blank lines and a Windows editor's marks are skipped" {
  notebook = read(concat([byte_order_mark, "# Ann\r\n\r\n2027-01-05 214 calved # a heifer\r\n"]))
  expect notebook.unreadable.is_empty()
  expect notebook.by_cow["214"].map(note => "{note.place}") == ["ann.txt:3"]
}

test "a bad line leaves the others readable" (junk: List<u8>) {
  notebook = read(concat(["2027-01-05 7 open\n", [0xff], junk, "\n2027-01-05 8 open"]))
  expect notebook.by_cow.has("7") and notebook.by_cow.has("8")
  expect notebook.unreadable[0].place.line == 2 and notebook.unreadable[0].mistake == :not_utf8
}
