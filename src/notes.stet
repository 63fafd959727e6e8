// Reads the lines that the family writes, such as "2027-01-05 214 bred to Atlas  # strong heat".
import time { Date }
import unicode
import ./events { Event, What }

// The word that may come before a note. `wrong` strikes its event out, whoever noted it, and
// `restore` brings back an event that was withdrawn from the register.
pub type Mark = plain | wrong | restore

// Where a note was written. Each person has a file, so this also says who wrote it.
pub data Place { file: Text, line: Int }

pub Place is Shown {
  fn text(self) -> Text { "{@file}:{@line}" }
}

pub data Note { cow: Text, event: Event, mark: Mark, place: Place }

pub fn Note.author(self) -> Text { @place.file.cut_last('.').0 }

// Hidden files are left out, since editors and phones keep their own data in them.
pub fn is_notes_file(name: Str) -> Bool {
  name.lower_ascii().ends_with(".txt") and not name.starts_with(".")
}

pub table Mistake | advice: Str {
  not_utf8        | "Save the file as UTF-8 text."
  bad_date        | "Begin with a real date, as in 2027-01-05."
  bad_tag         | "After the date comes the cow's tag, in letters, digits and hyphens."
  bad_event       | "After the tag comes calved, bred to SIRE, pregnant, open or moved to PEN."
}

pub data Unreadable { place: Place, mistake: Mistake }

// Everyone's notes together.
pub data Notebook { by_cow: Map<Text, List<Note>> = Map(), unreadable: List<Unreadable> = [] }

pub fn Notebook.about(self, cow: Str) -> [Note] { @by_cow.get(cow) else [] }

const byte_order_mark: [u8; 3] = [0xef, 0xbb, 0xbf]

// A line that can't be read is set aside, and doesn't affect the others.
pub fn Notebook.add_file(edit self, file: Str, contents: [u8]) {
  lines = (contents.strip_prefix(byte_order_mark) else contents).split('\n').list()
  for index, line in lines {
    (written, _remark) = line.cut('#')
    if written.trim().is_empty() { continue }

    place = Place { file, line: index + 1 }
    note = parse_note(written, place) catch mistake {
      @unreadable.push(Unreadable { place, mistake })
      continue
    }

    @by_cow.get_or_insert(note.cow, []).push(note)
  }
}

fn parse_note(line: [u8], place: Place) -> Note {
  // Two people's notes have to compare equal however they capitalize and space them.
  text = unicode.name_key(line.utf8() else fail Mistake.not_utf8)
  all_words = text.words().list()
  mark: Mark = match all_words {
    ["wrong", ..] => :wrong
    ["restore", ..] => :restore
    else => :plain
  }

  words = all_words[if mark is :plain { 0 } else { 1 }..]
  [first, ..] = words else fail Mistake.bad_date
  date = Date.parse(first) else fail Mistake.bad_date
  [_, cow, ..] = words else fail Mistake.bad_tag
  if not cow.bytes.all(c => c.is_letter() or c.is_digit() or c == '-') { fail Mistake.bad_tag }

  what = parse_what(words[2..]) else fail Mistake.bad_event
  Note { cow, event: Event { date, what }, mark, place }
}

fn parse_what(words: [Str]) -> What? {
  match words {
    ["calved"] => :calved
    ["pregnant"] | ["checked", "pregnant"] => :pregnant
    ["open"] | ["checked", "open"] => :open
    ["bred", ..] => :bred(try parse_name(words[1..]))
    ["moved", ..] => :moved(try parse_name(words[1..]))
    else => none
  }
}

// A sire's or a pen's name may have several words, and "to" before it is optional.
fn parse_name(words: [Str]) -> Text? {
  name = if words is ["to", ..] { words[1..] } else { words }
  if name.is_empty() { none } else { name.join(" ") }
}
