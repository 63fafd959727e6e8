// These tests run the real main against fake servers. Each begins on the morning of 2027-03-01.
import tasks
import server/scenarios {
  Behavior, CommandResult, PeerResponse, Peers, checkpoint, peer_address, remove_file, run_command,
  set_peer, set_peer_behavior, wait, write_file,
}
import ./chores { Status }
import ./events { Event }
import ./fake_servers { FakeServers }
import ./samples { Drawn }

with scenarios, Peers = FakeServers {}

fn with_barn(ann: Str = "", ben: Str = "", scene: fn()) {
  variables: [Str] = [
    "REGISTER_URL={peer_address("register")}",
    "REGISTER_TOKEN=register-token",
    "CHORES_URL={peer_address("chores")}",
    "CHORES_TOKEN=chores-token",
  ]
  scenarios.run(
    main,
    autostart: false,
    settings: variables,
    files: [("notes/farm.json", samples.farm_json), ("notes/ann.txt", ann), ("notes/ben.txt", ben)],
    scene,
  )
}

fn barn() -> CommandResult { run_command("notes") }

fn entries_of(cow: Str) -> List<Text> {
  (Peers.entries.get(cow) else []).map(entry => "{entry.action} {entry.event}")
}

fn chores_of(cow: Str, status: Status) -> List<Text> {
  matching = (Peers.chores.get(cow) else []).filter(chore => chore.status == status)
  matching.map(chore => "{chore.due} {chore.job}").sorted()
}

const bred_in_january = "2027-01-30 187 bred to Atlas\n"
const bred_in_february = "2027-02-21 187 bred to Zeus\n"

const january_chores: List<Text> = [
  "2027-02-20 watch for return to heat",
  "2027-03-03 pregnancy check",
  "2027-09-07 dry off",
  "2027-10-23 move to the calving pen",
]

const february_chores: List<Text> = [
  "2027-03-14 watch for return to heat",
  "2027-03-25 pregnancy check",
  "2027-09-29 dry off",
  "2027-11-14 move to the calving pen",
]

fn complete(job: Str) {
  Peers.change_by_hand("187", job, chore => chore.status = :done)
}

test "a calving is registered once, however many people note it and however late" {
  with_barn(ann: "2027-02-26 214 calved", ben: "2027-02-26 214 Calved  # a heifer", () => {
    expect barn().exit_code == 0
    expect Peers.entries["214"][0].noted_by == ["ann", "ben"]

    write_file("notes/cal.txt", "2027-02-25 214 calved")
    since = checkpoint()
    expect barn().exit_code == 0
    expect since.outgoing_calls("PUT").is_empty()
    expect entries_of("214") == ["record calved on 2027-02-26"]
  })
}

test "a contradiction is asked about until someone corrects it" {
  with_barn(ann: "2027-02-20 214 calved", () => {
    expect barn().exit_code == 0

    write_file("notes/ben.txt", "2027-02-26 214 calved")
    run = barn()
    expect run.exit_code == 1
    expect run.stdout.ends_with(
      "Questions\n  214: calved on 2027-02-20 (ann.txt:1) and calved on 2027-02-26 (ben.txt:1)"
        + " don't fit together. Which is wrong?\n"
    )

    write_file("notes/ann.txt", "wrong 2027-02-20 214 calved")
    expect barn().exit_code == 0
    expect entries_of("214") == [
      "record calved on 2027-02-20",
      "withdraw calved on 2027-02-20",
      "record calved on 2027-02-26",
    ]
  })
}

test "a date that's edited after it was sent is asked about" {
  with_barn(ann: "2027-02-20 214 calved", () => {
    expect barn().exit_code == 0
    write_file("notes/ann.txt", "2027-02-21 214 calved")
    expect barn().stdout.contains("(ann.txt:1) seems to replace calved on 2027-02-20 (register).")

    write_file("notes/ann.txt", "2027-02-21 214 calved\nwrong 2027-02-20 214 calved")
    expect barn().exit_code == 0
    expect chores_of("214", :open)[0] == "2027-02-24 fresh cow check"
  })
}

test "a file that goes missing withdraws nothing" {
  with_barn(ann: "2027-02-20 214 calved", ben: "2027-02-20 214 moved fresh", () => {
    expect barn().exit_code == 0
    remove_file("notes/ann.txt")
    expect barn().exit_code == 0
    expect entries_of("214")
      == ["record calved on 2027-02-20", "record moved to fresh on 2027-02-20"]
  })
}

test "bad notes and failed calls for other cows don't hold a cow up" {
  ann = "2027-02-26 1 calved\n2027-02-26 2 calfed\n2027-02-26 3 open\n2027-02-26 4 calved"
  with_barn(ann, ben: "2027-02-26 3 pregnant", () => {
    response = each(:status(404), :status(500), :stall, :drop, PeerResponse.ok)
    set_peer_behavior("register", Behavior { path: "/cows/1/", response, body: "<html>" })
    run = barn()
    expect run.exit_code == 3 and run.stderr.starts_with("barn: cow 1: herd register: ")
    expect run.stdout.contains("  ann.txt:2: what does this line mean?")
    expect entries_of("3") == [] and entries_of("4") == ["record calved on 2027-02-26"]
  })
}

test "today is the farm's own date" {
  with_barn(ann: "2027-03-01 214 calved", () => {
    expect run_command("TZ=HST10 notes").stdout.contains("is after today")
    expect barn().exit_code == 0
  })
}

test "nothing is sent if the settings are wrong" {
  with_barn(ann: "2027-02-26 214 calved", () => {
    expect run_command("").exit_code == 2
    expect run_command("elsewhere").exit_code == 2
    expect run_command("REGISTER_URL= notes").exit_code == 2

    write_file("notes/farm.json", `{"reminders": [], "limts": {}}`)
    run = barn()
    expect run.exit_code == 2 and run.stderr.contains("limts")
    expect Peers.entries.is_empty()
  })
}

test "a new breeding cancels the unfinished reminders, and the completed one stays" {
  with_barn(ann: bred_in_january, () => {
    expect barn().exit_code == 0
    expect chores_of("187", :open) == january_chores
    complete("watch for return to heat")

    write_file("notes/ben.txt", bred_in_february)
    expect barn().exit_code == 0
    expect chores_of("187", :done) == january_chores[..1]
    expect chores_of("187", :canceled) == january_chores[1..]
    expect chores_of("187", :open) == february_chores

    // It turns out to have been another cow.
    write_file("notes/ben.txt", "wrong {bred_in_february}")
    expect barn().exit_code == 0
    expect chores_of("187", :done) == january_chores[..1]
    expect chores_of("187", :open) == january_chores[1..]
  })
}

test "a late note of an earlier breeding leaves the reminders alone" {
  with_barn(ben: bred_in_february, () => {
    expect barn().exit_code == 0
    write_file("notes/ann.txt", bred_in_january)
    expect barn().exit_code == 0
    expect entries_of("187").size == 2
    expect chores_of("187", :open) == february_chores and chores_of("187", :canceled) == []
  })
}

test "a corrected date moves the unfinished reminders" {
  with_barn(ann: "2027-01-27 187 bred to Atlas", () => {
    expect barn().exit_code == 0
    complete("watch for return to heat")

    write_file("notes/ben.txt", "wrong 2027-01-27 187 bred to Atlas\n{bred_in_january}")
    expect barn().exit_code == 0
    expect chores_of("187", :done) == ["2027-02-17 watch for return to heat"]
    expect chores_of("187", :open) == january_chores[1..] and chores_of("187", :canceled) == []
  })
}

test "a restored breeding gets its reminders back" {
  with_barn(() => {
    for mark in ["", "wrong", "restore"] {
      write_file("notes/ann.txt", "{mark} {bred_in_january}")
      expect barn().exit_code == 0
    }

    expect chores_of("187", :open) == january_chores
  })
}

test "a chore that's completed just as it's being canceled stays completed" {
  with_barn(ann: bred_in_january, () => {
    expect barn().exit_code == 0
    write_file("notes/ben.txt", bred_in_february)
    Peers.about_to_finish = "pregnancy check"
    expect barn().exit_code == 0
    expect chores_of("187", :done) == ["2027-03-03 pregnancy check"]
    expect chores_of("187", :open) == february_chores
  })
}

test "a chore that a person dismissed or put off stays that way when the cow moves" {
  with_barn(ann: bred_in_january, () => {
    expect barn().exit_code == 0
    Peers.change_by_hand("187", "watch for return to heat", chore => chore.status = :canceled)
    Peers.change_by_hand("187", "pregnancy check", chore => chore.due = samples.day(8))

    write_file("notes/ben.txt", "2027-03-01 187 moved to north")
    expect barn().exit_code == 0
    expect chores_of("187", :open) == ["2027-03-09 pregnancy check"] + january_chores[2..]
    expect Peers.chores["187"].count(chore => chore.pen == "north") == 3
  })
}

test "today's jobs are listed by pen, even after the notes are put away" {
  ann = "2027-02-26 10 calved\n2027-02-25 9 calved\n2027-02-27 8 calved\n2027-02-28 5 open\n"
  ben = "2027-02-26 10 moved Fresh\n2027-02-26 9 moved fresh\n2027-02-01 187 moved 2\n"
  page = """
    Jobs for 2027-03-01

    Pen 2
      187: watch for return to heat (9 days late)

    Pen fresh
      9: fresh cow check (1 day late)
      10: fresh cow check

    No pen noted
      5: plan to breed again

    """
  with_barn(ann + bred_in_january, ben, () => {
    expect barn() == CommandResult { stdout: page }
    remove_file("notes/ann.txt")
    remove_file("notes/ben.txt")
    expect barn() == CommandResult { stdout: page }
  })
}

test "a completed job isn't listed" {
  with_barn(ann: bred_in_january, () => {
    expect barn().exit_code == 0
    complete("watch for return to heat")
    expect barn() == CommandResult { stdout: "Jobs for 2027-03-01\nNothing is due.\n" }
  })
}

test "a changed interval moves the reminders of cows with no new notes" {
  with_barn(ann: bred_in_january, () => {
    expect barn().exit_code == 0
    remove_file("notes/ann.txt")
    write_file("notes/farm.json", samples.farm_json.replace("220", "225"))
    expect barn().exit_code == 0
    expect chores_of("187", :open)[2] == "2027-09-12 dry off" and chores_of("187", :canceled) == []
  })
}

test "without the register, today's jobs are still listed and no reminder changes" {
  with_barn(ann: bred_in_january, () => {
    expect barn().exit_code == 0
    write_file("notes/ben.txt", bred_in_february)
    set_peer("register", each(PeerResponse.down, :stall, :status(401)))
    run = barn()
    expect run.exit_code == 3 and run.stderr.lines().size == 2
    expect run.stdout.contains("out of date")
      and run.stdout.contains("187: watch for return to heat")
    expect chores_of("187", :open) == january_chores
  })
}

test "without the chore server, events are still registered, and reminders catch up later" {
  with_barn(ann: bred_in_january, () => {
    set_peer("chores", each(PeerResponse.down, :stall, :status(403), :status(503)))
    run = barn()
    expect run.exit_code == 3 and not run.stdout.contains("Nothing is due")
    expect entries_of("187").size == 1

    set_peer("chores", :ok)
    expect barn().exit_code == 0 and chores_of("187", :open) == january_chores
  })
}

// ## Failures, and runs at the same time

// Sets up a morning with a new breeding, a completed chore and a corrected calving.
fn with_busy_morning(story: fn()) {
  with_barn(ann: "{bred_in_january}2027-02-20 214 calved", () => {
    expect barn().exit_code == 0
    complete("watch for return to heat")
    write_file(
      "notes/ben.txt",
      "{bred_in_february}wrong 2027-02-20 214 calved\n2027-02-26 214 calved",
    )
    story()

    expect entries_of("187").size == 2 and entries_of("214").size == 3
    expect chores_of("187", :done) == january_chores[..1]
    expect chores_of("187", :open) == february_chores
    expect chores_of("214", :open)
      == ["2027-03-01 fresh cow check", "2027-04-17 start watching for heat"]
  })
}

test "whatever fails, a run either finishes the work or says so, and the next one finishes it" {
  with_busy_morning(() => {
    if simulate(() => barn()).exit_code != 0 { expect barn().exit_code == 0 }
  })
}

test "three people can run it at once against servers that keep failing" {
  with_busy_morning(() => {
    for server in ["register", "chores"] { set_peer(server, :flaky(30)) }
    _ = simulate(only: [], () => tasks.map_index(3, _ => barn()))

    for server in ["register", "chores"] { set_peer(server, :ok) }
    expect barn().exit_code == 0
  })
}

// A second computer, which has only these notes.
fn add_laptop(written: Str) {
  write_file("laptop/farm.json", samples.farm_json)
  write_file("laptop/ben.txt", written)
}

test "two computers with different notes register one calving and agree on the reminders" {
  with_barn(ann: "{bred_in_january}2027-02-26 214 calved", () => {
    add_laptop("{bred_in_february}2027-02-27 214 calved")
    runs = simulate(only: [], () => tasks.map(["notes", "laptop"], folder => run_command(folder)))
    expect runs.all(run => run.exit_code == 0)
    expect entries_of("214").size == 1 and chores_of("214", :open).size == 2
    expect chores_of("187", :open) == february_chores
  })
}

test "a run that's overtaken by a new breeding leaves none of the old reminders" {
  with_barn(ann: bred_in_january, () => {
    add_laptop(bred_in_february)
    set_peer("chores", :slow(1s))
    head_start = 700ms * each(0..10)
    (first, second) = tasks.all(
      () => barn(),
      () => {
        wait(head_start)
        run_command("laptop")
      },
    )
    expect first.exit_code == 0 and second.exit_code == 0
    expect chores_of("187", :open) == february_chores
  })
}

test "one cow's failing chores don't hold up another's" {
  with_barn(ann: "2027-02-26 1 calved\n{bred_in_january}", () => {
    response = each(PeerResponse.stall, :status(500))
    set_peer_behavior("chores", Behavior { path: "/cows/1/", response })
    expect barn().exit_code == 3
    expect entries_of("1").size == 1 and chores_of("187", :open) == january_chores
  })
}

test "a file that can't be read is reported, and the other notes are sent" {
  with_barn(ben: bred_in_january, () => {
    write_file("notes/a folder.txt/inside", "")
    run = barn()
    expect run.exit_code == 3 and run.stderr.contains("a folder.txt")
    expect entries_of("187").size == 1
  })
}

// ## Generated stories

type Step = note(Drawn) | strike(pick: u8) | finish(pick: u8)
type Story = List<Step> where it.size <= 12

fn line_for(event: Event) -> Text {
  "{event.date} 187 {"{event}".trim_suffix(" on {event.date}")}\n"
}

test "after any story, open reminders are the latest breeding's, and a rerun sends nothing" (
  story: Story,
) {
  with_barn(() => {
    var written = ""
    for step in story {
      standing = copy Peers.standing.get("187") else []
      unfinished = (Peers.chores.get("187") else []).filter(chore => chore.status is :open)
      match step {
        :note(drawn) => written += line_for(drawn.event())
        :strike(pick) if standing.size > 0 =>
          written += "wrong {line_for(standing[Int(pick) % standing.size])}"
        :finish(pick) if unfinished.size > 0 =>
          complete(unfinished[Int(pick) % unfinished.size].job)
        else => continue
      }

      write_file("notes/ann.txt", written)
      expect barn().stderr == ""
      expect_current_reminders()

      since = checkpoint()
      expect barn().stderr == "" and since.outgoing_calls("PUT").is_empty()
    }
  })
}

fn expect_current_reminders() {
  breedings = (Peers.standing.get("187") else []).filter(event => event.what is :bred(_))
  unfinished = (Peers.chores.get("187") else []).filter(chore => chore.status is :open)
  for chore in unfinished {
    expect unfinished.count(other => other.job == chore.job) == 1
    if chore.source is some(source) and source.after is :breeding {
      expect breedings.map(event => event.date).max() == source.date
    }
  }
}
