// These tests run the real main against fake servers. Each begins on the morning of 2027-03-01.
import server/scenarios {
  Behavior, CommandResult, Peers, checkpoint, peer_address, remove_file, run_command, set_peer,
  set_peer_behavior, write_file,
}
import ./fake_servers { FakeServers }
import ./samples

with scenarios, Peers = FakeServers {}

fn with_barn(ann: Str = "", ben: Str = "", scene: fn()) {
  variables: [Str] = ["REGISTER_URL={peer_address("register")}", "REGISTER_TOKEN=register-token"]
  scenarios.run(
    main,
    autostart: false,
    settings: variables,
    files: [("notes/farm.json", samples.farm_json), ("notes/ann.txt", ann), ("notes/ben.txt", ben)],
    scene,
  )
}

fn barn() -> CommandResult { run_command("notes") }

fn entries_of(cow: Str) -> List<Text> {
  (Peers.entries.get(cow) else []).map(entry => "{entry.action} {entry.event}")
}

test "a calving is registered once, however many people note it and however late" {
  with_barn(ann: "2027-02-26 214 calved", ben: "2027-02-26 214 Calved  # a heifer", () => {
    expect barn().exit_code == 0
    expect Peers.entries["214"][0].noted_by == ["ann", "ben"]

    write_file("notes/cal.txt", "2027-02-25 214 calved")
    since = checkpoint()
    expect barn().exit_code == 0
    expect since.outgoing_calls("PUT").is_empty()
    expect entries_of("214") == ["record calved on 2027-02-26"]
  })
}

test "a contradiction is asked about until someone corrects it" {
  with_barn(ann: "2027-02-20 214 calved", () => {
    expect barn().exit_code == 0

    write_file("notes/ben.txt", "2027-02-26 214 calved")
    run = barn()
    expect run.exit_code == 1
    expect run.stdout.ends_with(
      "Questions\n  214: calved on 2027-02-20 (ann.txt:1) and calved on 2027-02-26 (ben.txt:1)"
        + " don't fit together. Which is wrong?\n"
    )

    write_file("notes/ann.txt", "wrong 2027-02-20 214 calved")
    expect barn().exit_code == 0
    expect entries_of("214") == [
      "record calved on 2027-02-20",
      "withdraw calved on 2027-02-20",
      "record calved on 2027-02-26",
    ]
  })
}

test "a file that goes missing withdraws nothing" {
  with_barn(ann: "2027-02-20 214 calved", ben: "2027-02-20 214 moved fresh", () => {
    expect barn().exit_code == 0
    remove_file("notes/ann.txt")
    expect barn().exit_code == 0
    expect entries_of("214")
      == ["record calved on 2027-02-20", "record moved to fresh on 2027-02-20"]
  })
}

test "bad notes and failed calls for other cows don't hold a cow up" {
  ann = "2027-02-26 1 calved\n2027-02-26 2 calfed\n2027-02-26 3 open\n2027-02-26 4 calved"
  with_barn(ann, ben: "2027-02-26 3 pregnant", () => {
    response = each(:status(404), :status(500), :stall, :drop, scenarios.PeerResponse.ok)
    set_peer_behavior("register", Behavior { path: "/cows/1/", response, body: "<html>" })
    run = barn()
    expect run.exit_code == 3 and run.stderr.starts_with("barn: cow 1: herd register: ")
    expect run.stdout.contains("  ann.txt:2: what does this line mean?")
    expect entries_of("3") == [] and entries_of("4") == ["record calved on 2027-02-26"]
  })
}

test "today is the farm's own date" {
  with_barn(ann: "2027-03-01 214 calved", () => {
    expect run_command("TZ=HST10 notes").stdout.contains("is after today")
    expect barn().exit_code == 0
  })
}

test "nothing is sent if the settings are wrong" {
  with_barn(ann: "2027-02-26 214 calved", () => {
    expect run_command("").exit_code == 2
    expect run_command("elsewhere").exit_code == 2
    expect run_command("REGISTER_URL= notes").exit_code == 2

    write_file("notes/farm.json", `{"reminders": [], "limts": {}}`)
    run = barn()
    expect run.exit_code == 2 and run.stderr.contains("limts")
    expect Peers.entries.is_empty()
  })
}
