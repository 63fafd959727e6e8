// The servers as they behave on a good day. They check the rules in NOTES.md at every write.
import json
import time
import server/scenarios { FakeResponse, PeerRequest, Peers }
import ./chore_server { Draft }
import ./chores { Chore }
import ./events { Event }
import ./register { Entry }

pub shared type FakeServers {
  pub entries: Map<Text, List<Entry>> = Map(),
  pub standing: Map<Text, List<Event>> = Map(),
  pub chores: Map<Text, List<Chore>> = Map(),
  // Someone completes this job just before the next write to it arrives.
  pub about_to_finish: Text? = none,
}

pub FakeServers is Peers {
  fn respond(edit self, request: PeerRequest) -> FakeResponse {
    expect request.header("authorization") == "Bearer {request.peer}-token"
    match (request.peer, request.route) {
      ("register", ["GET", "cows"]) => FakeResponse { body: json.encode(@entries.keys()) }
      ("register", ["GET", "cows", cow, "entries"]) => FakeResponse {
        body: json.encode(@entries.get(cow) else []),
      }
      ("register", ["PUT", "cows", cow, "entries", number]) => @put_entry(cow, number, request)
      ("chores", ["GET", "cows"]) => FakeResponse { body: json.encode(@chores.keys()) }
      ("chores", ["GET", "cows", cow, "chores"]) => FakeResponse {
        body: json.encode(@chores.get(cow) else []),
      }
      ("chores", ["PUT", "cows", cow, "chores", id]) => @put_chore(cow, id, request)
      else => FakeResponse { status: 404 }
    }
  }
}

fn FakeServers.put_entry(edit self, cow: Str, number: Str, request: PeerRequest) -> FakeResponse {
  expect request.header("if-none-match") == "*"
  edit entries = @entries.get_or_insert(cow, [])
  expect number.to_int() is some(n) and 1 <= n <= entries.size + 1
  if number.to_int() != entries.size + 1 { return FakeResponse { status: 412 } }

  entry = json.try_decode<Entry>(request.body) else panic("an entry is malformed")
  edit standing = @standing.get_or_insert(cow, [])
  expect standing.has(entry.event) == (entry.action is :withdraw)
  match entry.action {
    :record => standing.push(entry.event)
    :withdraw => standing.retain(event => event != entry.event)
  }

  // No calving is ever in the register twice, even for a moment.
  calvings = standing.filter(event => event.what is :calved).map(event => event.date).sorted()
  for at in 1..calvings.size {
    expect time.days_between(calvings[at - 1], calvings[at]) >= 240
  }

  entries.push(entry)
  FakeResponse { status: 201 }
}

fn FakeServers.put_chore(edit self, cow: Str, id: Str, request: PeerRequest) -> FakeResponse {
  Draft { job, due, pen, status, source } =
    json.try_decode<Draft>(request.body) else panic("a chore is malformed")
  sent = Chore { id, version: 1, job, due, pen, status, source }
  edit saved = @chores.get_or_insert(cow, [])
  edit chore = saved.first_where(chore => chore.id == id) else {
    expect request.header("if-none-match") == "*"
    saved.push(sent)
    return FakeResponse { status: 201 }
  }

  if @about_to_finish == chore.job {
    @about_to_finish = none
    chore.status = :done
    chore.version += 1
  }

  expect request.header("if-none-match") == "*" or request.header("if-match") is not none
  if request.header("if-match") != "\"{chore.version}\"" { return FakeResponse { status: 412 } }

  expect chore.status == :open  // A completed chore is never overwritten.
  chore = Chore { ..sent, version: chore.version + 1 }
  FakeResponse {}
}

// Changes a cow's open chore as a person would, on the server itself.
pub fn FakeServers.change_by_hand(edit self, cow: Str, job: Str, change: fn(edit Chore)) {
  edit chore = @chores[cow].first_where(chore => chore.job == job and chore.status is :open)
    else panic("there's no such chore")
  change(edit chore)
  chore.version += 1
}
