// The servers as they behave on a good day. They check the rules in NOTES.md at every write.
import json
import time
import server/scenarios { FakeResponse, PeerRequest, Peers }
import ./events { Event }
import ./register { Entry }

pub shared type FakeServers {
  pub entries: Map<Text, List<Entry>> = Map(),
  pub standing: Map<Text, List<Event>> = Map(),
}

pub FakeServers is Peers {
  fn respond(edit self, request: PeerRequest) -> FakeResponse {
    expect request.header("authorization") == "Bearer {request.peer}-token"
    match (request.peer, request.route) {
      ("register", ["GET", "cows", cow, "entries"]) => FakeResponse {
        body: json.encode(@entries.get(cow) else []),
      }
      ("register", ["PUT", "cows", cow, "entries", number]) => @put_entry(cow, number, request)
      else => FakeResponse { status: 404 }
    }
  }
}

fn FakeServers.put_entry(edit self, cow: Str, number: Str, request: PeerRequest) -> FakeResponse {
  expect request.header("if-none-match") == "*"
  edit entries = @entries.get_or_insert(cow, [])
  expect number.to_int() is some(n) and 1 <= n <= entries.size + 1
  if number.to_int() != entries.size + 1 { return FakeResponse { status: 412 } }

  entry = json.try_decode<Entry>(request.body) else panic("an entry is malformed")
  edit standing = @standing.get_or_insert(cow, [])
  expect standing.has(entry.event) == (entry.action is :withdraw)
  match entry.action {
    :record => standing.push(entry.event)
    :withdraw => standing.retain(event => event != entry.event)
  }

  // No calving is ever in the register twice, even for a moment.
  calvings = standing.filter(event => event.what is :calved).map(event => event.date).sorted()
  for at in 1..calvings.size {
    expect time.days_between(calvings[at - 1], calvings[at]) >= 240
  }

  entries.push(entry)
  FakeResponse { status: 201 }
}
