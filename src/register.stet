// The herd register. It keeps a numbered list of entries for each cow, which only grows.
import json { Json }
import web
import ./events { Event }
import ./review { Registered }
import ./service { Written }

pub type Register { api: web.Client }

pub type Action = record | withdraw
pub data Entry { action: Action, event: Event, noted_by: List<Text> }
pub Entry is Json

pub fn from_env() -> Register {
  Register {
    api: service.with_retries(web.from_env(url: "REGISTER_URL", bearer: "REGISTER_TOKEN")),
  }
}

pub fn Register.cows(self) -> List<Text> { service.list_cows(@api) }

pub fn Register.entries(self, cow: Str) -> List<Entry> {
  @api.get_json<List<Entry>>("/cows/{cow}/entries")
}

// The register refuses a number that's taken. So an entry is only saved on top of the very history
// that it was checked against.
pub fn Register.append(self, cow: Str, number: Int, entry: Entry) -> Written {
  service.put_if(@api, "/cows/{cow}/entries/{number}", :is_new, json.encode(entry))
}

pub fn replay(entries: [Entry]) -> Registered {
  var registered = Registered {}
  for entry in entries {
    match entry.action {
      :record => {
        registered.standing.push_unique(entry.event)
        for author in entry.noted_by { registered.authors.push((entry.event, author)) }
      }
      :withdraw => {
        registered.standing.retain(event => event != entry.event)
        registered.withdrawn.push_unique(entry.event)
      }
    }
  }

  registered
}
