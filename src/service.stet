// What the herd register and the chore server have in common.
import error
import web

// Every write has a condition, so one that's sent again, or that arrives late, does no harm.
pub type Condition = is_new | has_version(Int)

// `outdated` means that the condition no longer holds, so the caller has to read again. The write
// that got there first may have been an earlier attempt at this one.
pub type Written = saved | outdated

// `is_outage` means that the server didn't answer or refused our token, so it's no use asking it
// about each cow. Any other failure may be down to one cow's record.
pub data ListFailure { reason: Text, is_outage: Bool }

pub fn with_retries(api: web.Client) -> web.Client {
  web.Client { ..api, retry: web.Retry { max_attempts: 3 } }
}

pub fn list_cows(api: web.Client) -> List<Text> {
  call = web.Request {}
  answer = api.send("/cows", call)
  is_outage = answer.status() is none | some(401 | 403)
  answer.require_success(call).parse_json<List<Text>>() catch e {
    fail ListFailure { reason: e.operator_message(), is_outage }
  }
}

pub fn put_if(api: web.Client, path: Url, condition: Condition, body: Str) -> Written {
  (name, value): (Str, Text) = match condition {
    :is_new => ("if-none-match", "*")
    :has_version(version) => ("if-match", "\"{version}\"")
  }

  call = web.Request { method: "PUT", headers: [(name, value)], body: :json(body) }
  _ = api.request(path, call) catch error.Error { source: :peer, code: "412", .. } {
    return :outdated
  }

  :saved
}
