// How both services are called.
import error
import json { Json }
import web
import ./bill { Name }
import ./complaints
import ./retries

// A page's size is the service's choice, so this is only meant to stop an answer that never ends.
const max_response_bytes = 1 << 30

pub fn client(url: Url, take auth: web.Auth, take retry: web.Retry) -> web.Client {
  web.Client { site: web.site(url), auth, timeout: retries.timeout, retry }
}

pub fn ask<T: Json + Owned>(api: web.Client, path: Url) -> T {
  parse<T>(send(api, path, web.Request {}))
}

// Fails unless the status is 2xx.
pub fn send(api: web.Client, path: Url, call: web.Request) -> web.Response {
  reading = web.Request { ..call, effect: :reads, decompress: true, max_body: max_response_bytes }
  api.request(path, reading)
}

pub fn parse<T: Json + Owned>(response: web.Response) -> T {
  response.parse_json<T>() catch e { fail blame_record<T>(response.body) else e }
}

data Identified is Json { id: Name }

// Nobody sees the answers, so a fault at `charges[17].amount` is reported under that charge's id.
// Returns none if the fault isn't in a record, or the record has no good id.
fn blame_record<T: Json + Owned>(answer: [u8]) -> error.Error? {
  fault = try json.find_read_error<T>(answer)
  (list, rest) = fault.path.cut('[')
  (index, field) = (try rest).cut(']')

  // The records are left unparsed, since the fault may be one that the parser would refuse.
  shallow = json.Options { max_depth: 2, keep_deeper_raw: true, allow_duplicates: true }
  doc = json.parse_with(answer, shallow) catch _ { return none }
  records = try (try doc.root().as_object()).first_where(member => member.name == list)
  record = records.value.item(try index.to_int()).decode<Identified>() catch _ { return none }
  complaints.about_record("the record of {record.id}", (try field).trim_prefix("."), fault.reason)
}
