// How both services are called. Every call only reads, so one that fails can be made again.
import json { Json }
import web

// A page's size is the service's choice, so this is only meant to stop an answer that never ends.
const max_response_bytes = 1 << 30

pub fn client(url: Url, take auth: web.Auth) -> web.Client {
  retry = web.Retry { max_attempts: 5, statuses: [429, 500, 502, 503, 504], first_delay: 500ms }
  web.Client { site: web.site(url), auth, timeout: 60s, retry }
}

pub fn ask<T: Json + Owned>(api: web.Client, path: Url, call: web.Request = web.Request {}) -> T {
  reading = web.Request { ..call, effect: :reads, decompress: true, max_body: max_response_bytes }
  api.request(path, reading).parse_json<T>()
}
