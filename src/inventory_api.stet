// The inventory service's API.
import error
import json { Json, RawJson }
import settings
import web
import ./bill { Charge, Name, Span }
import ./history { History }
import ./inventory { Inventory, Resource }
import ./pacing
import ./retries
import ./sent_history { Reading, SentResource }
import ./service
import ./warning { Backward }

const ids_per_call = 100

pub type InventoryApi { api: web.Client }

pub fn configured() -> InventoryApi {
  url = settings.url("INVENTORY_URL") else fail error.other("INVENTORY_URL isn't set")
  auth = web.bearer_from_env("INVENTORY_TOKEN", url)
  InventoryApi { api: service.client(url, auth, retries.after_no_answer()) }
}

type Batch { ids: List<Name> }
  claim @ids.size <= ids_per_call

data Question is Json { ids: List<Name> }

// A resource that the inventory doesn't know is left out. If a 404 meant that, a wrong URL would
// pass for a bill that nobody owns.
data Answer is Json { resources: List<SentResource> }

// An answer may say beside its resources that it leaves out some that the inventory does know.
data Marks is Json { errors: RawJson? = none, next: RawJson? = none }

// `backward` has at most one period of each resource, and is in order of their ids.
pub data Findings { inventory: Inventory = Inventory {}, backward: List<Backward> = [] }

// Looks up the charges' resources, their parents and their users, and so on, asking for each only
// once. A history may go back years, so only the periods in the bill's time are kept and followed.
pub fn InventoryApi.look_up(self, charges: [Charge]) -> Findings {
  // What's kept covers every moment of every charge, in whatever order the bill lists them.
  claim before Resource.trim(_, from, to) {
    every charge in charges {
      every at: Moment {
        if at == charge.start or charge.start <= at < charge.end { from <= at <= to }
      }
    }
  }

  time = bill.time_of(charges) else return Findings {}

  var found = Findings {}, asked = 0
  var wanted = Set.of(charges.filter_map(charge => charge.resource))
  while asked < wanted.size {
    batches = wanted.keys()[asked..].chunks(ids_per_call).map(ids => Batch { ids: copy ids })
    asked = wanted.size
    answers = pacing.map(batches, batch => @fetch(batch.ids, time))
    for readings in take answers {
      for reading in take readings {
        if reading.backward is some(period) { found.backward.push(period) }
        var resource = take reading.resource
        resource.trim(time.first, time.last)
        wanted.extend(resource.related())
        found.inventory.histories[resource.id] = History(resource.history)
      }
    }
  }

  found.backward.sort_by(period => period.id[..])
  found
}

fn InventoryApi.fetch(self, ids: [Name], time: Span) -> List<Reading> {
  // This is the service's limit, whatever size of batch we choose.
  proved require ids.size <= 100

  // No answer is used unless it has been found to be complete.
  claim before service.parse<Answer>(used) {
    last check_complete(checked) returned _ and identical(checked, used) and used.status == 200
  }

  call = web.Request { method: "POST", body: :json(json.encode(Question { ids: copy ids })) }
  response = service.send(@api, "/resources/lookup", call)
  check_complete(response)
  answer = service.parse<Answer>(response)

  var unanswered = Set.of(ids)
  for resource in answer.resources {
    if not unanswered.swap_remove(resource.id) {
      fail error.other("it sent {resource.id} twice, or without being asked")
    }
  }

  answer.resources.map(sent => sent.read(time))
}

// This comes before the resources are read, since an incomplete answer may have no list of them.
fn check_complete(response: web.Response) {
  if response.status != 200 {
    fail error.other("its answer is incomplete, since its status is {response.status}")
  }

  marks = response.parse_json<Marks>()
  for (name, mark) in [("errors", marks.errors), ("next", marks.next)] {
    if mark is some(value) and not is_empty(value) {
      fail error.other("its answer is incomplete, since it has the field {name}")
    }
  }
}

// Whether it's null, empty text, an empty list or an empty object.
fn is_empty(value: RawJson) -> Bool {
  match value.text().bytes {
    ['[' | '{', ..] => value.text()[1..].trim().size == 1
    else => value.text() is "null" | `""`
  }
}
