// The inventory service's API.
import error
import json { Json, RawJson }
import settings
import tasks
import web
import ./bill { Charge, Name, Span }
import ./history { History }
import ./inventory { End, Inventory, Period, Resource }
import ./service

const ids_per_call = 100
const calls_at_once = 4

pub type InventoryApi { api: web.Client }

pub fn configured() -> InventoryApi {
  url = settings.url("INVENTORY_URL") else fail error.other("INVENTORY_URL isn't set")
  InventoryApi { api: service.client(url, web.bearer_from_env("INVENTORY_TOKEN", url)) }
}

data Question is Json { ids: List<Name> }

// A resource that the inventory doesn't know is left out. If a 404 meant that, a wrong URL would
// pass for a bill that nobody owns.
data Answer is Json { resources: List<SentResource> }

// An answer may say beside its resources that it leaves out some that the inventory does know.
data Marks is Json { errors: RawJson? = none, next: RawJson? = none }

// The periods are read one at a time, since a bad one may not matter.
data SentResource is Json { id: Name, history: List<RawJson> }

// Looks up the charges' resources, their parents and their users, and so on, asking for each only
// once. A history may go back years, so only the periods in the bill's time are kept and followed.
pub fn InventoryApi.look_up(self, charges: [Charge]) -> Inventory {
  // What's kept covers every moment of every charge, in whatever order the bill lists them.
  claim before Resource.trim(_, from, to) {
    every charge in charges {
      every at: Moment {
        if at == charge.start or charge.start <= at < charge.end { from <= at <= to }
      }
    }
  }

  time = bill.time_of(charges) else return Inventory {}

  var inventory = Inventory {}, asked = 0
  var wanted = Set.of(charges.filter_map(charge => charge.resource))
  while asked < wanted.size {
    batches = wanted.keys()[asked..].chunks(ids_per_call).map(batch => copy batch)
    asked = wanted.size
    answers = tasks.map(batches, max_tasks: calls_at_once, batch => @fetch(batch, time))
    for resources in take answers {
      for whole in take resources {
        var resource = whole
        resource.trim(time.first, time.last)
        wanted.extend(resource.related())
        inventory.histories[resource.id] = History(resource.history)
      }
    }
  }

  inventory
}

fn InventoryApi.fetch(self, ids: [Name], time: Span) -> List<Resource> {
  // This is the service's limit, whatever size of batch we choose.
  proved require ids.size <= 100

  // No answer is used unless it has been found to be complete.
  claim before service.parse<Answer>(used) {
    last check_complete(checked) returned _ and identical(checked, used) and used.status == 200
  }

  call = web.Request { method: "POST", body: :json(json.encode(Question { ids: copy ids })) }
  response = service.send(@api, "/resources/lookup", call)
  check_complete(response)
  answer = service.parse<Answer>(response)

  var unanswered = Set.of(ids)
  for resource in answer.resources {
    if not unanswered.swap_remove(resource.id) {
      fail error.other("it sent {resource.id} twice, or without being asked")
    }
  }

  answer.resources.map(sent => Resource {
    id: sent.id,
    history: sent.history.filter_map(period => read_period(sent.id, period, time)),
  })
}

// This comes before the resources are read, since an incomplete answer may have no list of them.
fn check_complete(response: web.Response) {
  if response.status != 200 {
    fail error.other("its answer is incomplete, since its status is {response.status}")
  }

  marks = response.parse_json<Marks>()
  for (name, mark) in [("errors", marks.errors), ("next", marks.next)] {
    if mark is some(value) and not is_empty(value) {
      fail error.other("its answer is incomplete, since it has the field {name}")
    }
  }
}

// Whether it's null, empty text, an empty list or an empty object.
fn is_empty(value: RawJson) -> Bool {
  match value.text().bytes {
    ['[' | '{', ..] => value.text()[1..].trim().size == 1
    else => value.text() is "null" | `""`
  }
}

// Returns none for a bad period that covers no moment of the bill's time, and fails for any other.
fn read_period(id: Name, sent: RawJson, time: Span) -> Period? {
  sent.decode<Period>() catch fault {
    times = sent.decode<Times>() catch e {
      fail service.bad_record("a period in the history of {id}", e.path, e.reason)
    }

    if not times.meet(time) { return none }
    fail service.bad_record("the period of {id} from {times.start}", fault.path, fault.reason)
  }
}

// What's needed of a bad period to tell whether it matters.
data Times is Json { start: Moment, end: End? = none }

// Whether any moment of the span is between these times, whichever of them comes first.
fn Times.meet(self, time: Span) -> Bool {
  claim result == any at: Moment {
    time.first <= at <= time.last
      and if @end?.moment is some(end) {
        @start <= at < end or end <= at < @start
      } else {
        @start <= at
      }
  }

  end = @end?.moment else return max(@start, time.first) <= time.last
  earliest = max(min(@start, end), time.first)
  earliest <= time.last and earliest < max(@start, end)
}
