// The inventory service's API.
import error
import json { Json, RawJson }
import settings
import time { Timestamp }
import web
import ./bill { Charge, Name, Span }
import ./complaints
import ./history { History }
import ./inventory { End, Inventory, Period, Resource }
import ./pacing
import ./retries
import ./service

const ids_per_call = 100

pub type InventoryApi { api: web.Client }

pub fn configured() -> InventoryApi {
  url = settings.url("INVENTORY_URL") else fail error.other("INVENTORY_URL isn't set")
  auth = web.bearer_from_env("INVENTORY_TOKEN", url)
  InventoryApi { api: service.client(url, auth, retries.after_no_answer()) }
}

type Batch { ids: List<Name> }
  claim @ids.size <= ids_per_call

data Question is Json { ids: List<Name> }

// A resource that the inventory doesn't know is left out. If a 404 meant that, a wrong URL would
// pass for a bill that nobody owns.
data Answer is Json { resources: List<SentResource> }

// An answer may say beside its resources that it leaves out some that the inventory does know.
data Marks is Json { errors: RawJson? = none, next: RawJson? = none }

// The periods are read one at a time, since a bad one may not matter.
data SentResource is Json { id: Name, history: List<RawJson> }

// `backward` has at most one period of each resource, and is in order of their ids.
pub data Findings { inventory: Inventory = Inventory {}, backward: List<Backward> = [] }

// A period that was skipped, and ends before it starts. It may have been meant for the bill's time.
pub data Backward { id: Name, start: Moment, end: Moment } where end < start

pub Backward is Shown {
  fn text(self) -> LogLine {
    (start, end) = (Timestamp.of(@start), Timestamp.of(@end))
    "skipped a period of {@id} that ends before it starts: from {start} to {end}"
  }
}

// Looks up the charges' resources, their parents and their users, and so on, asking for each only
// once. A history may go back years, so only the periods in the bill's time are kept and followed.
pub fn InventoryApi.look_up(self, charges: [Charge]) -> Findings {
  // What's kept covers every moment of every charge, in whatever order the bill lists them.
  claim before Resource.trim(_, from, to) {
    every charge in charges {
      every at: Moment {
        if at == charge.start or charge.start <= at < charge.end { from <= at <= to }
      }
    }
  }

  time = bill.time_of(charges) else return Findings {}

  var found = Findings {}, asked = 0
  var wanted = Set.of(charges.filter_map(charge => charge.resource))
  while asked < wanted.size {
    batches = wanted.keys()[asked..].chunks(ids_per_call).map(ids => Batch { ids: copy ids })
    asked = wanted.size
    answers = pacing.map(batches, batch => @fetch(batch.ids, time))
    for resources in take answers {
      for (whole, backward) in take resources {
        if backward is some(period) { found.backward.push(period) }
        var resource = whole
        resource.trim(time.first, time.last)
        wanted.extend(resource.related())
        found.inventory.histories[resource.id] = History(resource.history)
      }
    }
  }

  found.backward.sort_by(period => period.id[..])
  found
}

fn InventoryApi.fetch(self, ids: [Name], time: Span) -> List<(Resource, Backward?)> {
  // This is the service's limit, whatever size of batch we choose.
  proved require ids.size <= 100

  // No answer is used unless it has been found to be complete.
  claim before service.parse<Answer>(used) {
    last check_complete(checked) returned _ and identical(checked, used) and used.status == 200
  }

  call = web.Request { method: "POST", body: :json(json.encode(Question { ids: copy ids })) }
  response = service.send(@api, "/resources/lookup", call)
  check_complete(response)
  answer = service.parse<Answer>(response)

  var unanswered = Set.of(ids)
  for resource in answer.resources {
    if not unanswered.swap_remove(resource.id) {
      fail error.other("it sent {resource.id} twice, or without being asked")
    }
  }

  answer.resources.map(sent => read_resource(sent, time))
}

// This comes before the resources are read, since an incomplete answer may have no list of them.
fn check_complete(response: web.Response) {
  if response.status != 200 {
    fail error.other("its answer is incomplete, since its status is {response.status}")
  }

  marks = response.parse_json<Marks>()
  for (name, mark) in [("errors", marks.errors), ("next", marks.next)] {
    if mark is some(value) and not is_empty(value) {
      fail error.other("its answer is incomplete, since it has the field {name}")
    }
  }
}

// Whether it's null, empty text, an empty list or an empty object.
fn is_empty(value: RawJson) -> Bool {
  match value.text().bytes {
    ['[' | '{', ..] => value.text()[1..].trim().size == 1
    else => value.text() is "null" | `""`
  }
}

// Returns the resource with its good periods, and the first that ends before it starts.
fn read_resource(sent: SentResource, time: Span) -> (Resource, Backward?) {
  var history = List<Period>(), backward: Backward? = none
  for period in sent.history {
    match take read_period(sent.id, period, time) {
      :good(good) => history.push(good)
      :skipped(times) => if backward is none
          and times.end?.moment is some(end)
          and end < times.start {
        backward = Backward { id: sent.id, start: times.start, end }
      }
    }
  }

  (Resource { id: sent.id, history }, backward)
}

type Reading = good(Period) | skipped(Times)

// Skips a bad period that covers no moment of the bill's time, and fails for any other.
fn read_period(id: Name, sent: RawJson, time: Span) -> Reading {
  period = sent.decode<Period>() catch fault {
    times = sent.decode<Times>() catch e {
      fail complaints.about_record("a period in the history of {id}", e.path, e.reason)
    }

    if not times.meet(time) { return :skipped(times) }
    fail complaints.about_record("the period of {id} from {times.start}", fault.path, fault.reason)
  }

  :good(period)
}

// What's needed of a bad period to tell whether it matters.
data Times is Json { start: Moment, end: End? = none }

// Whether any moment of the span is between these times, whichever of them comes first.
fn Times.meet(self, time: Span) -> Bool {
  claim result == any at: Moment {
    time.first <= at <= time.last
      and if @end?.moment is some(end) {
        @start <= at < end or end <= at < @start
      } else {
        @start <= at
      }
  }

  end = @end?.moment else return max(@start, time.first) <= time.last
  earliest = max(min(@start, end), time.first)
  earliest <= time.last and earliest < max(@start, end)
}
