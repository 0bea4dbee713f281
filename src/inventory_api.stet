// The inventory service's API.
import error
import json { Json }
import settings
import web
import ./bill { Charge, Name, Span }
import ./history { History }
import ./inventory { Inventory, Resource }
import ./inventory_answer
import ./pacing
import ./retries
import ./sent_history { Reading, SentResource }
import ./service
import ./warning { Backward }

const ids_per_call = 100

pub type InventoryApi { api: web.Client }

pub fn configured() -> InventoryApi {
  url = settings.url("INVENTORY_URL") else fail error.other("INVENTORY_URL isn't set")
  auth = web.bearer_from_env("INVENTORY_TOKEN", url)
  InventoryApi { api: service.client(url, auth, retries.after_no_answer()) }
}

type Batch { ids: List<Name> }
  claim @ids.size <= ids_per_call

data Question is Json { ids: List<Name> }

// `backward` has at most one period of each resource, and is in order of their ids.
pub data Findings { inventory: Inventory = Inventory {}, backward: List<Backward> = [] }

// Looks up the charges' resources, their parents and their users, and so on, asking for each only
// once. A history may go back years, so only the periods in the bill's time are kept and followed.
pub fn InventoryApi.look_up(self, charges: [Charge]) -> Findings {
  // What's kept covers every moment of every charge, in whatever order the bill lists them.
  claim before Resource.trim(_, from, to) {
    every charge in charges {
      every at: Moment {
        if at == charge.start or charge.start <= at < charge.end { from <= at <= to }
      }
    }
  }

  time = bill.time_of(charges) else return Findings {}

  var found = Findings {}, asked = 0
  var wanted = Set.of(charges.filter_map(charge => charge.resource))
  while asked < wanted.size {
    batches = wanted.keys()[asked..].chunks(ids_per_call).map(ids => Batch { ids: copy ids })
    asked = wanted.size
    answers = pacing.map(batches, batch => @fetch(batch.ids, time))
    for readings in take answers {
      for reading in take readings {
        if reading.backward is some(period) { found.backward.push(period) }
        var resource = take reading.resource
        resource.trim(time.first, time.last)
        wanted.extend(resource.related())
        found.inventory.histories[resource.id] = History(resource.history)
      }
    }
  }

  found.backward.sort_by(period => period.id[..])
  found
}

fn InventoryApi.fetch(self, ids: [Name], time: Span) -> List<Reading> {
  // This is the service's limit, whatever size of batch we choose.
  proved require ids.size <= 100

  // No resource is read unless it's from an answer that has been found to be complete.
  claim before SentResource.read(used, _) {
    last inventory_answer.resources_in returned complete
      and any it in complete { identical(it, used) }
  }

  call = web.Request { method: "POST", body: :json(json.encode(Question { ids: copy ids })) }
  resources = inventory_answer.resources_in(service.send(@api, "/resources/lookup", call))

  var unanswered = Set.of(ids)
  for resource in resources {
    if not unanswered.swap_remove(resource.id) {
      fail error.other("it sent {resource.id} twice, or without being asked")
    }
  }

  resources.map(sent => sent.read(time))
}
