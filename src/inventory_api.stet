// The inventory service's API.
import error
import json { Json }
import settings
import tasks
import web
import ./bill { Charge, Name }
import ./history { History }
import ./inventory { Inventory, Resource }
import ./service

const ids_per_call = 100
const calls_at_once = 4

pub type InventoryApi { api: web.Client }

pub fn configured() -> InventoryApi {
  url = settings.url("INVENTORY_URL") else fail error.other("INVENTORY_URL isn't set")
  InventoryApi { api: service.client(url, web.bearer_from_env("INVENTORY_TOKEN", url)) }
}

data Question is Json { ids: List<Name> }

// A resource that the inventory doesn't know is left out. If a 404 meant that, a wrong URL would
// pass for a bill that nobody owns.
data Answer is Json { resources: List<Resource> }

// Looks up the charges' resources, their parents and their users, and so on, asking for each only
// once. A history may go back years, so only the periods around the charges are kept and followed.
pub fn InventoryApi.look_up(self, charges: [Charge]) -> Inventory {
  // What's kept covers every charge, in whatever order the bill lists them.
  claim before Resource.trim(_, from, to) {
    every charge in charges { from <= charge.start and charge.end <= to }
  }

  first = charges.map(charge => charge.start).min() else return Inventory {}
  last = charges.map(charge => charge.end).max() else return Inventory {}

  var inventory = Inventory {}, asked = 0
  var wanted = Set.of(charges.filter_map(charge => charge.resource))
  while asked < wanted.size {
    batches = wanted.keys()[asked..].chunks(ids_per_call).map(batch => copy batch)
    asked = wanted.size
    answers = tasks.map(batches, max_tasks: calls_at_once, batch => @fetch(batch))
    for resources in take answers {
      for whole in take resources {
        var resource = whole
        resource.trim(first, last)
        wanted.extend(resource.related())
        inventory.histories[resource.id] = History(resource.history)
      }
    }
  }

  inventory
}

fn InventoryApi.fetch(self, ids: [Name]) -> List<Resource> {
  // This is the service's limit, whatever size of batch we choose.
  proved require ids.size <= 100

  call = web.Request { method: "POST", body: :json(json.encode(Question { ids: copy ids })) }
  answer = service.ask<Answer>(@api, "/resources/lookup", call)

  var unanswered = Set.of(ids)
  for resource in answer.resources {
    if not unanswered.swap_remove(resource.id) {
      fail error.other("it sent {resource.id} twice, or without being asked")
    }
  }

  answer.resources
}
