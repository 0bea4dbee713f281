import random
import ./generated { any_inventory, any_timeline, resources }
import ./samples { child_of, hour, inventory_of, owned, used_by }

fn recipients(history: List<Period>, at: Int) -> List<Recipient> {
  inventory_of([("vm", history)]).handoffs("vm", hour(at)).map(handoff => handoff.to)
}

test "the moment of a handover belongs to the new owner, whatever order the periods are in" {
  history: List<Period> = [owned("ads", 4), owned("search", 0, 4)]
  expect recipients(history, 3) == [:payer(:team("search"))]
  expect recipients(history, 4) == [:payer(:team("ads"))]
  expect recipients(history, 1_000_000) == [:payer(:team("ads"))]
}

test "usage comes before an owner, and an owner before a parent" {
  child = child_of("project")
  with_owner = Period { ..child, owner: "infra" }
  platform = Period { ..with_owner, usage: used_by([("ads", 2), ("idle", 0)], [("ci", 1)]).usage }
  expect recipients([child], 0) == [:resource("project")]
  expect recipients([with_owner], 0) == [:payer(:team("infra"))]
  expect recipients([platform], 0) == [:payer(:team("ads")), :resource("ci")]
}

test "a platform that nobody used stays with its owner" {
  idle = Period { ..used_by([("ads", 0)]), owner: "infra" }
  expect recipients([idle], 0) == [:payer(:team("infra"))]
}

test "no owner is guessed for a gap, an overlap or an unknown resource" {
  history: List<Period> = [owned("search", 2, 5), owned("ads", 4, 6)]
  expect recipients(history, each(1, 6)) == [:payer(:nobody(:no_owner("vm")))]
  expect recipients(history, 4) == [:payer(:nobody(:overlapping_records("vm")))]
  expect recipients([Period { start: hour(0) }], 0) == [:payer(:nobody(:no_owner("vm")))]
  expect Inventory {}.handoffs("vm", hour(0)) == stuck(:not_in_inventory("vm"))
}

test "a period touches a span unless it ends by its start or starts after its end" {
  periods = [owned("a", 0, 2), owned("a", 0, 3), owned("a", 5), owned("a", 6)]
  expect periods.map(period => period.touches(hour(2), hour(5))) == [false, true, true, false]
}

test "the next change is the nearest start or end" {
  inventory = inventory_of([("vm", [owned("ads", 7), owned("search", 2, 5)])])
  changes = [0, 2, 5, 7].map(after => inventory.next_change("vm", hour(after), hour(10)))
  expect changes == [hour(2), hour(5), hour(7), hour(10)]
}

test "the handoffs among some resources are those of all the handoffs, in order" (seed: u64) {
  var rng = random.new(seed)
  timeline = any_timeline(edit rng, is_hourly: true)
  inventory = any_inventory(edit rng, timeline)
  for id in resources {
    for at in 0..6 {
      var ids = resources
      rng.shuffle(edit ids)
      among = Set.of(ids[..rng.below(ids.size + 1)])
      expected =
        inventory.handoffs(id, hour(at)).filter(it => it.to is :resource(to) and among.has(to))
      if not expected.is_empty() {
        expect inventory.handoffs_among(id, hour(at), among) == expected
      }
    }
  }
}
