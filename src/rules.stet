// Who pays for a resource, in terms of the inventory alone. This is all for claims.
import ./bill { Name, Team }
import ./chains { connects }
import ./inventory { Inventory, Payer, Recipient }

// Whether the rules give the payer some of a resource's costs at that moment. For `nobody`, that
// takes the reason to be true.
pub spec fn falls_to(inventory: Inventory, id: Name, payer: Payer, at: Moment) -> Bool {
  opaque

  any last: Name {
    reaches(inventory, id, last, at) and stops_with(inventory, last, payer, at)
  }
}

// The same, for all of the time from `start` up to `end`, or just at `start` if they're equal.
pub spec fn falls_to_during(
  inventory: Inventory,
  id: Name,
  payer: Payer,
  start: Moment,
  end: Moment,
) -> Bool {
  opaque

  every at: Moment {
    if at == start or start <= at < end { falls_to(inventory, id, payer, at) }
  }
}

pub spec fn hands(inventory: Inventory, id: Name, to: Recipient, at: Moment) -> Bool {
  inventory.weight(id, to, at) > 0
}

// Whether parents and usage lead from one resource to the other, or they're the same.
pub spec fn leads(inventory: Inventory, from: Name, to: Name, at: Moment) -> Bool {
  connects(from, to, (a, b) => hands(inventory, a, :resource(b), at))
}

// Whether they do so with no step that's part of a circle.
pub spec fn reaches(inventory: Inventory, from: Name, to: Name, at: Moment) -> Bool {
  connects(
    from,
    to,
    (a, b) => hands(inventory, a, :resource(b), at) and not leads(inventory, b, a, at),
  )
}

// Whether these are just the resources that `id` both leads to and is led to from.
pub spec fn is_circle_of(inventory: Inventory, id: Name, ids: [Name], at: Moment) -> Bool {
  every other: Name {
    ids.has(other) == (leads(inventory, id, other, at) and leads(inventory, other, id, at))
  }
}

// The same, for all of the time from `start` up to `end`.
pub spec fn is_circle_during(
  inventory: Inventory,
  id: Name,
  ids: [Name],
  start: Moment,
  end: Moment,
) -> Bool {
  opaque

  every at: Moment {
    if start <= at < end { is_circle_of(inventory, id, ids, at) }
  }
}

// Whether the resource hands costs straight to the payer, or into the circle that the payer names.
pub spec fn stops_with(inventory: Inventory, id: Name, payer: Payer, at: Moment) -> Bool {
  if payer is :nobody(:circle(ids)) {
    (any next in ids { hands(inventory, id, :resource(next), at) })
      and is_circle_of(inventory, id, ids, at)
  } else {
    hands(inventory, id, :payer(payer), at)
  }
}

// ## The harm that these rules must never do

// No team pays unless, at that moment, it owned or used the resource or one that it leads to.
pub proof fn no_stranger_pays(inventory: Inventory, id: Name, team: Team, at: Moment) {
  require falls_to(inventory, id, :team(team), at)
  claim any last: Name {
    leads(inventory, id, last, at) and inventory.ties(team, last, at)
  }
}

// If a resource's only record of that moment has an owner and no usage, then its costs are neither
// left unassigned nor given to another team.
pub proof fn an_owner_pays_it_all(
  inventory: Inventory,
  id: Name,
  index: Size,
  payer: Payer,
  at: Moment,
) {
  require inventory.histories.get(id) is some(history) and index < history.periods.size

  spec history = inventory.histories[id].periods
  spec record = history[index]

  require every other, period in history {
    (period.start <= at and not (period.end is some(end) and end <= at)) == (other == index)
  }

  require record.owner is not none
  require if record.usage is some(usage) { usage.teams.is_empty() and usage.resources.is_empty() }

  claim if falls_to(inventory, id, payer, at) { payer is :team(team) and record.owner == team }

  prove every to: Recipient {
    if hands(inventory, id, to, at) { to is :payer(:team(team)) and record.owner == team }
  }
}

// If all that a resource hands on would come back to it, no team pays for it.
pub proof fn no_team_pays_for_a_circle(inventory: Inventory, id: Name, payer: Payer, at: Moment) {
  require every to: Recipient {
    if hands(inventory, id, to, at) { to is :resource(next) and leads(inventory, next, id, at) }
  }

  claim if falls_to(inventory, id, payer, at) { payer is :nobody(:circle(_)) }
}
