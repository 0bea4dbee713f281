// What the inventory knows of each resource, and whom that makes a resource hand its costs to.
import ./bill { Name, Team }
import ./history { History }

pub type Units = Int where it >= 0

// How much each team and each other resource used a shared platform, in any one unit.
pub data Usage { teams: Map<Team, Units> = Map(), resources: Map<Name, Units> = Map() }

// What was true of a resource from `start` up to `end`, or from then on if there's no `end`.
pub data Period {
  start: Moment,
  end: Moment? = none,
  owner: Team? = none,
  parent: Name? = none,
  usage: Usage? = none,
} where start <= (end else start)

// The periods may be in any order, and may have gaps or overlap.
pub data Resource { id: Name, history: List<Period> }

// Returns every resource that this one ever names as its parent or its user.
pub fn Resource.related(self) -> List<Name> {
  claim every period in @history {
    (if period.parent is some(parent) { result.has(parent) })
      and if period.usage is some(usage) {
        every user, _ in usage.resources { result.has(user) }
      }
  }

  @history.flat_map(period => {
    var ids = period.usage?.resources.keys() else []
    if period.parent is some(parent) { ids.push(parent) }
    ids
  })
}

// Drops the periods that say nothing of any moment from `first` to `last`.
pub fn Resource.trim(edit self, first: Moment, last: Moment) {
  claim @id == old @id
  claim every at: Moment {
    if first <= at <= last {
      identical(in_force(@history, at), in_force(old @history, at))
    }
  }

  prove every at: Moment {
    if first <= at <= last {
      identical(in_force(touching(@history, first, last), at), in_force(@history, at))
    }
  } by {
    keeps_those_in_force(@history, first, last, at)
  }

  @history.retain(period => period.touches(first, last))
}

spec fn touching(history: [Period], first: Moment, last: Moment) -> [Period] {
  history.filter(period => period.touches(first, last))
}

proof fn keeps_those_in_force(history: [Period], first: Moment, last: Moment, at: Moment) {
  require first <= at <= last
  claim identical(in_force(touching(history, first, last), at), in_force(history, at))
}

pub spec fn in_force(history: [Period], at: Moment) -> [Period] {
  history.filter(period => period.covers(at))
}

pub data Inventory { histories: Map<Name, History> = Map() }

// Why no team pays for a cost. The names are of the resources where it got stuck.
pub type Reason =
  | no_resource
  | not_in_inventory(Name)
  | no_owner(Name)
  | overlapping_records(Name)
  | circle(Frozen<List<Name>>)
  | spread_over_unassigned  // Only a policy gives this one.

pub type Payer = team(Team) | nobody(Reason)
pub type Recipient = payer(Payer) | resource(Name)
pub type Basis = owner | parent | usage | stuck

// A resource's costs are divided among its handoffs, in proportion to their weights.
pub data Handoff { to: Recipient, basis: Basis, weight: Int = 1 }

// Returns the resource at which the costs are stuck for want of one good record, if they are. Only
// that resource's rules in a policy may take them.
pub fn Payer.gap(self) -> read Name? {
  match self {
    :nobody(:not_in_inventory(id) | :no_owner(id) | :overlapping_records(id)) => id
    :nobody(:no_resource | :circle(_) | :spread_over_unassigned) | :team(_) => none
  }
}

pub fn Period.covers(self, at: Moment) -> Bool {
  claim result == (@start <= at and not (@end is some(end) and end <= at))

  @start <= at and (@end is none or (@end is some(end) and at < end))
}

// Whether the period covers any moment from `first` to `last`. That includes `last`.
fn Period.touches(self, first: Moment, last: Moment) -> Bool {
  claim every at: Moment {
    if first <= at <= last and @covers(at) { result }
  }

  @start <= last and not (@end is some(end) and end <= first)
}

fn Period.handoffs(self, id: Name) -> List<Handoff> {
  claim result.all_distinct(handoff => handoff.to)
  claim every handoff in result {
    handoff.weight > 0 and handoff.weight == @weight(id, handoff.to)
  }

  claim every to: Recipient {
    if @weight(id, to) > 0 { result.any(handoff => handoff.to == to) }
  }

  @choose(id, if @usage is some(usage) { usage.handoffs() } else { [] })
}

// Users come before an owner, since a platform's owner runs it for others.
fn Period.choose(self, id: Name, take users: List<Handoff>) -> List<Handoff> {
  if not users.is_empty() { return users }
  if @owner is some(team) { return [Handoff { to: :payer(:team(team)), basis: :owner }] }
  if @parent is some(parent) { return [Handoff { to: :resource(parent), basis: :parent }] }
  stuck(:no_owner(id))
}

fn Usage.handoffs(self) -> List<Handoff> {
  claim result.all_distinct(handoff => handoff.to)
  claim every handoff in result {
    handoff.weight > 0 and handoff.weight == @units_of(handoff.to)
  }

  claim every to: Recipient {
    if @units_of(to) > 0 { result.any(handoff => handoff.to == to) }
  }

  var users = List<Handoff>()
  for team, units in @teams {
    invariant every it in users {
      it.weight > 0
        and it.to is :payer(:team(name))
        and not _rest.has(name)
        and @teams.get(name) == it.weight
    }

    if units > 0 {
      users.push(Handoff { to: :payer(:team(team)), basis: :usage, weight: units })
    }
  }

  for user, units in @resources {
    invariant every it in users {
      it.weight > 0
        and it.weight == @units_of(it.to)
        and not (it.to is :resource(name) and _rest.has(name))
    }

    invariant every name, used in @teams {
      used == 0 or users.any(it => it.to == :payer(:team(name)))
    }

    invariant every name, used in @resources {
      _rest.has(name) or used == 0 or users.any(it => it.to == :resource(name))
    }

    if units > 0 {
      users.push(Handoff { to: :resource(user), basis: :usage, weight: units })
    }
  }

  users
}

// The same, for just these resources. Either they or the users may be many, so the fewer are
// visited.
fn Usage.handoffs_among(self, among: Set<Name>) -> List<Handoff> {
  positions = if @resources.size < among.size {
    List.filled_by(@resources.size, at => at).filter(at => among.has(@resources.key_at(at)))
  } else {
    among.filter_map(id => @resources.position(id)).sorted()
  }

  positions.filter(at => @resources.value_at(at) > 0).map(at => {
    Handoff { to: :resource(@resources.key_at(at)), basis: :usage, weight: @resources.value_at(at) }
  })
}

fn stuck(take reason: Reason) -> List<Handoff> {
  [Handoff { to: :payer(:nobody(reason)), basis: :stuck }]
}

// Whether the inventory says that the team itself owned or used the resource at that moment.
pub spec fn Inventory.ties(self, team: Team, id: Name, at: Moment) -> Bool {
  @histories.get(id) is some(history) and any period in history.periods {
    period.covers(at)
      and (period.owner == team or (period.usage?.teams.get(team) is some(units) and units > 0))
  }
}

// The rule of README.md's "How costs are divided": the weight with which a resource hands a
// moment's costs to a recipient, which is 0 for one that gets none of them.
pub spec fn Inventory.weight(self, id: Name, to: Recipient, at: Moment) -> Int {
  history = @histories.get(id) else return only(to, :payer(:nobody(:not_in_inventory(id))))
  current = in_force(history.periods, at)
  if current.size == 0 { return only(to, :payer(:nobody(:no_owner(id)))) }
  if current.size > 1 { return only(to, :payer(:nobody(:overlapping_records(id)))) }
  current[0].weight(id, to)
}

spec fn Period.weight(self, id: Name, to: Recipient) -> Int {
  if @usage is some(usage) and any user: Recipient { usage.units_of(user) > 0 } {
    return usage.units_of(to)
  }

  if @owner is some(team) { return only(to, :payer(:team(team))) }
  if @parent is some(parent) { return only(to, :resource(parent)) }
  only(to, :payer(:nobody(:no_owner(id))))
}

spec fn Usage.units_of(self, user: Recipient) -> Int {
  match user {
    :payer(:team(team)) => @teams.get(team) else 0
    :resource(id) => @resources.get(id) else 0
    :payer(:nobody(_)) => 0
  }
}

spec fn only(to: Recipient, chosen: Recipient) -> Int {
  if to == chosen { 1 } else { 0 }
}

// Whether these are the recipients of a resource's costs at that moment, and their weights.
pub spec fn Inventory.lists(self, handoffs: [Handoff], id: Name, at: Moment) -> Bool {
  (every handoff in handoffs {
    handoff.weight > 0 and handoff.weight == @weight(id, handoff.to, at)
  })
    and every to: Recipient {
      if @weight(id, to, at) > 0 { handoffs.any(handoff => handoff.to == to) }
    }
}

// Returns whom a resource hands the costs of one moment to.
pub fn Inventory.handoffs(self, id: Name, at: Moment) -> List<Handoff> {
  claim @lists(result, id, at)
  claim result.all_distinct(handoff => handoff.to)

  history = @histories.get(id) else return stuck(:not_in_inventory(id))
  match history.count_at(at) {
    0 => stuck(:no_owner(id))
    1 => history.only_period_at(at).handoffs(id)
    else => stuck(:overlapping_records(id))
  }
}

// Returns those of a resource's handoffs that go to these resources, without visiting all its
// users. There has to be at least one, or it would seem to have no users.
pub fn Inventory.handoffs_among(self, id: Name, at: Moment, among: Set<Name>) -> List<Handoff> {
  history = @histories.get(id) else return []
  if history.count_at(at) != 1 { return [] }
  period = history.only_period_at(at)
  period.choose(id, if period.usage is some(usage) { usage.handoffs_among(among) } else { [] })
}

// Whether the same periods of a resource are in force from `start` up to `end`.
pub spec fn Inventory.is_steady(self, id: Name, start: Moment, end: Moment) -> Bool {
  if @histories.get(id) is some(history) {
    every period in history.periods {
      every at: Moment {
        if start <= at < end { period.covers(at) == period.covers(start) }
      }
    }
  } else {
    true
  }
}

pub proof fn Inventory.stays_listed(
  self,
  handoffs: [Handoff],
  id: Name,
  start: Moment,
  end: Moment,
  at: Moment,
) {
  require @lists(handoffs, id, start), @is_steady(id, start, end), at == start or start <= at < end
  claim @lists(handoffs, id, at)
}

// Returns when one of a resource's periods next starts or ends, or `limit` if that's sooner.
pub fn Inventory.next_change(self, id: Name, after: Moment, limit: Moment) -> Moment {
  claim result <= limit and (result > after or result == limit)
  claim @is_steady(id, after, result)

  history = @histories.get(id) else return limit
  history.next_change(after, limit)
}
