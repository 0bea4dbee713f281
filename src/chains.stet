// Chains of steps from one resource to another. This is all for claims and their proofs.
import ./bill { Name }

spec data Chain { ids: List<Name> }

// Whether some number of steps, which may be none, lead from one resource to the other.
pub spec fn connects(from: Name, to: Name, is_step: fn(Name, Name) -> Bool) -> Bool {
  opaque

  any chain: Chain { is_chain(chain.ids, from, to, is_step) }
}

spec fn is_chain(ids: [Name], from: Name, to: Name, is_step: fn(Name, Name) -> Bool) -> Bool {
  ids.size > 0
    and ids[0] == from
    and ids[ids.size - 1] == to
    and every at in 1..ids.size { is_step(ids[at - 1], ids[at]) }
}

pub proof fn no_steps(id: Name, is_step: fn(Name, Name) -> Bool) {
  claim connects(id, id, is_step)

  witness(Chain { ids: [id] }, id, id, is_step)
}

pub proof fn step_after(from: Name, via: Name, to: Name, is_step: fn(Name, Name) -> Bool) {
  claim if connects(from, via, is_step) and is_step(via, to) { connects(from, to, is_step) }

  prove every chain: Chain {
    if is_chain(chain.ids, from, via, is_step) and is_step(via, to) { connects(from, to, is_step) }
  } by {
    witness(Chain { ids: chain.ids + [to] }, from, to, is_step)
  }
}

pub proof fn step_before(from: Name, via: Name, to: Name, is_step: fn(Name, Name) -> Bool) {
  claim if is_step(from, via) and connects(via, to, is_step) { connects(from, to, is_step) }

  prove every chain: Chain {
    if is_step(from, via) and is_chain(chain.ids, via, to, is_step) { connects(from, to, is_step) }
  } by {
    witness(Chain { ids: [from] + chain.ids }, from, to, is_step)
  }
}

// What holds at a chain's start, and is kept by each step, holds at its end.
pub proof fn induction(
  from: Name,
  to: Name,
  is_step: fn(Name, Name) -> Bool,
  holds: fn(Name) -> Bool,
) {
  require holds(from)
  require every a: Name, b: Name {
    if holds(a) and is_step(a, b) { holds(b) }
  }

  claim if connects(from, to, is_step) { holds(to) }

  prove every chain: Chain {
    if is_chain(chain.ids, from, to, is_step) { holds(to) }
  } by {
    prove every at in 0..chain.ids.size { holds(chain.ids[at]) }
  }
}

// A chain is one of other steps too, if each step is.
pub proof fn carry_over(
  from: Name,
  to: Name,
  is_step: fn(Name, Name) -> Bool,
  is_other_step: fn(Name, Name) -> Bool,
) {
  require every a: Name, b: Name {
    if is_step(a, b) { is_other_step(a, b) }
  }

  claim if connects(from, to, is_step) { connects(from, to, is_other_step) }
}

// A way from one resource to another and back is one of other steps too, if each step is that's on
// such a way.
pub proof fn round_trip(
  home: Name,
  other: Name,
  is_step: fn(Name, Name) -> Bool,
  is_other_step: fn(Name, Name) -> Bool,
) {
  require every a: Name, b: Name {
    if connects(home, a, is_step) and is_step(a, b) and connects(b, home, is_step) {
      is_other_step(a, b)
    }
  }

  claim if connects(home, other, is_step) and connects(other, home, is_step) {
    connects(home, other, is_other_step) and connects(other, home, is_other_step)
  }

  prove every from: Name, to: Name {
    if connects(home, from, is_step)
        and connects(from, to, is_step)
        and connects(to, home, is_step) {
      connects(from, to, is_other_step)
    }
  } by {
    no_steps(from, is_other_step)
    prove every a: Name, b: Name {
      if is_step(a, b) and connects(home, a, is_step) {
        connects(home, b, is_step)
          and (if connects(b, home, is_step) { connects(a, home, is_step) })
          and if connects(from, a, is_other_step) and is_other_step(a, b) {
            connects(from, b, is_other_step)
          }
      }
    } by {
      step_after(home, a, b, is_step)
      step_before(a, b, home, is_step)
      step_after(from, a, b, is_other_step)
    }

    induction(
      from,
      to,
      is_step,
      id => connects(home, id, is_step)
        and (not connects(id, home, is_step) or connects(from, id, is_other_step)),
    )
  }

  no_steps(home, is_step)
}

proof fn witness(chain: Chain, from: Name, to: Name, is_step: fn(Name, Name) -> Bool) {
  require is_chain(chain.ids, from, to, is_step)
  claim connects(from, to, is_step)
}
