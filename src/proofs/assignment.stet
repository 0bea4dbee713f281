part of assignment

spec fn are_for_resource_rules(rulings: [Rulings], policy: Policy) -> Bool {
  rulings.size == policy.resources.size and every at, rule in policy.resources {
    every it in rulings[at] {
      it.rule is :resource(position) and position == at and is_among(it, rule.teams)
    }
  }
}

spec fn are_for_line_rules(rulings: [Rulings], policy: Policy) -> Bool {
  rulings.size == policy.lines.size and every at, rule in policy.lines {
    (rule.split is :by_cost or not rulings[at].is_empty()) and every it in rulings[at] {
      it.rule is :line(position) and position == at and is_allowed_by(it, rule.split)
    }
  }
}

// Whether the same rule of a resource, or none, is in force from `start` up to `end`.
spec fn is_steady(policy: Policy, id: Name, start: Moment, end: Moment) -> Bool {
  every rule in policy.resources {
    every at: Moment {
      if rule.id == id and start <= at < end { rule.covers(at) == rule.covers(start) }
    }
  }
}

// Whether the parts add up to the share, and have its line, route and time.
spec fn are_parts_of(parts: [Share], share: Share) -> Bool {
  units_in(parts) == share.amount and every it in parts {
    it.line == share.line
      and it.route == share.route
      and it.start == share.start
      and it.end == share.end
  }
}

// Whether the policy makes these pieces of one plain share.
spec fn replace_one(pieces: [Share], whole: Share, policy: Policy) -> Bool {
  units_in(pieces) == whole.amount
    and every piece in pieces { is_piece_of(piece, whole, policy, units_like(pieces, piece)) }
}

// The pieces of one share don't disturb the sums of another.
proof fn joined(pieces: [List<Share>], plain: [Share], policy: Policy) {
  require are_plain(plain), pieces.size == plain.size
  require every at, whole in plain { replace_one(pieces[at], whole, policy) }
  claim replace_all(pieces.flat_map(its => its), plain, policy)

  spec shares = pieces.flat_map(its => its)
  prove every at, whole in plain {
    every piece in pieces[at] { is_within(piece, whole) }
  }

  prove units_in(shares) == units_in(plain) by { sums_alike(pieces, plain, _ => true) }

  prove every whole in plain {
    units_during(shares, whole.line, whole.start, whole.end)
      == units_during(plain, whole.line, whole.start, whole.end)
  } by {
    sums_alike(
      pieces,
      plain,
      it => it.line == whole.line and it.start < whole.end and whole.start < it.end,
    )
  }

  prove every at, whole in plain { units_like(shares, whole) == whole.amount } by {
    only_its_own(pieces, plain, at, whole)
  }

  prove every at in 0..plain.size {
    every piece in pieces[at] { units_like(shares, piece) == units_like(pieces[at], piece) }
  } by {
    only_its_own(pieces, plain, at, piece)
  }
}

spec fn is_within(piece: Share, whole: Share) -> Bool {
  piece.line == whole.line
    and piece.route.payer == whole.route.payer
    and ((piece.start == whole.start and piece.end == whole.end)
      or whole.start <= piece.start < piece.end <= whole.end)
}

proof fn sums_alike(pieces: [List<Share>], plain: [Share], counts: fn(Share) -> Bool) {
  require pieces.size == plain.size
  require every at, whole in plain {
    units_in(pieces[at]) == whole.amount
      and every piece in pieces[at] { counts(piece) == counts(whole) }
  }

  claim pieces.flat_map(its => its).sum(it => if counts(it) { it.amount } else { 0 })
    == plain.sum(it => if counts(it) { it.amount } else { 0 })

  sum_by_pieces(pieces.flat_map(its => its), pieces, it => if counts(it) { it.amount } else { 0 })
}

proof fn only_its_own(pieces: [List<Share>], plain: [Share], at: Int, like: Share) {
  require are_plain(plain), pieces.size == plain.size, 0 <= at < plain.size
  require every k, whole in plain {
    every piece in pieces[k] { is_within(piece, whole) }
  }

  require is_within(like, plain[at])
  claim units_like(pieces.flat_map(its => its), like) == units_like(pieces[at], like)

  sum_by_pieces(pieces.flat_map(its => its), pieces, it => if is_like(it, like) {
    it.amount
  } else {
    0
  })

  prove every k in 0..pieces.size {
    if k != at { units_like(pieces[k], like) == 0 }
  }
}
