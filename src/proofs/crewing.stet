// Dispatching some of a best crewing's crews doesn't change which of the others can be completed.
part of crewing

// If two best crewings differed, the first crew that they differed on would show that one is worse.
pub proof fn best_crewings_agree(state: Callout, one: Crewing, other: Crewing, now: Moment) {
  require is_best(state, one, now) and is_best(state, other, now)
  claim every crew in 0..state.crews.size { completes(one, crew) == completes(other, crew) }

  prove is_no_worse(state.plan, one, other) and is_no_worse(state.plan, other, one)

  differing =
    range_list(0, state.crews.size).filter(crew => completes(one, crew) != completes(other, crew))
  if differing.size > 0 {
    first = foremost(state.plan, differing)
    prove every crew in 0..state.crews.size {
      if callout.comes_before(state.plan, crew, first) {
        completes(one, crew) == completes(other, crew)
      }
    }

    prove completes(one, first) == completes(other, first)
  }
}

spec fn foremost(wanted: Plan, crews: [Int]) -> Int {
  require crews.size > 0
  claim crews.has(result) and every crew in crews { not callout.comes_before(wanted, crew, result) }

  if crews.size == 1 { return crews[0] }
  rest = foremost(wanted, crews[1..])
  if callout.comes_before(wanted, crews[0], rest) { crews[0] } else { rest }
}

// All that has changed is that some crews were dispatched, with their members in this crewing.
pub spec fn dispatched_from(was: Callout, state: Callout, crewing: Crewing) -> Bool {
  identical(state.plan, was.plan)
    and state.contacts == was.contacts
    and (every crew, status in state.crews {
      status == was.crews[crew]
        or (was.crews[crew] is :open
          and status is :dispatched(list)
          and crewing.get(crew) == list.members)
    })
    and every person, order in state.orders {
      order == was.orders[person]
        or (was.orders[person] is none
          and order is some(:assignment(crew, _))
          and has_gone(was, state, crew))
    }
}

pub spec fn left_of(was: Callout, state: Callout, crewing: Crewing) -> Crewing {
  claim result.size == crewing.size
  claim every crew, members in result {
    if has_gone(was, state, crew) { members.size == 0 } else { members == crewing[crew] }
  }

  range_list(0, crewing.size)
    .map(crew => if has_gone(was, state, crew) { [] } else { crewing.get(crew) else [] })
}

spec fn joined(was: Callout, state: Callout, gone: Crewing, rest: Crewing) -> Crewing {
  require gone.size == rest.size
  claim result.size == gone.size
  claim every crew, members in result {
    members == if has_gone(was, state, crew) { gone[crew] } else { rest[crew] }
  }

  range_list(0, gone.size).map(crew => if has_gone(was, state, crew) {
    gone.get(crew) else []
  } else {
    rest.get(crew) else []
  })
}

pub proof fn rest_is_best(was: Callout, state: Callout, best: Crewing, now: Moment) {
  require is_best(was, best, now) and dispatched_from(was, state, best)
  claim is_best(state, left_of(was, state, best), now)

  rest = left_of(was, state, best)
  prove is_sound(state.plan, rest, now)
  prove every rival: Crewing {
    if is_possible(state, rival, now) { is_no_worse(state.plan, rest, rival) }
  } by {
    joined_is_possible(was, state, best, rival, now)
    prove is_no_worse(was.plan, best, joined(was, state, best, rival))
  }
}

// A rival for the crews that are left, along with those that have gone, was a rival for them all.
proof fn joined_is_possible(
  was: Callout,
  state: Callout,
  gone: Crewing,
  rival: Crewing,
  now: Moment,
) {
  require is_possible(was, gone, now) and dispatched_from(was, state, gone)
  require is_possible(state, rival, now)
  claim is_possible(was, joined(was, state, gone, rival), now)

  prove has_nobody_twice(joined(was, state, gone, rival))
}

// The best crewing that's left completes just the crews that were owed and haven't gone.
pub spec fn is_remainder(was: Callout, state: Callout, rest: Crewing, now: Moment) -> Bool {
  every best: Crewing {
    if is_best(was, best, now) {
      every crew in 0..was.crews.size {
        completes(best, crew) == (has_gone(was, state, crew) or completes(rest, crew))
      }
    }
  }
}

pub spec fn owes_the_same(was: Callout, state: Callout, now: Moment) -> Bool {
  every rest: Crewing {
    if is_best(state, rest, now) { is_remainder(was, state, rest, now) }
  }
}

pub proof fn owes_the_same_at_first(state: Callout, now: Moment) {
  claim owes_the_same(state, state, now)

  prove every one: Crewing {
    every other: Crewing {
      if is_best(state, one, now) and is_best(state, other, now) {
        every crew in 0..state.crews.size { completes(one, crew) == completes(other, crew) }
      }
    }
  } by {
    best_crewings_agree(state, one, other, now)
  }
}

pub proof fn still_owes_the_same(
  first: Callout,
  was: Callout,
  state: Callout,
  best: Crewing,
  now: Moment,
) {
  require owes_the_same(first, was, now) and first.crews.size == was.crews.size
  require every crew, status in first.crews { status is :open or was.crews[crew] == status }
  require is_best(was, best, now) and dispatched_from(was, state, best)
  claim owes_the_same(first, state, now)

  rest_is_best(was, state, best, now)
  prove is_remainder(first, was, best, now)
  prove every crew in 0..was.crews.size {
    (has_gone(first, was, crew) or completes(best, crew))
      == (has_gone(first, state, crew) or completes(left_of(was, state, best), crew))
  }

  prove every rest: Crewing {
    if is_best(state, rest, now) { is_remainder(first, state, rest, now) }
  } by {
    best_crewings_agree(state, rest, left_of(was, state, best), now)
  }
}
