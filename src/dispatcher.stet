// Decides when a crew is dispatched, and when it's given up.
import ./callout { Callout, Shortage }
import ./crewing { Crewing }
import ./lineup { Lineup }
import ./plan { Plan, Role }

// A crew that's being held goes this long before it would lose a member to the clock.
pub const margin = 1m

// A complete crew goes at once, unless a crew that's still short might come to need one of its
// members. Then it's held, since it can't be reshuffled afterward, but only while that's safe.
pub fn dispatch_ready_crews(edit state: Callout, now: Moment) {
  loop {
    current = lineup.of_volunteers(state, now)
    complete = state.open_crews().filter_map(crew => (crew, try current.members(crew)))
    if complete.is_empty() { return }

    later = lineup.of_volunteers(state, now + margin)
    needed = current.unsettled_crews()
    ready = complete.filter(((crew, _)) => not needed.has(crew) or later.members(crew) is none)
    if ready.is_empty() { return }

    // These may take someone whom a held crew was counting on, so the rest are looked at again.
    for (crew, members) in ready { state.dispatch(crew, members, now) }
  }
}

// Gives up each crew that couldn't be completed even if everyone without an order said yes. Those
// who said no count too, since they may change their minds and this can't be undone.
pub fn give_up_hopeless_crews(edit state: Callout, now: Moment) {
  claim every hope: Crewing {
    if crewing.is_sound(state.plan, hope, now) and crewing.has_no_orders(old state, hope) {
      every crew in 0..state.crews.size {
        if crewing.completes(hope, crew) { state.crews[crew] == (old state).crews[crew] }
      }
    }
  }

  free = state.people_where(person => state.orders[person] is none)
  prove every person in 0..state.orders.size {
    if state.orders[person] is none { free.has(person) }
  }

  hopeless = state.open_crews().filter_map(crew => {
    out_of_reach = unfillable(state.plan, crew, free, now)
    if out_of_reach.is_empty() { none } else { (crew, out_of_reach) }
  })

  prove every hope: Crewing {
    if crewing.is_sound(state.plan, hope, now) and crewing.has_no_orders(state, hope) {
      every lost in hopeless { not crewing.completes(hope, lost.0) }
    }
  } by {
    prove crewing.draws_on(hope, free)
  }

  if hopeless.is_empty() { return }

  // The clock may have only just ruled out people who were ready to go, and it would mislead the
  // coordinator to call their skills missing.
  willing = state.people_where(person => {
    state.contacts[person].answer is :accepted and state.orders[person] is none | some(:stand_down)
  })

  recent = Lineup.new(state.plan, state.open_crews(), willing, now - margin)
  for (crew, out_of_reach) in hopeless {
    invariant every other in 0..state.crews.size {
      state.crews[other] == (old state).crews[other] or any lost in hopeless { lost.0 == other }
    }

    state.give_up(crew, Shortage { missing: recent.missing(crew), out_of_reach })
  }
}

// The seats that these people couldn't fill, even if no other crew needed them.
fn unfillable(wanted: Plan, crew: Size, people: [Size], now: Moment) -> List<Role> {
  claim every hope: Crewing {
    if crewing.is_sound(wanted, hope, now)
        and crewing.draws_on(hope, people)
        and crewing.completes(hope, crew) {
      result.is_empty()
    }
  }

  Lineup.new(wanted, [crew], people, now).missing(crew)
}
