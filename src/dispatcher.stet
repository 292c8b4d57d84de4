// Decides when a crew is dispatched, and when it's given up.
import ./callout { Callout, Shortage }
import ./crewing { Crewing }
import ./lineup { Lineup }
import ./plan { Plan, Role }
import ./waiting

// A crew that's being held goes this long before it would lose a member to the clock.
pub const margin = 1m

// A complete crew goes at once, unless a crew that's still short might come to need one of its
// members. Then it's held, since it can't be reshuffled afterward, but only while that's safe.
// Without the latest replies every crew is held, since a withdrawal may yet be heard.
pub fn dispatch_ready_crews(edit state: Callout, now: Moment, has_latest_replies: Bool) {
  claim crewing.loses_no_crew(old state, state, now)
  claim every person, order in state.orders {
    order is some(:assignment(_, _)) or order == (old state).orders[person]
  }

  // In an outage, a crew only goes if one of its members couldn't go a minute later.
  claim has_latest_replies or crewing.hurries_no_crew(old state, state, now)

  // And that's so at any time of a crew whose members another might need.
  claim before Callout.dispatch(_, crew, members, _) {
    not crewing.can_go(old state.plan, crew, members, now + 1m)
      or (last Lineup.unsettled_crews returned needed and not needed.has(crew))
  }

  // It goes as the latest lineup seats it, which takes no named pilot needlessly.
  claim before Callout.dispatch(_, crew, members, _) {
    last lineup.of_volunteers(seen, _) returned seated
      and seated.complete.get(crew) == members
      and crewing.spares_named_pilots(seen, seated.complete, now)
  }

  proof crewing.owes_the_same_at_first(state, now)
  loop {
    invariant has_latest_replies or crewing.hurries_no_crew(old state, state, now)
    invariant crewing.owes_the_same(old state, state, now)
    invariant state.crews.size == old state.crews.size
    invariant every crew, status in old state.crews {
      status is :open or state.crews[crew] == status
    }

    current = lineup.of_volunteers(state, now)
    complete = state.open_crews().filter_map(crew => (crew, try current.members(crew)))
    prove crewing.is_remainder(old state, state, current.complete, now)
    prove every each in complete { current.complete.get(each.0) == each.1 }
    prove every crew in 0..state.crews.size {
      if crewing.completes(current.complete, crew) {
        any each in complete { each.0 == crew }
      }
    }

    prove if complete.is_empty() {
      crewing.is_possible(state, current.complete, now + 1m)
        and crewing.covers_the_rest(old state, state, current.complete, now)
    }

    if complete.is_empty() { return }

    // Those that have no reason to wait go first, so that nobody is kept back for them.
    needed = current.unsettled_crews()
    var ready = complete.filter(((crew, _)) => has_latest_replies and not needed.has(crew))
    if ready.is_empty() {
      later = current.carried_on(state, now + margin)
      if complete.all(((crew, _)) => later.members(crew) is not none) {
        prove crewing.covers_the_rest(old state, state, later.complete, now)
        return
      }

      ready = waiting.overdue(state, complete, now + margin)
      if ready.is_empty() { panic("if the crews can't all wait, one is overdue") }
    }

    // That may settle some of the rest, so they're looked at again.
    spec was = state
    for (crew, members) in ready {
      invariant crewing.dispatched_from(was, state, current.complete)

      state.dispatch(crew, members, now)
    }

    proof crewing.still_owes_the_same(old state, was, state, current.complete, now)
  }
}

// The last moment at which all the crews that are complete could still go as they're seated.
pub fn deadline(state: Callout, now: Moment) -> Moment? {
  current = lineup.of_volunteers(state, now)
  var moments = List<Moment>()
  for crew in state.open_crews() {
    members = current.members(crew) else continue
    for person in members {
      moments.push(state.plan.roster[person].set_off_by(state.plan.crews[crew]) - plan.notice)
    }
  }

  moments.min()
}

// Gives up each crew that couldn't be completed even if everyone who could serve said yes. Those
// who said no count too, since they may change their minds and this can't be undone.
pub fn give_up_hopeless_crews(edit state: Callout, now: Moment) {
  claim every hope: Crewing {
    if crewing.is_sound(state.plan, hope, now) and crewing.is_still_to_be_had(old state, hope) {
      every crew in 0..state.crews.size {
        if crewing.completes(hope, crew) { state.crews[crew] == (old state).crews[crew] }
      }
    }
  }

  claim state.contacts == old state.contacts
    and state.orders == old state.orders
    and identical(state.plan, old state.plan)
  claim every crew, status in state.crews {
    status is :given_up(_) or status == (old state).crews[crew]
  }

  free = state.people_where(person => state.could_serve(person))
  prove every person in 0..state.orders.size {
    if state.could_serve(person) { free.has(person) }
  }

  hopeless = state.open_crews().filter_map(crew => {
    out_of_reach = unfillable(state.plan, crew, free, now)
    if out_of_reach.is_empty() { none } else { (crew, out_of_reach) }
  })

  prove every hope: Crewing {
    if crewing.is_sound(state.plan, hope, now) and crewing.is_still_to_be_had(state, hope) {
      every lost in hopeless { not crewing.completes(hope, lost.0) }
    }
  } by {
    prove crewing.draws_on(hope, free)
  }

  if hopeless.is_empty() { return }

  // The clock may have only just ruled out people who were ready to go, and it would mislead the
  // coordinator to call their skills missing.
  willing = state.people_where(person => {
    state.contacts[person].answer is :accepted
      and state.contacts[person].standing is :listed
      and state.orders[person] is none | some(:stand_down)
  })

  recent = Lineup.new(state.plan, state.open_crews(), willing, now - margin)
  for (crew, out_of_reach) in hopeless {
    invariant every other in 0..state.crews.size {
      state.crews[other] == (old state).crews[other] or any lost in hopeless { lost.0 == other }
    }

    state.give_up(crew, Shortage { missing: recent.missing(crew), out_of_reach })
  }
}

// The seats that these people couldn't fill, even if no other crew needed them.
fn unfillable(wanted: Plan, crew: Size, people: [Size], now: Moment) -> List<Role> {
  claim every hope: Crewing {
    if crewing.is_sound(wanted, hope, now)
        and crewing.draws_on(hope, people)
        and crewing.completes(hope, crew) {
      result.is_empty()
    }
  }

  Lineup.new(wanted, [crew], people, now).missing(crew)
}
