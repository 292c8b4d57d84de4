// The terms in which the claims state NOTES.md's rules about crews. Nothing here is built, and it
// mustn't call the code that it judges.
import ./callout { Callout }
import ./plan { Plan }

part proofs/crewing

// One way to crew the boats: for each crew in the plan, the person in each seat, or else nobody.
pub type Crewing = List<List<Size>>

pub spec fn completes(crewing: Crewing, crew: Int) -> Bool {
  0 <= crew < crewing.size and crewing[crew].size > 0
}

// Dispatching all its crews at `at` would keep rules 1 to 3.
pub spec fn is_sound(wanted: Plan, crewing: Crewing, at: Moment) -> Bool {
  crewing.size == wanted.crews.size
    and has_nobody_twice(crewing)
    and every crew, members in crewing {
      (members.size == 0 or members.size == wanted.crews[crew].barrier_handlers + 2)
        and every seat, person in members { callout.fits(wanted, person, crew, seat, at) }
    }
}

spec fn has_nobody_twice(crewing: Crewing) -> Bool {
  every crew, members in crewing {
    every other_crew, others in crewing {
      every seat, person in members {
        every other_seat, other in others {
          if person == other { crew == other_crew and seat == other_seat }
        }
      }
    }
  }
}

pub spec fn draws_on(crewing: Crewing, people: [Size]) -> Bool {
  every members in crewing {
    every person in members { people.has(person) }
  }
}

pub spec fn has_no_orders(state: Callout, crewing: Crewing) -> Bool {
  every members in crewing {
    every person in members { person < state.orders.size and state.orders[person] is none }
  }
}

// Each of its members has no order, or was stood down before the latest revision and is on its
// roster.
pub spec fn is_still_to_be_had(state: Callout, crewing: Crewing) -> Bool {
  every members in crewing {
    every person in members {
      person < state.orders.size
        and (state.orders[person] is none
          or (state.orders[person] is some(:stand_down)
            and state.contacts[person].standing is :recallable))
    }
  }
}

// Its crews are open, and its members' latest answer is yes, and they have no order yet.
pub spec fn is_available(state: Callout, crewing: Crewing) -> Bool {
  every crew, members in crewing {
    (members.size == 0 or state.crews.get(crew) is some(:open)) and every person in members {
      person < state.orders.size
        and state.orders[person] is none
        and state.contacts[person].answer is :accepted
    }
  }
}

pub spec fn is_possible(state: Callout, crewing: Crewing, at: Moment) -> Bool {
  is_sound(state.plan, crewing, at) and is_available(state, crewing)
}

// Any way to complete a crew that it leaves short would break up a crew that comes before that one.
pub spec fn is_best(state: Callout, crewing: Crewing, at: Moment) -> Bool {
  is_possible(state, crewing, at) and every rival: Crewing {
    if is_possible(state, rival, at) { is_no_worse(state.plan, crewing, rival) }
  }
}

pub spec fn is_no_worse(wanted: Plan, crewing: Crewing, rival: Crewing) -> Bool {
  every crew in 0..wanted.crews.size {
    if completes(rival, crew) and not completes(crewing, crew) {
      any other in 0..wanted.crews.size {
        callout.comes_before(wanted, other, crew)
          and completes(crewing, other)
          and not completes(rival, other)
      }
    }
  }
}

pub spec fn seats(crewing: Crewing, person: Int) -> Bool {
  any members in crewing {
    any member in members { member == person }
  }
}

// The crew names them, and they could still pilot it.
pub spec fn is_named(wanted: Plan, person: Int, crew: Int, at: Moment) -> Bool {
  callout.fits(wanted, person, crew, 0, at) and wanted.crews[crew].pilot is not none
}

// The first seats that crew's named pilot, and the second doesn't.
pub spec fn takes_pilot_of(
  wanted: Plan,
  crew: Int,
  one: Crewing,
  other: Crewing,
  at: Moment,
) -> Bool {
  any person in 0..wanted.roster.size {
    is_named(wanted, person, crew, at) and seats(one, person) and not seats(other, person)
  }
}

pub spec fn completes_as_many(rival: Crewing, crewing: Crewing) -> Bool {
  every crew in 0..crewing.size { completes(rival, crew) or not completes(crewing, crew) }
}

// Rule 14. If it seats an open crew's named pilot, then any way to complete the same crews without
// them takes one whom it spares, from an open crew that comes before. A number has to mean one
// person, which `plan.parse` sees to.
pub spec fn spares_named_pilots(state: Callout, crewing: Crewing, at: Moment) -> Bool {
  every rival: Crewing {
    if is_possible(state, rival, at)
        and completes_as_many(rival, crewing)
        and state.plan.roster.all_distinct(responder => responder.phone) {
      every crew, status in state.crews {
        if status is :open and takes_pilot_of(state.plan, crew, crewing, rival, at) {
          any other in 0..state.crews.size {
            state.crews[other] is :open
              and callout.comes_before(state.plan, other, crew)
              and takes_pilot_of(state.plan, other, rival, crewing, at)
          }
        }
      }
    }
  }
}

// Rule 6, for the decisions that were made at `now`. Each crew that a best crewing completes has
// been dispatched, or else those that are held could all still go in a minute. No other crew has
// been dispatched in their place.
pub spec fn loses_no_crew(was: Callout, state: Callout, now: Moment) -> Bool {
  any held: Crewing {
    is_possible(state, held, now + 1m) and covers_the_rest(was, state, held, now)
  }
}

pub spec fn covers_the_rest(was: Callout, state: Callout, held: Crewing, now: Moment) -> Bool {
  every best: Crewing {
    if is_best(was, best, now) {
      every crew in 0..was.crews.size {
        if has_gone(was, state, crew) {
          completes(best, crew)
        } else {
          completes(held, crew) or not completes(best, crew)
        }
      }
    }
  }
}

pub spec fn has_gone(was: Callout, state: Callout, crew: Int) -> Bool {
  was.crews.get(crew) is some(:open) and state.crews.get(crew) is some(:dispatched(_))
}

// Each crew that has gone has a member who couldn't have gone a minute later.
pub spec fn hurries_no_crew(was: Callout, state: Callout, now: Moment) -> Bool {
  every crew, status in state.crews {
    if was.crews.get(crew) is some(:open) and status is :dispatched(list) {
      not can_go(state.plan, crew, list.members, now + 1m)
    }
  }
}

pub spec fn can_go(wanted: Plan, crew: Int, members: [Size], at: Moment) -> Bool {
  every seat, person in members { callout.fits(wanted, person, crew, seat, at) }
}

// No crew has been dispatched, and any that could go in a minute still can.
pub spec fn keeps_every_chance(was: Callout, state: Callout, now: Moment) -> Bool {
  (every crew: Int {
    (state.crews.get(crew) is some(:dispatched(_))) == (was.crews.get(crew) is some(:dispatched(_)))
  })
    and every held: Crewing {
      if is_possible(was, held, now + 1m) { is_possible(state, held, now + 1m) }
    }
}
