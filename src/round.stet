// One round of decisions, made on the replies so far.
import ./callout { Callout, Shortage }
import ./crewing { Crewing }
import ./dispatcher
import ./lineup { Gap }
import ./search

// If the latest replies couldn't be read, nobody is called, since their answer wouldn't be heard.
// Otherwise it returns the gaps that it called for, which can take seconds to work out.
pub fn decide(edit state: Callout, now: Moment, has_latest_replies: Bool) -> List<Gap>? {
  // Once every crew is settled, nobody who ever accepted is left without an order.
  claim if not state.has_open_crew() {
    every person, contact in state.contacts {
      if contact.has_ever_accepted() { state.orders[person] is not none }
    }
  }

  // Nor is anyone whom a revision has left out, if they were called or accepted.
  claim every person, contact in state.contacts {
    if contact.standing is :left_out
        and (contact.last_call is not none or contact.has_ever_accepted()) {
      state.orders[person] is not none
    }
  }

  // With the latest replies or without, every crew that the volunteers can complete is dispatched,
  // or can safely wait for a minute.
  claim crewing.loses_no_crew(old state, state, now)

  // Without them, a crew doesn't go before its last chance, since a withdrawal may yet be heard.
  claim has_latest_replies or crewing.hurries_no_crew(old state, state, now)

  // Even without the replies, nobody is sent home whom an open crew could use.
  claim every person, order in state.orders {
    if order is some(:stand_down) and (old state).orders[person] is none {
      not state.could_use(person, now)
    }
  }

  dispatcher.dispatch_ready_crews(edit state, now, has_latest_replies)

  // Nothing from here on takes away a held crew's chance.
  spec dispatched = state
  prove every held: Crewing {
    if crewing.is_possible(state, held, now + 1m) {
      crewing.is_sound(state.plan, held, now) and crewing.has_no_orders(state, held)
    }
  }

  dispatcher.give_up_hopeless_crews(edit state, now)
  gaps = if has_latest_replies { search.call_for_gaps(edit state, now) } else { none }
  prove crewing.keeps_every_chance(dispatched, state, now)
  state.stand_down_extras(now)
  if state.is_over(now) { state.stand_down_the_rest() }
  gaps
}

// Gives up every crew that hasn't been dispatched, and stands down everyone who isn't in one.
pub fn call_off(edit state: Callout, now: Moment) {
  claim not state.has_open_crew()
  claim every person, contact in state.contacts {
    if contact.has_ever_accepted() { state.orders[person] is not none }
  }

  current = lineup.of_volunteers(state, now)
  for crew in state.open_crews() {
    state.give_up(crew, Shortage { missing: current.missing(crew), out_of_reach: [] })
  }

  state.stand_down_the_rest()
}
