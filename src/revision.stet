// Works out what a new plan does to a callout, or why it's refused.
import unicode
import ./callout { Callout, Shortage }
import ./contact { Contact }
import ./lineup
import ./plan { Crew, Plan, Responder }

// `lines` tell the coordinator what changed.
pub data Revised { state: Callout, lines: List<Text> }

pub data Refusal { reason: Text }

// Each crew that's dispatched in one is in the other, with the same details and the same members.
spec fn has_every_dispatch_of(state: Callout, other: Callout) -> Bool {
  every crew, status in other.crews {
    if status is :dispatched(_) {
      any place, same in state.crews {
        same == status and state.plan.crews[place] == other.plan.crews[crew]
      }
    }
  }
}

// They have the same order or none, and an assignment has all that goes into its words.
spec fn has_same_order(was: Callout, state: Callout, person: Int) -> Bool {
  require 0 <= person < was.orders.size <= state.orders.size

  if was.orders[person] is some(:assignment(crew, seat)) {
    boat = was.plan.crews[crew]
    state.orders[person] is some(:assignment(place, same_seat))
      and same_seat == seat
      and state.plan.crews[place] == boat
      and state.plan.roster[person].phone == was.plan.roster[person].phone
      and state.plan.roster[person].travel_minutes.get(boat.jetty)
        == was.plan.roster[person].travel_minutes.get(boat.jetty)
  } else {
    state.orders[person] == was.orders[person]
  }
}

// Everyone keeps their order, their answer and their calls, and a newcomer has none.
spec fn carries_people_over(was: Callout, state: Callout) -> Bool {
  was.orders.size <= state.orders.size and every person, contact in state.contacts {
    if person < was.orders.size {
      Contact { ..was.contacts[person], standing: contact.standing } == contact
        and has_same_order(was, state, person)
    } else {
      contact.answer is :silent and contact.last_call is none and state.orders[person] is none
    }
  }
}

spec fn is_same_callout(was: Callout, state: Callout) -> Bool {
  state.id == was.id
    and state.last_reply == was.last_reply
    and state.plan.incident == was.plan.incident
}

// Of those who aren't left out, just the ones who have been stood down may be called again.
spec fn recalls_the_stood_down(state: Callout) -> Bool {
  every person, contact in state.contacts {
    contact.standing is :left_out
      or (contact.standing is :recallable) == (state.orders[person] is some(:stand_down))
  }
}

pub fn apply(was: Callout, wanted: Plan, now: Moment) -> Revised {
  claim if succeeds {
    has_every_dispatch_of(result.state, was) and has_every_dispatch_of(was, result.state)
  }

  claim if succeeds { carries_people_over(was, result.state) }
  claim if succeeds {
    is_same_callout(was, result.state) and recalls_the_stood_down(result.state)
  }

  // The new plan can be read back exactly. `plan.parse` refuses one that repeats a phone number.
  claim if succeeds and wanted.roster.all_distinct(responder => responder.phone) {
    result.state.latest_plan() == wanted
  }

  if wanted.incident != was.plan.incident {
    fail Refusal { reason: "the incident is {was.plan.incident}, and not {wanted.incident}" }
  }

  crews = revise_crews(was, wanted.crews, now)
  roster = revise_roster(crews.state, wanted.roster)
  Revised { state: roster.state, lines: crews.lines + roster.lines }
}

fn refusal_for(dispatched: Crew, rule: Str) -> Refusal {
  Refusal { reason: "crew {dispatched.name} has been dispatched, so {rule}" }
}

fn revise_crews(take state: Callout, listed: [Crew], now: Moment) -> Revised {
  claim if succeeds {
    has_every_dispatch_of(result.state, old state)
      and has_every_dispatch_of(old state, result.state)
  }

  claim if succeeds {
    carries_people_over(old state, result.state) and is_same_callout(old state, result.state)
  }

  claim if succeeds { result.state.latest_plan().crews == listed }

  names = listed.map(crew => unicode.name_key(crew.name))
  var crews = copy listed, places = List<Size>()
  for index, crew in state.plan.crews {
    place = names.find(unicode.name_key(crew.name))
    if state.crews[index] is :dispatched(_) {
      at = place else fail refusal_for(crew, "it can't be left out")
      if listed[at] != crew { fail refusal_for(crew, "it can't be changed") }
    }

    places.push(place else crews.size)
    if place is none { crews.push(crew) }
  }

  dropped = state.open_crews().filter(index => places[index] >= listed.size).sorted()
  call_off(edit state, dropped, now)

  revised = callout.with_crews(state, crews, crews.size - listed.size, places, now)
  prove every index, status in (old state).crews {
    if status is :dispatched(_) {
      revised.crews[places[index]] == status
        and revised.plan.crews[places[index]] == (old state).plan.crews[index]
    }
  }

  var lines = List<Text>()
  for place, crew in listed {
    match places.find(place) {
      none => lines.push("Added crew {crew.name}.")
      some(index) => if revised.is_open(place) and not state.is_open(index) {
        lines.push("Reopened crew {crew.name}.")
      } else if crew != state.plan.crews[index] {
        lines.push("Changed crew {crew.name}.")
      }
    }
  }

  for index in dropped {
    lines.push("Called off crew {state.plan.crews[index].name}.")
  }

  Revised { state: revised, lines }
}

fn call_off(edit state: Callout, crews: [Size], now: Moment) {
  claim identical(state.plan, old state.plan) and is_same_callout(old state, state)
  claim state.contacts == old state.contacts and state.orders == old state.orders
  claim every crew, status in state.crews {
    status == (old state).crews[crew]
      or (crews.has(crew) and (old state).crews[crew] is :open and status is :given_up(_))
  }

  // A lineup can take seconds, and a run has crews waiting.
  if crews.is_empty() { return }

  current = lineup.of_volunteers(state, now)
  for crew in crews {
    state.give_up(crew, Shortage { missing: current.missing(crew), out_of_reach: [] })
  }
}

fn revise_roster(was: Callout, listed: [Responder]) -> Revised {
  claim if succeeds {
    result.state.crews == was.crews
      and result.state.plan.crews == was.plan.crews
      and result.state.left_out_crews == was.left_out_crews
  }

  claim if succeeds { carries_people_over(was, result.state) }
  claim if succeeds {
    is_same_callout(was, result.state) and recalls_the_stood_down(result.state)
  }

  claim if succeeds and listed.all_distinct(responder => responder.phone) {
    result.state.latest_plan().roster == listed
  }

  by_phone = was.people_by_phone()
  var details = List<Responder?>.filled(was.orders.size, none), people = List<Size>()
  for at, responder in listed {
    invariant people.size == at and details.size >= was.orders.size
    invariant every earlier, person in people {
      person < details.size
        and (person >= was.orders.size or was.plan.roster[person].phone == listed[earlier].phone)
        and (details[person] == listed[earlier] or not listed.all_distinct(each => each.phone))
    }

    person = by_phone.get(responder.phone) else details.size
    if person == details.size { details.push(responder) } else { details[person] = responder }
    people.push(person)
  }

  for person, order in was.orders {
    some(:assignment(index, seat)) = order else continue
    (member, crew) = (was.plan.roster[person], was.plan.crews[index])
    entry = details[person] else fail refusal_for(crew, "{member.name} can't be left out")
    if not callout.keeps_seat(member, entry, crew, seat) {
      fail refusal_for(
        crew,
        "{member.name} has to stay a {crew.title_of(crew.role_of(seat))}, with the same travel "
          + "time to {crew.jetty}",
      )
    }
  }

  Revised {
    state: callout.with_roster(was, details, people),
    lines: [roster_line(was.latest_plan().roster, listed)],
  }
}

fn roster_line(last: [Responder], listed: [Responder]) -> Text {
  by_phone = Map.of(last, responder => (Text(responder.phone), responder))
  kept = listed.count(responder => by_phone.has(responder.phone))
  changed =
    listed.count(responder => by_phone.get(responder.phone) is some(was) and was != responder)
  "Roster: {listed.size - kept} added, {changed} changed, {last.size - kept} removed."
}
