// Works out what a new plan does to a callout, or why it's refused.
import unicode
import ./callout { Callout, Shortage }
import ./lineup
import ./plan { Crew, Plan, Responder }

// `lines` tell the coordinator what changed.
pub data Revised { state: Callout, lines: List<Text> }

pub data Refusal { reason: Text }

pub fn apply(was: Callout, wanted: Plan, now: Moment) -> Revised {
  if wanted.incident != was.plan.incident {
    fail Refusal { reason: "the incident is {was.plan.incident}, and not {wanted.incident}" }
  }

  crews = revise_crews(was, wanted.crews, now)
  roster = revise_roster(crews.state, wanted.roster)
  Revised { state: roster.state, lines: crews.lines + roster.lines }
}

fn refusal_for(dispatched: Crew, rule: Str) -> Refusal {
  Refusal { reason: "crew {dispatched.name} has been dispatched, so {rule}" }
}

fn revise_crews(take state: Callout, listed: [Crew], now: Moment) -> Revised {
  names = listed.map(crew => unicode.name_key(crew.name))
  var crews = copy listed, places = List<Size>()
  for index, crew in state.plan.crews {
    place = names.find(unicode.name_key(crew.name))
    if state.crews[index] is :dispatched(_) {
      at = place else fail refusal_for(crew, "it can't be left out")
      if listed[at] != crew { fail refusal_for(crew, "it can't be changed") }
    }

    places.push(place else crews.size)
    if place is none { crews.push(crew) }
  }

  dropped = state.open_crews().filter(index => places[index] >= listed.size).sorted()
  call_off(edit state, dropped, now)

  revised = callout.with_crews(state, crews, crews.size - listed.size, places, now)
  var lines = List<Text>()
  for place, crew in listed {
    match places.find(place) {
      none => lines.push("Added crew {crew.name}.")
      some(index) => if revised.is_open(place) and not state.is_open(index) {
        lines.push("Reopened crew {crew.name}.")
      } else if crew != state.plan.crews[index] {
        lines.push("Changed crew {crew.name}.")
      }
    }
  }

  for index in dropped {
    lines.push("Called off crew {state.plan.crews[index].name}.")
  }

  Revised { state: revised, lines }
}

fn call_off(edit state: Callout, crews: [Size], now: Moment) {
  // A lineup can take seconds, and a run has crews waiting.
  if crews.is_empty() { return }

  current = lineup.of_volunteers(state, now)
  for crew in crews {
    state.give_up(crew, Shortage { missing: current.missing(crew), out_of_reach: [] })
  }
}

fn revise_roster(was: Callout, listed: [Responder]) -> Revised {
  by_phone = was.people_by_phone()
  var details = List<Responder?>.filled(was.orders.size, none), people = List<Size>()
  for responder in listed {
    person = by_phone.get(responder.phone) else details.size
    if person == details.size { details.push(responder) } else { details[person] = responder }
    people.push(person)
  }

  for person, order in was.orders {
    some(:assignment(index, seat)) = order else continue
    (member, crew) = (was.plan.roster[person], was.plan.crews[index])
    entry = details[person] else fail refusal_for(crew, "{member.name} can't be left out")
    if not callout.keeps_seat(member, entry, crew, seat) {
      fail refusal_for(
        crew,
        "{member.name} has to stay a {crew.title_of(crew.role_of(seat))}, with the same travel "
          + "time to {crew.jetty}",
      )
    }
  }

  Revised {
    state: callout.with_roster(was, details, people),
    lines: [roster_line(was.latest_plan().roster, listed)],
  }
}

fn roster_line(last: [Responder], listed: [Responder]) -> Text {
  by_phone = Map.of(last, responder => (Text(responder.phone), responder))
  kept = listed.count(responder => by_phone.has(responder.phone))
  changed =
    listed.count(responder => by_phone.get(responder.phone) is some(was) and was != responder)
  "Roster: {listed.size - kept} added, {changed} changed, {last.size - kept} removed."
}
