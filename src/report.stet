// What the coordinator reads.
import zone
import ./callout { Callout, CrewList, Shortage }
import ./lineup
import ./messages
import ./plan { Crew, Plan, Role }

// Describes each crew, in the plan's order.
pub fn crews(state: Callout, now: Moment) -> List<Text> {
  current = lineup.of_volunteers(state, now)
  List.filled_by(state.crews.size, index => {
    crew = state.plan.crews[index]
    match state.crews[index] {
      :open => open_crew(state.plan, crew, current.missing(index))
      :dispatched(list) => crew_list(state, crew, list, now)
      :given_up(shortage) => lost_crew(state.plan, crew, shortage)
    }
  })
}

fn lost_crew(wanted: Plan, crew: Crew, shortage: Shortage) -> Text {
  was_called_off = shortage.out_of_reach.is_empty()
  var text = if was_called_off { "{crew.name} was CALLED OFF." } else { "{crew.name} CAN'T SAIL." }
  if not shortage.missing.is_empty() {
    text += "\n  Missing: {skills(wanted, crew, shortage.missing)}"
  }

  if not was_called_off {
    text += "\n  Nobody left could get there in time as: {skills(wanted, crew, shortage.out_of_reach)}"
  }

  text
}

fn open_crew(wanted: Plan, crew: Crew, missing: [Role]) -> Text {
  if missing.is_empty() { return "{crew.name} is complete, but is being held." }
  "{crew.name} is missing: {skills(wanted, crew, missing)}"
}

fn crew_list(state: Callout, crew: Crew, list: CrewList, now: Moment) -> Text {
  var text = "{crew.name} is DISPATCHED, to leave {crew.jetty} at {crew.departs.local_time()}."
  var lost = List<Role>()
  for seat, member in list.members {
    text += "\n  {crew.title_of(crew.role_of(seat))}: {person(state, member)}"
    if trouble_with(state, crew, member, now) is some(trouble) {
      text += " {trouble}"
      lost.push(crew.role_of(seat))
    }
  }

  if lost.is_empty() { text } else { "{text}\n  Now missing: {skills(state.plan, crew, lost)}" }
}

// The gateway confirmed their assignment by the time that they had to set off, or still could.
spec fn is_told_in_time(state: Callout, crew: Crew, member: Int, now: Moment) -> Bool {
  state.contacts.get(member) is some(contact)
    and state.plan.roster.get(member) is some(responder)
    and responder.travel_minutes.get(crew.jetty) is some(minutes)
    and (contact.told_at else now) + 1m * Int(minutes) <= crew.departs.at
}

// The crew was dispatched, and no member has withdrawn or may be late.
pub spec fn is_ready(state: Callout, index: Int, now: Moment) -> Bool {
  state.crews.get(index) is some(:dispatched(list))
    and state.plan.crews.get(index) is some(crew)
    and every member in list.members {
      state.contacts.get(member)?.answer is some(:accepted)
        and is_told_in_time(state, crew, member, now)
    }
}

// Why a dispatched member can no longer be counted on.
fn trouble_with(state: Callout, crew: Crew, member: Size, now: Moment) -> Str? {
  claim if state.contacts[member].answer is :withdrew {
    result == "WITHDREW"
  } else if is_told_in_time(state, crew, member, now) {
    result is none
  } else {
    result == "MAY BE LATE"
  }

  contact = state.contacts[member]
  if contact.answer is :withdrew { return "WITHDREW" }
  travel = state.plan.roster[member].travel_time(crew) else panic("a member can reach the jetty")
  if (contact.told_at else now) + travel > crew.departs.at { "MAY BE LATE" } else { none }
}

// How many crews were dispatched and can still count on all their members.
pub fn sound_crews(state: Callout, now: Moment) -> Int {
  claim result == range_list(0, state.crews.size).count(index => is_ready(state, index, now))

  var count = 0
  for index, crew in state.plan.crews {
    if state.crews[index] is :dispatched(list)
        and list.members.all(member => trouble_with(state, crew, member, now) is none) {
      count += 1
    }
  }

  count
}

// As in "pilot (Di), 2 barrier handlers".
fn skills(wanted: Plan, crew: Crew, roles: [Role]) -> Text {
  var parts = List<Text>()
  for role in Role.all {
    count = roles.count(each => each == role)
    if count == 1 { parts.push(one_seat(wanted, crew, role)) }
    if count > 1 { parts.push("{count} {crew.title_of(role)}s") }
  }

  parts.join(", ")
}

fn one_seat(wanted: Plan, crew: Crew, role: Role) -> Text {
  (:pilot, some(phone)) = (role, crew.pilot) else return crew.title_of(role)
  named = wanted.responder_with(phone) else panic("a callout keeps everyone who was ever listed")
  "{crew.title_of(role)} ({named.name})"
}

pub fn person(state: Callout, index: Size) -> Text {
  responder = state.plan.roster[index]
  "{responder.name} ({responder.phone})"
}

pub table message_name(kind: messages.Kind) -> Str {
  :call       => "a call"
  :assignment => "an assignment"
  :stand_down => "a stand-down"
}

// The time of day, with the same offset from UTC as the first crew's departure.
pub fn clock(state: Callout, now: Moment) -> Text {
  zone.format("%T", now + 1m * (state.plan.crews.first()?.departs.offset else 0))
}
