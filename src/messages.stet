// What responders are sent. Messages are worked out from the state, so one that's lost on the way
// comes up again until the gateway confirms it.
import ./callout { Callout, Order }
import ./plan { Departure }

pub type Kind = call | assignment | stand_down

pub data Message {
  person: Size,
  kind: Kind,
  // Which of their calls this is, since any recall. They get one order for those, whose number
  // is 1.
  number: Int = 1,
  recalls: Size = 0,
  to: Text,
  text: Text,
}

// A message has the same key each time that it's sent, and no other in the callout has that key.
pub fn Message.key(self) -> Text {
  if @recalls == 0 {
    "{@person}-{@kind.name}-{@number}"
  } else {
    "{@person}-{@kind.name}-{@number}-{@recalls}"
  }
}

pub spec fn is_same(one: Message, other: Message) -> Bool {
  one.person == other.person
    and one.kind == other.kind
    and one.number == other.number
    and one.recalls == other.recalls
}

pub proof fn keys_differ(one: Message, other: Message) {
  claim (one.key() == other.key()) == is_same(one, other) by { cases one.recalls == 0 }
}

// Both have assignments, and the first has to set off sooner.
pub spec fn is_more_urgent(state: Callout, person: Int, other: Int) -> Bool {
  state.orders.get(person) is some(some(:assignment(crew, _)))
    and state.orders.get(other) is some(some(:assignment(other_crew, _)))
    and state.plan.crews.get(crew) is some(first)
    and state.plan.crews.get(other_crew) is some(second)
    and state.plan.roster[person].travel_minutes.get(first.jetty) is some(minutes)
    and state.plan.roster[other].travel_minutes.get(second.jetty) is some(other_minutes)
    and first.departs.at - 1m * Int(minutes) < second.departs.at - 1m * Int(other_minutes)
}

spec fn minutes_before(departs: Departure, minutes: u16) -> Text {
  Departure { at: departs.at - 1m * Int(minutes), offset: departs.offset }.local_time()
}

pub fn unsent(state: Callout, now: Moment) -> List<Message> {
  // These are all the messages that are due, and no others.
  claim every person in 0..state.orders.size {
    if unsent_to(state, person, now) is some(message) { result.has(message) }
  }

  claim every message in result {
    message.person < state.orders.size and unsent_to(state, message.person, now) == message
  }

  claim result.all_distinct(message => message.person)

  // Nobody who's waiting to hear their order is left out.
  claim every person, order in state.orders {
    if order is not none and state.contacts[person].told_at is none {
      any message in result { message.person == person and message.kind is not :call }
    }
  }

  state.people_where(_ => true).filter_map(person => unsent_to(state, person, now))
}

pub fn unsent_to(state: Callout, person: Size, now: Moment) -> Message? {
  // An order is due until it's confirmed, and then nothing more is. Nobody is sent an assignment or
  // a stand-down that isn't their order.
  claim if state.orders[person] is not none {
    (result is none) == (state.contacts[person].told_at is not none)
  }

  claim if result is some(message) {
    message.person == person
      and message.recalls == state.contacts[person].recalls
      and message.to == state.plan.roster[person].phone
      and (message.kind is :assignment) == (state.orders[person] is some(:assignment(_, _)))
      and (message.kind is :stand_down) == (state.orders[person] is some(:stand_down))
  }

  // An assignment gives the jetty and the time of their own crew, the role of their own seat, and
  // the time to set off that gets them there as the boat leaves. None of that depends on `now`.
  claim if result is some(message) and state.orders[person] is some(:assignment(crew, seat)) {
    own = state.plan.crews[crew]
    state.plan.roster[person].travel_minutes.get(own.jetty) is some(minutes)
      and message.text
        == "{state.plan.incident}: you're in crew {own.name}, as "
          + "{own.title_of(own.role_of(seat))}. The boat leaves {own.jetty} at "
          + "{own.departs.local_time()}. Set off by {minutes_before(own.departs, minutes)}. "
          + "If you can't get there in time, don't set off, and answer no."
  }

  // Nobody else is told to pilot a boat that names its own.
  claim if result is some(message) and state.orders[person] is some(:assignment(crew, seat)) {
    own = state.plan.crews[crew]
    if own.role_of(seat) is :pilot and own.pilot is some(phone) { message.to == phone }
  }

  contact = state.contacts[person]
  (to, recalls) = (state.plan.roster[person].phone, contact.recalls)
  if state.orders[person] is some(order) {
    if contact.told_at is not none { return none }
    kind: Kind = if order is :stand_down { :stand_down } else { :assignment }
    return Message { person, kind, recalls, to, text: order_text(state, person, order) }
  }

  call = try contact.last_call
  if call.progress is :placing
      and contact.is_expected_to_answer(now)
      and state.has_use_for(person, now) {
    return Message { person, kind: :call, number: call.number, recalls, to, text: call_text(state) }
  }

  none
}

// When their message should have gone out. An assignment is wanted by the time that they have to
// set off, and a call as soon as it's queued.
pub fn wanted_by(state: Callout, person: Size, now: Moment) -> Moment {
  match state.orders[person] {
    some(:assignment(crew, _)) => state.plan.roster[person].set_off_by(state.plan.crews[crew])
    some(:stand_down) => now
    none => state.contacts[person].last_call?.at else now
  }
}

fn call_text(state: Callout) -> Text {
  "{state.plan.incident}: can you join a boat crew? Answer yes or no. If yes, be ready to leave, "
    + "but wait for an assignment or a stand-down."
}

// A message can be delayed anywhere on its way, so these words have to be true at any time.
fn order_text(state: Callout, person: Size, order: Order) -> Text {
  :assignment(index, seat) =
    order else return "{state.plan.incident}: stand down. You aren't needed. Thank you."

  crew = state.plan.crews[index]
  set_off = Departure { ..crew.departs, at: state.plan.roster[person].set_off_by(crew) }
  "{state.plan.incident}: you're in crew {crew.name}, as {crew.title_of(crew.role_of(seat))}. "
    + "The boat leaves {crew.jetty} at {crew.departs.local_time()}. "
    + "Set off by {set_off.local_time()}. "
    + "If you can't get there in time, don't set off, and answer no."
}
