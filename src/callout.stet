// The state of a callout, and the rules that no change to it can break. Other modules choose whom
// to call and seat, and can only act through the methods here.
import json { Json }
import ./contact { Contact, Reply }
import ./plan { Crew, Plan, Responder, Role }

part replanning

// People and crews are known by their positions in `plan`, which has all that were ever listed. Its
// crews are in the latest plan's order, and then come those that were left out. People never
// move, since their messages' keys have their positions. One who's left out can get to no jetty.
// So `plan` may be one that the coordinator never gave. `latest_plan` returns theirs.
pub type Callout {
  // The gateway keeps each callout's messages and replies apart by this.
  pub readonly id: Text,
  pub readonly plan: Plan,
  pub readonly crews: List<CrewState>,
  pub readonly contacts: List<Contact>,
  pub readonly orders: List<Order?>,
  // The number of the last reply that was read from the gateway.
  pub last_reply: Int = 0,
  pub readonly left_out_crews: Size = 0,
  // The latest plan's roster, in its order. It's none until there's a revision.
  pub readonly listed_people: List<Size>? = none,
}
  claim @crews.size == @plan.crews.size and @left_out_crews <= @crews.size
  claim @contacts.size == @plan.roster.size and @orders.size == @plan.roster.size
  claim if @listed_people is some(people) {
    every person in people { person < @plan.roster.size }
  }
  // Someone who's left out fits no seat.
  claim every person, contact in @contacts {
    if contact.standing is :left_out { @plan.roster[person].travel_minutes.is_empty() }
  }
  // A dispatched crew is complete. Each member had accepted, is qualified, could get there in time,
  // and has that very seat as their one order. If it names a pilot, that's who its pilot is.
  claim every crew, state in @crews {
    if state is :dispatched(list) {
      list.members.size == @plan.crews[crew].barrier_handlers + 2
        and every seat, person in list.members {
          person < @orders.size
            and @contacts[person].has_ever_accepted()
            and suits(@plan.roster[person], @plan.crews[crew], seat, list.at)
            and @orders[person] is some(:assignment(to_crew, to_seat))
            and to_crew == crew
            and to_seat == seat
        }
    }
  }
  // Nobody has an assignment that isn't on a crew list.
  claim every person, order in @orders {
    if order is some(:assignment(crew, seat)) {
      crew < @crews.size
        and @crews[crew] is :dispatched(list)
        and seat < list.members.size
        and list.members[seat] == person
    }
  }
  // A dispatched crew never changes, and nor does an order, except that a recall lifts a
  // stand-down. Then nothing that they said before it is counted on.
  claim every method {
    @crews.size == old @crews.size
      and @orders.size == old @orders.size
      and identical(@plan, old @plan)
      and (every crew, state in old @crews { state is :open or @crews[crew] == state })
      and every person, order in old @orders {
        order is none
          or @orders[person] == order
          or is_recall((old @contacts)[person], order, @contacts[person], @orders[person])
      }
  }
  // Only a revision changes which crews and people the latest plan has.
  claim every method {
    @left_out_crews == old @left_out_crews and @listed_people == old @listed_people
  }

pub Callout is Json { is_saved = true }

pub type CrewState = open | dispatched(CrewList) | given_up(Shortage)

// Each list has a role for each seat.
pub data Shortage {
  // The seats that those who had accepted couldn't fill.
  missing: List<Role>,
  // The seats that nobody at all could still get to in time. It's empty if the crew was called off.
  out_of_reach: List<Role>,
}

// `members` has the person in each seat.
pub data CrewList { at: Moment, members: List<Size> }

pub type Order = assignment(crew: Size, seat: Size) | stand_down

// This restates the spec for the claims, so it mustn't call the plan's own tests.
spec fn suits(responder: Responder, crew: Crew, seat: Int, at: Moment) -> Bool {
  (if seat == 0 { responder.skills.has(:pilot) })
    and (if seat == 0 and crew.pilot is some(phone) { responder.phone == phone })
    and (if 1 <= seat <= crew.barrier_handlers { responder.skills.has(:barrier) })
    and (if seat > crew.barrier_handlers { responder.languages.has(crew.language) })
    and responder.travel_minutes.get(crew.jetty) is some(minutes)
    and at + 1m + 1m * Int(minutes) <= crew.departs.at
}

// They're qualified for that seat, the crew names nobody else for it, and they can get there in
// time if they're dispatched at `at`.
pub spec fn fits(wanted: Plan, person: Int, crew: Int, seat: Int, at: Moment) -> Bool {
  0 <= person < wanted.roster.size
    and 0 <= crew < wanted.crews.size
    and suits(wanted.roster[person], wanted.crews[crew], seat, at)
}

// They were stood down before a revision, the gateway had taken that, and their latest answer
// wasn't no. Now they have a first call, under a new key, and no answer and no order.
pub spec fn is_recall(was: Contact, lifted: Order?, contact: Contact, order: Order?) -> Bool {
  lifted is some(:stand_down)
    and was.standing is :recallable
    and was.told_at is not none
    and was.answer is :silent | :accepted
    and order is none
    and contact.answer is :silent
    and contact.told_at is none
    and contact.last_call?.number == 1
    and contact.recalls == was.recalls + 1
}

pub proof fn nobody_fills_two_seats(callout: Callout) {
  claim every crew, state in callout.crews {
    every other_crew, other_state in callout.crews {
      if state is :dispatched(list) and other_state is :dispatched(other_list) {
        every seat, person in list.members {
          every other_seat, other in other_list.members {
            if person == other { crew == other_crew and seat == other_seat }
          }
        }
      }
    }
  }
}

pub proof fn only_its_named_pilot_takes_a_boat_out(callout: Callout) {
  claim every crew, state in callout.crews {
    if state is :dispatched(list) and callout.plan.crews[crew].pilot is some(phone) {
      callout.plan.roster[list.members[0]].phone == phone
    }
  }
}

pub fn Callout.new(id: Str, take wanted: Plan) -> Callout {
  claim result.latest_plan() == wanted

  Callout {
    id,
    crews: List.filled(wanted.crews.size, CrewState.open),
    contacts: List.filled(wanted.roster.size, Contact {}),
    orders: List<Order?>.filled(wanted.roster.size, none),
    plan: wanted,
  }
}

// The plan as the coordinator last gave it.
pub fn Callout.latest_plan(self) -> Plan {
  people = @listed_people else List<Size>.filled_by(@plan.roster.size, person => person)
  Plan {
    incident: @plan.incident,
    crews: @plan.crews[..@crews.size - @left_out_crews],
    roster: people.map(person => @plan.roster[person]),
  }
}

pub fn Callout.people_by_phone(self) -> Map<Text, Size> {
  claim every phone, person in result {
    person < @plan.roster.size and @plan.roster[person].phone == phone
  }

  Map.of(@people_where(_ => true), person => (Text(@plan.roster[person].phone), person))
}

pub fn Callout.is_open(self, crew: Size) -> Bool { @crews[crew] is :open }
pub fn Callout.has_open_crew(self) -> Bool { @crews.any(state => state is :open) }

// The crew that departs first, or on a tie the one that's listed first, gets someone whom both
// need.
pub spec fn comes_before(wanted: Plan, crew: Int, other: Int) -> Bool {
  wanted.crews.get(crew) is some(first)
    and wanted.crews.get(other) is some(second)
    and (first.departs.at < second.departs.at
      or (first.departs.at == second.departs.at and crew < other))
}

pub fn Callout.open_crews(self) -> List<Size> {
  claim every crew: Size { result.has(crew) == (@crews.get(crew) is some(:open)) }
  claim every at, crew in result {
    every earlier in 0..at { comes_before(@plan, result[earlier], crew) }
  }

  var open = List<Size>()
  for crew in 0..@crews.size {
    invariant every at, listed in open {
      listed < crew and every earlier in 0..at { open[earlier] < listed }
    }

    if @is_open(crew) { open.push(crew) }
  }

  open.sorted_by(crew => @plan.crews[crew].departs.at)
}

pub fn Callout.people_where(self, test: fn(Size) -> Bool) -> List<Size> {
  var people = List<Size>()
  for person in 0..@contacts.size {
    if test(person) { people.push(person) }
  }

  people
}

// Whether they've said yes, and are waiting to hear where to go.
pub fn Callout.is_standing_by(self, person: Size) -> Bool {
  @contacts[person].answer is :accepted and @orders[person] is none
}

// Whether they could still come to have a seat, whatever they've answered so far.
pub fn Callout.could_serve(self, person: Size) -> Bool {
  @orders[person] is none
    or (@orders[person] is some(:stand_down) and @contacts[person].standing is :recallable)
}

// A recall waits for the gateway to take the stand-down, so that it can't arrive first.
pub fn Callout.can_recall(self, person: Size) -> Bool {
  contact = @contacts[person]
  @orders[person] is some(:stand_down)
    and contact.standing is :recallable
    and contact.told_at is not none
    and contact.answer is not :declined | :withdrew
}

pub spec fn Callout.could_use(self, person: Int, now: Moment) -> Bool {
  any crew, wanted in @plan.crews {
    @crews[crew] is :open
      and any seat in 0..wanted.barrier_handlers + 2 { fits(@plan, person, crew, seat, now) }
  }
}

// Whether some open crew has a seat that they could still take.
pub fn Callout.has_use_for(self, person: Size, now: Moment) -> Bool {
  claim if result { @has_open_crew() } else { not @could_use(person, now) }

  responder = @plan.roster[person]
  for crew, wanted in @plan.crews {
    if @is_open(crew) and Role.all.any(role => responder.can_fill(wanted, role, now)) {
      return true
    }
  }

  false
}

pub fn Callout.hear(edit self, person: Size, reply: Reply, now: Moment) {
  @contacts[person].hear(reply, now)
}

pub fn Callout.start_call(edit self, person: Size, now: Moment) {
  claim every other, contact in @contacts {
    other == person
      or (contact == (old @contacts)[other] and @orders[other] == (old @orders)[other])
  }

  if @can_recall(person) {
    @contacts[person] = Contact { recalls: @contacts[person].recalls + 1 }
    @orders[person] = none
  }

  @contacts[person].start_call(now)
}

// For a recall whose call never went out. The stand-down that they had `before` it stands again.
pub fn Callout.take_back_recall(edit self, person: Size, before: Contact) {
  require @orders[person] is none | some(:stand_down)

  contact = @contacts[person]
  @contacts[person] = Contact {
    ..before,
    answer: contact.answer,
    standing: if contact.standing is :left_out { :left_out } else { :recallable },
  }

  @orders[person] = :stand_down
}

pub fn Callout.note_call(
  edit self,
  person: Size,
  number: Int,
  progress: contact.Progress,
  at: Moment,
) {
  @contacts[person].note_call(number, progress, at)
}

pub fn Callout.note_told(edit self, person: Size, at: Moment) { @contacts[person].told_at = at }

// The seating that proposes a crew isn't proved, so its proposal is checked here.
pub fn Callout.dispatch(edit self, crew: Size, members: [Size], now: Moment) {
  require @is_open(crew) and members.size == @plan.crews[crew].seat_count()
  require every seat, person in members {
    @is_standing_by(person)
      and @plan.roster[person].can_fill(@plan.crews[crew], @plan.crews[crew].role_of(seat), now)
      and every earlier in 0..seat { members[earlier] != person }
  }

  claim @crews[crew] is :dispatched(list) and list.at == now and list.members == members
  claim every other, state in @crews { other == crew or state == (old @crews)[other] }
  claim every person, order in @orders { members.has(person) or order == (old @orders)[person] }

  for seat, person in members { @orders[person] = :assignment(crew, seat) }
  @crews[crew] = :dispatched(CrewList { at: now, members })
}

pub fn Callout.give_up(edit self, crew: Size, take shortage: Shortage) {
  require @is_open(crew)

  @crews[crew] = :given_up(shortage)
}

// Those who accepted are kept in reserve for as long as an open crew could use them. Someone who
// was called, and has since been left out, goes home without waiting for their answer.
pub fn Callout.stand_down_extras(edit self, now: Moment) {
  // Once every crew is settled, nobody who ever accepted is left without an order.
  claim if not @has_open_crew() {
    every person, contact in @contacts {
      if contact.has_ever_accepted() { @orders[person] is not none }
    }
  }

  // Nor is anyone who's left out, if they were called or accepted.
  claim every person, contact in @contacts {
    if contact.standing is :left_out
        and (contact.last_call is not none or contact.has_ever_accepted()) {
      @orders[person] is not none
    }
  }

  // Nobody is sent home who could still fill a seat in an open crew.
  claim every person, order in @orders {
    order == (old @orders)[person] or not @could_use(person, now)
  }

  for person in 0..@orders.size {
    contact = @contacts[person]
    was_dropped = contact.standing is :left_out and contact.last_call is not none
    if @orders[person] is none
        and (contact.has_ever_accepted() or was_dropped)
        and not @has_use_for(person, now) {
      @orders[person] = :stand_down
    }
  }
}

// Whether every crew is settled, and every boat that has a crew has left.
pub fn Callout.is_over(self, now: Moment) -> Bool {
  claim if result { not @has_open_crew() }

  every crew, state in @crews {
    state is :given_up(_) or (state is :dispatched(_) and @plan.crews[crew].departs.at <= now)
  }
}

// Someone who was called might yet say yes, when nobody is listening any more.
pub fn Callout.stand_down_the_rest(edit self) {
  require not @has_open_crew()
  claim every person, contact in @contacts {
    if contact.last_call is not none or contact.has_ever_accepted() { @orders[person] is not none }
  }

  for person, contact in @contacts {
    if @orders[person] is none and (contact.last_call is not none or contact.has_ever_accepted()) {
      @orders[person] = :stand_down
    }
  }
}
