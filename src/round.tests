// Plays whole callouts on generated rosters and replies, and checks NOTES.md's rules in the test's
// own terms.
import json
import random
import ./contact { Reply }
import ./examples { start }
import ./messages
import ./plan { Crew, Departure, Plan, Responder }
import ./report
import ./revision

type Minutes = near | middling | far | unreachable

table minutes_of(minutes: Minutes) -> Int? {
  :near        => 2
  :middling    => 9
  :far         => 17
  :unreachable => none
}

data Person { number: Int, pilots: Bool, handles: Bool, speaks: [Bool; 2], to_jetty: [Minutes; 2] }
type Choice = Int where 0 <= it <= 1
type Named = Int where 0 <= it <= 3  // Every roster has at least four people.
data Boat { jetty: Choice, language: Choice, extra_handlers: Choice, is_late: Bool, pilot: Named? }
type Boats = List<Boat> where 1 <= it.size <= 3

// Generated lists are too short and too unskilled to fill several boats, so a seed makes these.
fn people_from(edit rng: random.Rng) -> List<Person> {
  List.filled_by(4 + rng.below(9), number => Person {
    number,
    pilots: rng.below(2) == 0,
    handles: rng.below(3) > 0,
    speaks: [rng.below(2) == 0, rng.below(2) == 0],
    to_jetty: [Minutes.all[rng.below(4)], Minutes.all[rng.below(3)]],
  })
}

fn Boat.departs(self) -> Moment {
  start + if @is_late { 30m } else { 20m }
}

fn Boat.size(self) -> Int { 3 + @extra_handlers }

// The boats as they are, or else with no pilot named.
fn named_or_not(boats: [Boat]) -> [List<Boat>; 2] {
  [copy boats, boats.map(boat => Boat { ..boat, pilot: none })]
}

fn plan_from(boats: [Boat], people: [Person]) -> Plan {
  crews = List.filled_by(boats.size, i => Crew {
    name: "crew {i}",
    jetty: "jetty {boats[i].jetty}",
    departs: Departure { at: boats[i].departs() },
    barrier_handlers: u8(boats[i].size() - 2),
    language: "language {boats[i].language}",
    pilot: boats[i].pilot.map(number => "+{number}"),
  })

  var roster = List<Responder>()
  for i, person in people {
    var responder = Responder { name: "person {i}", phone: "+{i}", travel_minutes: Map() }
    if person.pilots { responder.skills.push(:pilot) }
    if person.handles { responder.skills.push(:barrier) }
    for n in 0..2 {
      if person.speaks[n] { responder.languages.push("language {n}") }
      if minutes_of(person.to_jetty[n]) is some(m) {
        responder.travel_minutes["jetty {n}"] = u16(m)
      }
    }

    roster.push(responder)
  }

  Plan { incident: "spill", crews, roster }
}

fn fits(person: Person, boat: Boat, seat: Int, now: Moment) -> Bool {
  minutes = minutes_of(person.to_jetty[boat.jetty]) else return false
  if boat.departs() - now < 1m * (minutes + 1) { return false }
  if seat == 0 {
    return person.pilots and (boat.pilot else person.number) == person.number
  }

  if seat == boat.size() - 1 { person.speaks[boat.language] } else { person.handles }
}

// Tries every way to fill all these boats at once. A way has a bit for each person that it has
// used.
fn can_crew(boats: [Boat], people: [Person], now: Moment) -> Bool {
  var ways = Set.of([0])
  for boat in boats {
    for seat in 0..boat.size() {
      var longer = Set<Int>()
      for i, person in people {
        if not fits(person, boat, seat, now) { continue }
        for used in ways {
          if (used & (1 << i)) == 0 { longer.add(used | (1 << i)) }
        }
      }

      ways = longer
    }
  }

  not ways.is_empty()
}

// The open crews that rule 6 says these people have to complete.
fn entitled(boats: [Boat], state: Callout, people: [Person], now: Moment) -> List<Size> {
  var crews = List<Size>()
  for is_late in [false, true] {
    for crew, boat in boats {
      if boat.is_late == is_late
          and state.crews[crew] is :open
          and can_crew(crews.map(earlier => boats[earlier]) + [boat], people, now) {
        crews.push(crew)
      }
    }
  }

  crews
}

test "the rules hold, whoever answers what and when" (boats: Boats, seed: u32) {
  for fleet in named_or_not(boats) { play(fleet, seed, has_outages: false) }
}

test "they hold too if the replies come and go" (boats: Boats, seed: u32) {
  for fleet in named_or_not(boats) { play(fleet, seed, has_outages: true) }
}

fn play(boats: [Boat], seed: u32, has_outages: Bool) {
  var rng = random.new(Int(seed))
  people = people_from(edit rng)
  var state = Callout.new("test", plan_from(boats, people))
  var willing = Set<Size>(), ever_willing = Set<Size>(), seated = Set<Size>()
  var has_replies = true
  for minute in 0..=30 {
    now = start + 1m * minute
    if has_outages and rng.below(4) == 0 { has_replies = not has_replies }
    called = state.people_where(person => state.contacts[person].last_call is not none)
    for person in called {
      if not has_replies { break }
      reply: Reply = match rng.below(if willing.has(person) { 30 } else { 8 }) {
        0 => :no
        1 => :unanswered
        2..=5 => :yes
        else => continue
      }

      state.hear(person, reply, now)
      if reply is :no { willing.swap_remove(person) }
      if reply is :yes {
        willing.add(person)
        ever_willing.add(person)
      }
    }

    before = copy state
    free = willing.difference(seated).map(person => people[person])
    owed = entitled(boats, state, free, now)
    could_all_wait = can_crew(owed.map(crew => boats[crew]), free, now + 1m)
    _ = decide(edit state, now, has_replies)
    if not has_replies { expect state.contacts == before.contacts }

    // Nobody is called unless an open crew has a seat that they could take.
    for person in state.people_where(each => state.contacts[each] != before.contacts[each]) {
      expect any crew, boat in boats {
        state.is_open(crew) and any seat in 0..boat.size() { fits(people[person], boat, seat, now) }
      }
    }

    for crew, was in before.crews {
      if was is not :open { expect state.crews[crew] == was }
      if was is :open and state.crews[crew] is :dispatched(list) {
        expect owed.has(crew) and list.members.size == boats[crew].size()
        for seat, member in list.members {
          expect willing.has(member) and fits(people[member], boats[crew], seat, now)
          expect seated.add(member) and before.orders[member] is none
        }

        // Without the replies, a crew only goes if waiting would lose one, and its own time is up.
        if not has_replies {
          expect not could_all_wait
          expect not can_crew([boats[crew]], list.members.map(member => people[member]), now + 1m)
        }
      }
    }

    // No crew is lost that the willing could have crewed, even if they've since been stood down.
    spare = willing.keys().filter(person => not seated.has(person)).map(person => people[person])
    for crew, boat in boats {
      if state.crews[crew] is :given_up(_) { expect not can_crew([boat], spare, now) }
    }

    // Nor does any crew let its last chance go by: all that were owed and didn't go still can.
    held = owed.filter(crew => state.crews[crew] is not :dispatched(_))
    expect entitled(boats, state, spare, now + 1m) == held

    // The coordinator is told that skills are missing from just the other open crews.
    for crew, text in report.crews(state, now) {
      expect text.contains("is complete") == held.has(crew)
      expect text.contains("is missing") == (state.crews[crew] is :open and not held.has(crew))
    }
  }

  expect state.is_over(start + 30m)
  for person in ever_willing {
    expect state.orders[person] is some(order) and (order is :stand_down) != seated.has(person)
  }
}

test "if everyone says yes, a crew that the roster can supply sails" (boat: Boat, seed: u32) {
  for fleet in named_or_not([boat]) { play_with_all_willing(fleet[0], seed) }
}

fn play_with_all_willing(boat: Boat, seed: u32) {
  var rng = random.new(Int(seed))
  people = people_from(edit rng)
  var state = Callout.new("test", plan_from([boat], people))
  for step in 0..20 {
    _ = decide(edit state, start + 10s * step, true)
    for person in state.people_where(person => state.contacts[person].last_call is not none) {
      state.hear(person, :yes, start)
    }
  }

  expect (state.crews[0] is :dispatched(_)) == can_crew([boat], people, start)
}

test "without the latest replies, nobody is called, and a crew waits for its last chance" {
  var state = Callout.new(
    "test",
    examples.plan_of(
      [examples.crew("Alpha", 1h)],
      ["Ann pilot 10", "Bo barrier 10", "Cy Gaelic 10"],
    ),
  )
  _ = decide(edit state, start, false)
  expect state.contacts.all(contact => contact.last_call is none)

  for person in 0..3 { state.hear(person, :yes, start) }
  _ = decide(edit state, start + 48m, false)
  expect state.is_open(0)

  var in_time = copy state
  _ = decide(edit in_time, start + 48m + 1s, false)
  expect in_time.crews[0] is :dispatched(_)

  _ = decide(edit state, start + 50m, false)
  expect state.orders.all(order => order == :stand_down)
}

// ## With revisions

// What one phone has been sent and has said, as the gateway would see it.
data Handset {
  is_called: Bool = false,
  is_stood_down: Bool = false,
  // Whether a revision has listed them since that stand-down.
  is_wanted_back: Bool = false,
  last_said: Reply? = none,
  has_counting_yes: Bool = false,
  assignment: Text? = none,
}

// Drops, changes and shuffles the crews and people of `all`.
fn variation_of(all: Plan, edit rng: random.Rng) -> Plan {
  var varied = Plan { ..all, crews: [], roster: [] }
  for crew in all.crews {
    delay = if rng.below(8) == 0 { 5m } else { 0s }
    if varied.crews.is_empty() or rng.below(3) > 0 {
      varied.crews.push(Crew { ..crew, departs: Departure { at: crew.departs.at + delay } })
    }
  }

  for responder in all.roster {
    match rng.below(16) {
      0 | 1 => {}
      2 => varied.roster.push(Responder { ..responder, skills: [:pilot] })
      3 => varied.roster.push(Responder {
        ..responder,
        travel_minutes: Map.of_pairs([("jetty 1", u16(2))]),
      })
      else => varied.roster.push(responder)
    }
  }

  // A crew sometimes names another pilot or nobody, and has to if its own is left out.
  for edit crew in varied.crews {
    phone = crew.pilot else continue
    if rng.below(4) == 0 or not varied.roster.any(entry => entry.phone == phone) {
      crew.pilot = varied.roster.get(rng.below(12)).map(entry => Text(entry.phone))
    }
  }

  rng.shuffle(edit varied.crews)
  rng.shuffle(edit varied.roster)
  varied
}

// Whether the plan has the crew and the member that this assignment was made for.
fn bears_out(wanted: Plan, boat: Crew, member: Responder, text: Str) -> Bool {
  wanted.crews.has(boat) and wanted.roster.any(entry => {
    entry.phone == member.phone
      and entry.travel_minutes.get(boat.jetty) == member.travel_minutes.get(boat.jetty)
      and (entry.skills.any(skill => text.contains("as {skill}"))
        or entry.languages.any(language => text.contains("as {language}")))
  })
}

test "the rules hold of the latest plan, however it's revised" (boats: Boats, seed: u32) {
  for fleet in named_or_not(boats) { play_with_revisions(fleet, seed) }
}

fn play_with_revisions(boats: [Boat], seed: u32) {
  var rng = random.new(Int(seed))
  all = plan_from(boats, people_from(edit rng))
  var latest = variation_of(all, edit rng), state = Callout.new("test", latest)
  var handsets = Map.of(all.roster, responder => (Text(responder.phone), Handset {}))
  var keys = Set<Text>(), seats = List<(Crew, Responder, Text)>()
  for minute in 0..=36 {
    now = start + 1m * minute
    for phone, person in state.people_by_phone() {
      edit handset = handsets.get(phone) else panic("everyone has one")
      if rng.below(if handset.is_called { 2 } else { 12 }) > 0 { continue }
      reply: Reply = if rng.below(6) == 0 { :no } else { :yes }
      state.hear(person, reply, now)
      handset.last_said = reply
      if reply is :yes and not handset.is_stood_down { handset.has_counting_yes = true }
    }

    if minute < 25 and rng.below(3) == 0 {
      wanted = variation_of(all, edit rng)
      is_allowed = seats.all(((boat, member, text)) => bears_out(wanted, boat, member, text))
      if is_allowed {
        state = json.decode_saved<Callout>(json.encode(revision.apply(state, wanted, now).state))
        latest = wanted
        for phone, edit handset in handsets {
          is_listed = wanted.roster.any(entry => entry.phone == phone)
          handset.is_wanted_back = is_listed and handset.is_stood_down
        }
      } else {
        expect revision.apply(state, wanted, now) fails revision.Refusal { .. }
      }
    }

    expect state.latest_plan() == latest
    if rng.below(20) == 0 { call_off(edit state, now) } else { _ = decide(edit state, now, true) }

    for message in messages.unsent(state, now) {
      edit handset = handsets.get(message.to) else panic("everyone has one")
      entry = latest.roster.first_where(each => each.phone == message.to)
      expect keys.add(message.key()) and handset.assignment is none
      match message.kind {
        :call => {
          expect entry is not none and handset.last_said != :no
          expect handset.is_wanted_back or not handset.is_stood_down
          if handset.is_stood_down { handset = Handset {} }
          handset.is_called = true
          state.note_call(message.person, message.number, :ringing, now)
        }
        :stand_down => {
          expect not handset.is_stood_down
          handset = Handset { is_stood_down: true, last_said: handset.last_said }
          state.note_told(message.person, now)
        }
        :assignment => {
          boat = latest.crews.first_where(crew => message.text.contains("in crew {crew.name},"))
            else panic("it's a crew of the latest plan")
          member = entry else panic("they're on the latest roster")
          expect handset.has_counting_yes and handset.last_said == :yes
          expect bears_out(latest, boat, member, message.text)
          if message.text.contains("as pilot") and boat.pilot is some(phone) {
            expect message.to == phone
          }

          seats.push((boat, member, message.text))
          handset.assignment = message.text
          state.note_told(message.person, now)
        }
      }
    }

    // Whoever is left out, or is there at the end, isn't kept waiting.
    for phone, handset in handsets {
      if minute == 36 or not latest.roster.any(entry => entry.phone == phone) {
        expect handset.assignment is not none or not (handset.is_called or handset.has_counting_yes)
      }
    }
  }
}
