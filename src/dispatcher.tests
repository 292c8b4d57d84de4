import random
import ./examples { crew, crew_at, plan_of, start }
import ./lineup { Post }
import ./plan { Crew, Departure, Responder }

// Only Ann could be Bravo's speaker, and she's also a pilot.
fn contested(accepted: [Size]) -> Callout {
  var state = Callout.new(
    "test",
    plan_of(
      [crew("Alpha", 1h), crew("Bravo", 2h, "Polish")],
      [
        "Ann pilot Polish 10",
        "Bo barrier 20",
        "Cy Gaelic 10",
        "Di pilot 15",
        "Eve pilot 15",
        "Fay barrier 25",
      ],
    ),
  )
  for person in accepted { state.hear(person, :yes, start) }
  state
}

fn settle(edit state: Callout, after: Duration, has_replies: Bool = true) {
  dispatch_ready_crews(edit state, start + after, has_replies)
  give_up_hopeless_crews(edit state, start + after)
  state.stand_down_extras(start + after)
}

fn names(state: Callout, of_crew: Size) -> Text {
  :dispatched(list) = state.crews[of_crew] else return "not dispatched"
  list.members.map(person => state.plan.roster[person].name).join(" ")
}

test "a complete crew is held while another may need its members, and is then reshuffled" {
  var state = contested([0, 1, 2])
  settle(edit state, 1m)
  expect state.open_crews() == [0, 1]

  for person in [Size(3), 4, 5] { state.hear(person, :yes, start) }
  settle(edit state, 2m)
  expect names(state, 0) == "Eve Bo Cy" and names(state, 1) == "Di Fay Ann"
}

test "a held crew goes before it would lose a member to the clock" {
  has_replies = each(true, false)
  var state = contested([0, 1, 2])
  settle(edit state, 38m, has_replies)
  expect state.is_open(0)

  settle(edit state, 38m + 1s, has_replies)
  expect names(state, 0) == "Ann Bo Cy"
  expect state.crews[1] is :given_up(shortage) and shortage.out_of_reach == [:speaker]
}

test "a held crew's last chance may come before that of a crew that departs earlier" {
  var state = Callout.new(
    "test",
    plan_of(
      [crew("Alpha", 1h), crew("Bravo", 2h, "Polish")],
      ["Ann pilot 10", "Bo barrier 10", "Cy Polish 100", "Di Gaelic 10"],
    ),
  )
  for person in 0..3 { state.hear(person, :yes, start) }
  settle(edit state, 18m)
  expect state.open_crews() == [0, 1]

  settle(edit state, 18m + 1s)
  expect names(state, 1) == "Ann Bo Cy"
}

test "in an outage, a crew isn't hurried off because an earlier one could use its member" {
  var state = Callout.new(
    "test",
    plan_of(
      [crew("Alpha", 1h), crew("Bravo", 2h, "Polish")],
      [
        "Ann pilot 10",
        "Bo barrier 10",
        "Cy Gaelic 50",
        "Di pilot 10",
        "Eve barrier 10",
        "Fay Gaelic Polish 10",
      ],
    ),
  )
  for person in 0..6 { state.hear(person, :yes, start) }
  settle(edit state, 8m + 1s, has_replies: false)
  expect names(state, 0).ends_with("Cy") and state.is_open(1)

  settle(edit state, 108m + 1s, has_replies: false)
  expect names(state, 1).ends_with("Fay")
}

test "nor because a crew that's short could use it, once a third had gone" {
  var state = Callout.new(
    "test",
    plan_of(
      [crew("Alpha", 1h), crew("Bravo", 2h, "Polish"), crew("Charlie", 3h, "Scots")],
      [
        "Ann pilot 10",
        "Bo barrier 10",
        "Cy Gaelic 50",
        "Di barrier 10",
        "Eve Polish Scots 10",
        "Fay pilot 150",
      ],
    ),
  )
  for person in 0..6 { state.hear(person, :yes, start) }
  settle(edit state, 8m + 1s, has_replies: false)
  expect names(state, 0).ends_with("Cy") and state.is_open(2)

  settle(edit state, 28m + 1s, has_replies: false)
  expect names(state, 2).ends_with("Eve")
}

// Alpha and Bravo leave in an hour, and Charlie in two. Everyone has accepted.
fn at_three_jetties(people: [Str]) -> Callout {
  crews = [crew_at("A", "Alpha", 1h), crew_at("B", "Bravo", 1h), crew_at("C", "Charlie", 2h)]
  var state = Callout.new("test", plan_of(crews, people))
  for person in 0..people.size { state.hear(person, :yes, start) }
  state
}

test "a crew that can replace its farthest member waits, though another has to go just then" {
  // Charlie has no handler. Bravo can have Gus in place of Di, but Alpha could only have Fay.
  var state = at_three_jetties([
    "Ann pilot A=10",
    "Bo barrier A=10,C=10",
    "Cy Gaelic A=50",
    "Di pilot B=50",
    "Eve barrier B=10,C=10",
    "Fay Gaelic A=10,B=10",
    "Gus pilot B=10,C=10",
  ])
  settle(edit state, 8m + 1s, has_replies: each(true, false))
  expect names(state, 0) == "Ann Bo Cy" and state.is_open(1)
}

test "a crew whose members nobody else needs goes at once, but not in an outage" {
  var state = contested([0, 1, 2, 3, 5])
  state.hear(0, :no, start)
  state.hear(4, :yes, start)
  settle(edit state, 1m, has_replies: false)
  expect state.open_crews() == [0, 1]

  settle(edit state, 1m)
  expect names(state, 0) == "Di Bo Cy" and state.is_open(1)
}

test "someone who withdraws is replaced" {
  var state = contested([0, 1, 2])
  settle(edit state, 1m)
  state.hear(0, :no, start)
  state.hear(3, :yes, start)
  settle(edit state, 38m + 1s)
  expect names(state, 0) == "Di Bo Cy"
}

test "the crew that departs first gets someone whom both need, wherever it's listed" {
  var state = Callout.new(
    "test",
    plan_of(
      [crew("Late", 2h), crew("Early", 1h)],
      ["Ann pilot 10", "Bo barrier 10", "Cy Gaelic 10"],
    ),
  )
  for person in 0..3 { state.hear(person, :yes, start) }
  settle(edit state, 48m + 1s, has_replies: each(true, false))
  expect names(state, 1) == "Ann Bo Cy" and state.crews[0] is :given_up(_)
}

test "of crews that depart together, the one that's listed first gets someone whom all need" {
  // Neither their names nor their local times put the first one first.
  crews = [("Mike", 0), ("Alpha", -60), ("Zulu", 60)].map(((name, offset)) => {
    Crew { ..crew(name, 1h), departs: Departure { at: start + 1h, offset } }
  })

  var state = Callout.new("test", plan_of(crews, ["Ann pilot 10", "Bo barrier 10", "Cy Gaelic 10"]))
  for person in 0..3 { state.hear(person, :yes, start) }
  settle(edit state, 48m + 1s, has_replies: each(true, false))
  expect names(state, 0) == "Ann Bo Cy" and not state.has_open_crew()
}

test "a crew stays open while someone who said no could still save it" {
  var state = Callout.new(
    "test",
    plan_of([crew("Alpha", 1h)], ["Ann pilot 10", "Bo barrier 10", "Cy Gaelic 10"]),
  )
  state.hear(0, :no, start)
  state.hear(1, :yes, start)
  state.hear(2, :yes, start)
  settle(edit state, 49m)
  expect state.is_open(0)

  settle(edit state, 49m + 1s)
  expect state.crews[0] is :given_up(shortage) and shortage.missing == [:pilot]
  expect state.orders == [none, :stand_down, :stand_down]
}

test "a crew that the roster can't supply is given up at once" {
  var state =
    Callout.new("test", plan_of([crew("Alpha", 1h)], ["Ann pilot Gaelic 10", "Bo barrier 10"]))
  settle(edit state, 0s)
  expect state.crews[0] is :given_up(shortage) and shortage.out_of_reach == [:speaker]
}

// ## Named pilots

// Alpha leaves in two hours, and names the first of these people. They've all accepted.
fn naming_the_first(others: [Crew], people: [Str]) -> Callout {
  crews = [Crew { ..crew("Alpha", 2h), pilot: "+0" }] + copy others
  var state = Callout.new("test", plan_of(crews, people))
  for person in 0..people.size { state.hear(person, :yes, start) }
  state
}

test "a named pilot who isn't qualified, or can't get there, isn't seated or replaced" {
  // At 120 minutes the clock has only just ruled her out, so her skill isn't called missing.
  (named, is_missing) =
    each(("Di barrier 10", true), ("Di pilot 121", true), ("Di pilot 120", false))
  missing: List<Role> = if is_missing { [:pilot] } else { [] }
  var state = naming_the_first([], [named, "Ann pilot 5", "Bo barrier 10", "Cy Gaelic 10"])
  settle(edit state, 0s)
  expect state.crews[0] == :given_up(Shortage { missing, out_of_reach: [:pilot] })
}

test "a pilot who isn't the named one can still take another seat" {
  var state = naming_the_first([], ["Di pilot Gaelic 20", "Ann pilot Gaelic 5", "Bo barrier 10"])
  settle(edit state, 0s)
  expect names(state, 0) == "Di Bo Ann"
}

test "an earlier crew only takes a named pilot at its last chance, if nobody has freed them" {
  var state = naming_the_first(
    [crew("Bravo", 1h, "Polish")],
    [
      "Di pilot 5", "Ann pilot 10", "Bo barrier 10", "Cy Polish 10", "Eve barrier 70",
      "Fay Gaelic 5",
    ],
  )
  state.hear(1, :no, start)
  settle(edit state, 48m)
  expect state.open_crews() == [1, 0]

  if each(true, false) {
    state.hear(1, :yes, start)
    settle(edit state, 48m)
    expect names(state, 1) == "Ann Bo Cy" and names(state, 0) == "Di Eve Fay"
  } else {
    settle(edit state, 48m + 1s)
    expect names(state, 1) == "Di Bo Cy" and state.crews[0] is :given_up(_)
  }
}

test "of two crews that name the same pilot, the one that departs first sails" {
  var state = naming_the_first(
    [Crew { ..crew("Bravo", 1h), pilot: "+0" }],
    ["Di pilot 10", "Ann pilot 5", "Bo barrier 5", "Cy Gaelic 5", "Eve barrier 5", "Fay Gaelic 5"],
  )
  settle(edit state, 48m)
  expect state.open_crews() == [1, 0]

  settle(edit state, 48m + 1s)
  expect names(state, 1).starts_with("Di ") and state.crews[0] is :given_up(_)
}

test "a crew that needs one of two named pilots, in any seat, leaves the earlier crew its own" {
  (departs_in, speaker) = each((90m, "Di"), (2h, "Ed"), (3h, "Ed"))
  var state = naming_the_first(
    [crew("Bravo", 1h, "Polish"), Crew { ..crew("Charlie", departs_in), pilot: "+1" }],
    ["Di pilot Polish 5", "Ed pilot Polish 6", "Ann pilot 10", "Bo barrier 10"],
  )
  settle(edit state, 48m + 1s, has_replies: each(true, false))
  expect names(state, 1) == "Ann Bo {speaker}"
}

test "a crew that could wait with a named pilot isn't sent off early to spare them" {
  var state = naming_the_first(
    [crew("Bravo", 1h)],
    ["Di pilot 5", "Ann pilot 30", "Bo barrier 10", "Cy Gaelic 10"],
  )
  settle(edit state, 28m + 1s)
  expect state.open_crews() == [1, 0]

  settle(edit state, 48m + 1s)
  expect names(state, 1) == "Di Bo Cy"
}

// ## Generated contests for the same people

// Each crew has its own jetty and most of its people, who can often serve elsewhere too. They've
// all accepted, and one trip in `urgent_one_in` is in its last minute.
fn contest(edit rng: random.Rng, urgent_one_in: Size = 4) -> Callout {
  var crews = List.filled_by(2 + rng.below(4), n => crew_at("J{n}", "C{n}", 1h + 1m * rng.below(3)))
  var roster = List<Responder>()
  absent_one_in = 3 + rng.below(3)
  for home in 0..crews.size {
    for role in [Role.pilot, :barrier_handler, :speaker, Role.all[rng.below(3)]] {
      if rng.below(absent_one_in) == 0 { continue }
      var person = Responder { name: "P", phone: "+{roster.size}", travel_minutes: Map() }
      if role is :pilot or rng.below(5) == 0 { person.skills.push(:pilot) }
      if role is :barrier_handler or rng.below(5) == 0 { person.skills.push(:barrier) }
      if role is :speaker or rng.below(5) == 0 { person.languages.push("Gaelic") }
      for n, boat in crews {
        if n != home and rng.below(2) == 0 { continue }
        farthest = u16((boat.departs.at - start).seconds() / 60 - 1)
        person.travel_minutes[boat.jetty] = if rng.below(urgent_one_in) == 0 {
          farthest
        } else {
          10
        }
      }

      if role is :pilot and rng.below(2) == 0 { crews[home].pilot = person.phone }
      roster.push(person)
    }
  }

  rng.shuffle(edit roster)
  var state = Callout.new("test", Plan { incident: "spill", crews, roster })
  for person in 0..state.orders.size { state.hear(person, :yes, start) }
  state
}

// The fewest seats that these people have to leave empty in these crews, found without the
// program's own seating.
fn shortfall(wanted: Plan, crews: [Size], people: [Size], at: Moment) -> Int {
  posts = crews.flat_map(each => Role.all.map(role => Post { crew: each, role }))
  fitting = posts.map(post => {
    people.filter(person => wanted.roster[person].can_fill(wanted.crews[post.crew], post.role, at))
  })

  var seat_of = Map<Size, Size>()
  for seat in 0..posts.size {
    var asked = Set<Size>()
    _ = find_someone(seat, fitting, edit seat_of, edit asked)
  }

  posts.size - seat_of.size
}

fn find_someone(
  seat: Size,
  fitting: [List<Size>],
  edit seat_of: Map<Size, Size>,
  edit asked: Set<Size>,
) -> Bool {
  for person in fitting[seat] {
    if not asked.add(person) { continue }
    if seat_of.get(person) is some(held)
        and not find_someone(held, fitting, edit seat_of, edit asked) {
      continue
    }

    seat_of[person] = seat
    return true
  }

  false
}

fn volunteers_of(state: Callout) -> List<Size> {
  state.people_where(person => state.is_standing_by(person))
}

// The open crews that the volunteers complete, by rule 6.
fn complete_crews(state: Callout) -> List<Size> {
  var crews = List<Size>()
  for next in state.open_crews() {
    if shortfall(state.plan, crews + [next], volunteers_of(state), start) == 0 { crews.push(next) }
  }

  crews
}

// Whether the other open crews would have fewer empty seats if this one didn't need anybody.
fn is_in_the_way(state: Callout, boat: Size, people: [Size]) -> Bool {
  others = state.open_crews().filter(other => other != boat)
  shortfall(state.plan, others, people, start)
    < shortfall(state.plan, others + [boat], people, start)
}

fn check_holds(was: Callout, state: Callout, has_replies: Bool) {
  held = complete_crews(state)
  expect shortfall(state.plan, held, volunteers_of(state), start + 1m) == 0
  for boat in held {
    expect not has_replies or is_in_the_way(state, boat, volunteers_of(state))
  }

  var hurried = List<(Size, List<Size>)>(), let_go = List<(Size, List<Size>)>()
  for boat, status in state.crews {
    :dispatched(list) = status else continue
    if not has_replies or is_in_the_way(state, boat, volunteers_of(state) + list.members) {
      expect shortfall(state.plan, [boat], list.members, start + 1m) > 0
      hurried.push((boat, list.members))
    } else if is_in_the_way(was, boat, volunteers_of(was)) {
      let_go.push((boat, list.members))
    }
  }

  // None of the hurried could have waited along with those that were still waiting when it went.
  // Those may be any that were let go in the course of the round, and then any that were hurried
  // because one of those took its replacement.
  for gone in hurried {
    var groups: List<List<(Size, List<Size>)>> = [[gone]]
    for other in let_go { groups += groups.map(group => group + [other]) }
    for other in hurried.filter(each => each != gone) {
      groups += groups[1..].map(group => group + [other])
    }

    expect groups.any(group => {
      people = volunteers_of(state) + group.flat_map(each => each.1)
      shortfall(state.plan, held + group.map(each => each.0), people, start + 1m) > 0
    })
  }
}

test "a crew is held for just as long as it's in another's way and can wait" (seed: u32) {
  check_contests(seed)
}

test "that's so when one crew's going lets another go, with a third's replacement" {
  check_contests(684737781)
}

fn check_contests(seed: u32) {
  var rng = random.new(Int(seed))
  for _ in 0..30 {
    was = contest(edit rng)
    for has_replies in [true, false] {
      var state = copy was
      dispatch_ready_crews(edit state, start, has_replies)
      check_holds(was, state, has_replies)
    }
  }
}

// The named pilots whom the complete crews can do without, taking the crews that name them in turn.
fn spared_pilots(state: Callout) -> List<Size> {
  var spared = List<Size>()
  for boat in state.open_crews() {
    phone = state.plan.crews[boat].pilot else continue
    more = spared + [state.people_by_phone()[phone]]
    rest = volunteers_of(state).filter(person => not more.has(person))
    if shortfall(state.plan, complete_crews(state), rest, start) == 0 { spared = more }
  }

  spared
}

test "no crew goes with a named pilot whom the complete crews could do without" (seed: u32) {
  var rng = random.new(Int(seed))
  for round in 0..60 {
    var state = contest(edit rng, urgent_one_in: 1 + round % 2)
    spared = spared_pilots(state)
    dispatch_ready_crews(edit state, start, rng.below(2) == 0)
    expect spared.all(person => state.is_standing_by(person))
  }
}
