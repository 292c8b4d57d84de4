import ./examples { crew, plan_of, start }
import ./plan { Crew, Departure }

// Only Ann could be Bravo's speaker, and she's also a pilot.
fn contested(accepted: [Size]) -> Callout {
  var state = Callout.new(
    "test",
    plan_of(
      [crew("Alpha", 1h), crew("Bravo", 2h, "Polish")],
      [
        "Ann pilot Polish 10",
        "Bo barrier 20",
        "Cy Gaelic 10",
        "Di pilot 15",
        "Eve pilot 15",
        "Fay barrier 25",
      ],
    ),
  )
  for person in accepted { state.hear(person, :yes, start) }
  state
}

fn settle(edit state: Callout, after: Duration, has_replies: Bool = true) {
  dispatch_ready_crews(edit state, start + after, has_replies)
  give_up_hopeless_crews(edit state, start + after)
  state.stand_down_extras(start + after)
}

fn names(state: Callout, of_crew: Size) -> Text {
  :dispatched(list) = state.crews[of_crew] else return "not dispatched"
  list.members.map(person => state.plan.roster[person].name).join(" ")
}

test "a complete crew is held while another may need its members, and is then reshuffled" {
  var state = contested([0, 1, 2])
  settle(edit state, 1m)
  expect state.open_crews() == [0, 1]

  for person in [Size(3), 4, 5] { state.hear(person, :yes, start) }
  settle(edit state, 2m)
  expect names(state, 0) == "Eve Bo Cy" and names(state, 1) == "Di Fay Ann"
}

test "a held crew goes before it would lose a member to the clock" {
  has_replies = each(true, false)
  var state = contested([0, 1, 2])
  settle(edit state, 38m, has_replies)
  expect state.is_open(0)

  settle(edit state, 38m + 1s, has_replies)
  expect names(state, 0) == "Ann Bo Cy"
  expect state.crews[1] is :given_up(shortage) and shortage.out_of_reach == [:speaker]
}

test "a held crew's last chance may come before that of a crew that departs earlier" {
  var state = Callout.new(
    "test",
    plan_of(
      [crew("Alpha", 1h), crew("Bravo", 2h, "Polish")],
      ["Ann pilot 10", "Bo barrier 10", "Cy Polish 100", "Di Gaelic 10"],
    ),
  )
  for person in 0..3 { state.hear(person, :yes, start) }
  settle(edit state, 18m)
  expect state.open_crews() == [0, 1]

  settle(edit state, 18m + 1s)
  expect names(state, 1) == "Ann Bo Cy"
}

test "in an outage, a crew isn't hurried off because an earlier one could use its member" {
  var state = Callout.new(
    "test",
    plan_of(
      [crew("Alpha", 1h), crew("Bravo", 2h, "Polish")],
      [
        "Ann pilot 10",
        "Bo barrier 10",
        "Cy Gaelic 50",
        "Di pilot 10",
        "Eve barrier 10",
        "Fay Gaelic Polish 10",
      ],
    ),
  )
  for person in 0..6 { state.hear(person, :yes, start) }
  settle(edit state, 8m + 1s, has_replies: false)
  expect names(state, 0).ends_with("Cy") and state.is_open(1)

  settle(edit state, 108m + 1s, has_replies: false)
  expect names(state, 1).ends_with("Fay")
}

test "nor because a crew that's short could use it, once a third had gone" {
  var state = Callout.new(
    "test",
    plan_of(
      [crew("Alpha", 1h), crew("Bravo", 2h, "Polish"), crew("Charlie", 3h, "Scots")],
      [
        "Ann pilot 10",
        "Bo barrier 10",
        "Cy Gaelic 50",
        "Di barrier 10",
        "Eve Polish Scots 10",
        "Fay pilot 150",
      ],
    ),
  )
  for person in 0..6 { state.hear(person, :yes, start) }
  settle(edit state, 8m + 1s, has_replies: false)
  expect names(state, 0).ends_with("Cy") and state.is_open(2)

  settle(edit state, 28m + 1s, has_replies: false)
  expect names(state, 2).ends_with("Eve")
}

test "a crew whose members nobody else needs goes at once, but not in an outage" {
  var state = contested([0, 1, 2, 3, 5])
  state.hear(0, :no, start)
  state.hear(4, :yes, start)
  settle(edit state, 1m, has_replies: false)
  expect state.open_crews() == [0, 1]

  settle(edit state, 1m)
  expect names(state, 0) == "Di Bo Cy" and state.is_open(1)
}

test "someone who withdraws is replaced" {
  var state = contested([0, 1, 2])
  settle(edit state, 1m)
  state.hear(0, :no, start)
  state.hear(3, :yes, start)
  settle(edit state, 38m + 1s)
  expect names(state, 0) == "Di Bo Cy"
}

test "the crew that departs first gets someone whom both need, wherever it's listed" {
  var state = Callout.new(
    "test",
    plan_of(
      [crew("Late", 2h), crew("Early", 1h)],
      ["Ann pilot 10", "Bo barrier 10", "Cy Gaelic 10"],
    ),
  )
  for person in 0..3 { state.hear(person, :yes, start) }
  settle(edit state, 48m + 1s, has_replies: each(true, false))
  expect names(state, 1) == "Ann Bo Cy" and state.crews[0] is :given_up(_)
}

test "of crews that depart together, the one that's listed first gets someone whom all need" {
  // Neither their names nor their local times put the first one first.
  crews = [("Mike", 0), ("Alpha", -60), ("Zulu", 60)].map(((name, offset)) => {
    Crew { ..crew(name, 1h), departs: Departure { at: start + 1h, offset } }
  })

  var state = Callout.new("test", plan_of(crews, ["Ann pilot 10", "Bo barrier 10", "Cy Gaelic 10"]))
  for person in 0..3 { state.hear(person, :yes, start) }
  settle(edit state, 48m + 1s, has_replies: each(true, false))
  expect names(state, 0) == "Ann Bo Cy" and not state.has_open_crew()
}

test "a crew stays open while someone who said no could still save it" {
  var state = Callout.new(
    "test",
    plan_of([crew("Alpha", 1h)], ["Ann pilot 10", "Bo barrier 10", "Cy Gaelic 10"]),
  )
  state.hear(0, :no, start)
  state.hear(1, :yes, start)
  state.hear(2, :yes, start)
  settle(edit state, 49m)
  expect state.is_open(0)

  settle(edit state, 49m + 1s)
  expect state.crews[0] is :given_up(shortage) and shortage.missing == [:pilot]
  expect state.orders == [none, :stand_down, :stand_down]
}

test "a crew that the roster can't supply is given up at once" {
  var state =
    Callout.new("test", plan_of([crew("Alpha", 1h)], ["Ann pilot Gaelic 10", "Bo barrier 10"]))
  settle(edit state, 0s)
  expect state.crews[0] is :given_up(shortage) and shortage.out_of_reach == [:speaker]
}

// ## Named pilots

// Alpha leaves in two hours, and names the first of these people. They've all accepted.
fn naming_the_first(others: [Crew], people: [Str]) -> Callout {
  crews = [Crew { ..crew("Alpha", 2h), pilot: "+0" }] + copy others
  var state = Callout.new("test", plan_of(crews, people))
  for person in 0..people.size { state.hear(person, :yes, start) }
  state
}

test "a named pilot who isn't qualified, or can't get there, isn't seated or replaced" {
  // At 120 minutes the clock has only just ruled her out, so her skill isn't called missing.
  (named, is_missing) =
    each(("Di barrier 10", true), ("Di pilot 121", true), ("Di pilot 120", false))
  missing: List<Role> = if is_missing { [:pilot] } else { [] }
  var state = naming_the_first([], [named, "Ann pilot 5", "Bo barrier 10", "Cy Gaelic 10"])
  settle(edit state, 0s)
  expect state.crews[0] == :given_up(Shortage { missing, out_of_reach: [:pilot] })
}

test "a pilot who isn't the named one can still take another seat" {
  var state = naming_the_first([], ["Di pilot Gaelic 20", "Ann pilot Gaelic 5", "Bo barrier 10"])
  settle(edit state, 0s)
  expect names(state, 0) == "Di Bo Ann"
}

test "an earlier crew only takes a named pilot at its last chance, if nobody has freed them" {
  var state = naming_the_first(
    [crew("Bravo", 1h, "Polish")],
    [
      "Di pilot 5", "Ann pilot 10", "Bo barrier 10", "Cy Polish 10", "Eve barrier 70",
      "Fay Gaelic 5",
    ],
  )
  state.hear(1, :no, start)
  settle(edit state, 48m)
  expect state.open_crews() == [1, 0]

  if each(true, false) {
    state.hear(1, :yes, start)
    settle(edit state, 48m)
    expect names(state, 1) == "Ann Bo Cy" and names(state, 0) == "Di Eve Fay"
  } else {
    settle(edit state, 48m + 1s)
    expect names(state, 1) == "Di Bo Cy" and state.crews[0] is :given_up(_)
  }
}

test "of two crews that name the same pilot, the one that departs first sails" {
  var state = naming_the_first(
    [Crew { ..crew("Bravo", 1h), pilot: "+0" }],
    ["Di pilot 10", "Ann pilot 5", "Bo barrier 5", "Cy Gaelic 5", "Eve barrier 5", "Fay Gaelic 5"],
  )
  settle(edit state, 48m)
  expect state.open_crews() == [1, 0]

  settle(edit state, 48m + 1s)
  expect names(state, 1).starts_with("Di ") and state.crews[0] is :given_up(_)
}
