import ./examples { plan_of, start }

fn with_volunteers(count: Size) -> Callout {
  var state = Callout.new(
    "test",
    plan_of(
      [Crew { ..examples.crew("Alpha", 1h), barrier_handlers: 2 }],
      ["Ann pilot 10", "Bo barrier 10", "Cy barrier 10", "Di Gaelic 30"],
    ),
  )
  for index in 0..count { state.hear(index, :yes, start) }
  state
}

test "an open crew names the skills that it lacks" {
  expect crews(with_volunteers(1), start)
    == ["Alpha is missing: 2 barrier handlers, Gaelic speaker"]
  expect crews(with_volunteers(4), start) == ["Alpha is complete, but is being held."]
}

test "crews of different sizes each name their own missing skills" {
  bravo = Crew { ..examples.crew("Bravo", 2h, "Polish"), barrier_handlers: 3 }
  state = Callout.new("test", plan_of([bravo, examples.crew("Alpha", 1h)], []))
  expect crews(state, start) == [
    "Bravo is missing: pilot, 3 barrier handlers, Polish speaker",
    "Alpha is missing: pilot, barrier handler, Gaelic speaker",
  ]
}

test "the running report uses the offset of the crew that's listed first" {
  var wanted = plan_of([examples.crew("Alpha", 2h), examples.crew("Bravo", 1h)], [])
  wanted.crews[0].departs.offset = -210
  expect clock(Callout.new("test", wanted), start) == "05:30:00"
}

test "a crew list flags whoever withdrew, or wasn't told in time" {
  var state = with_volunteers(4)
  state.dispatch(0, [0, 1, 2, 3], start)
  for member in 0..3 { state.note_told(member, start) }
  expect sound_crews(state, start + 30m) == 1 and sound_crews(state, start + 31m) == 0

  state.hear(0, :no, start)
  state.note_told(3, start + 31m)
  expect crews(state, start + 32m)[0] == """
    Alpha is DISPATCHED, to leave Quay at 10:00 on 1 March.
      pilot: Ann (+0) WITHDREW
      barrier handler: Bo (+1)
      barrier handler: Cy (+2)
      Gaelic speaker: Di (+3) MAY BE LATE
      Now missing: pilot, Gaelic speaker
    """
}

test "a member may be late from the first moment after they had to set off" {
  // Cy is nearer to the other crew's jetty, and that crew leaves later.
  var wanted = plan_of(
    [examples.crew("Alpha", 2h), Crew { ..examples.crew("Bravo", 1h), jetty: "Slip" }],
    ["Ann pilot 10", "Bo barrier 10", "Cy Gaelic 30"],
  )
  wanted.roster[2].travel_minutes["Quay"] = 5
  var state = Callout.new("test", wanted)
  for member in 0..3 { state.hear(member, :yes, start) }
  state.dispatch(1, [0, 1, 2], start)
  for member in 0..2 { state.note_told(member, start) }

  // Either Cy was told at that moment, or it's that moment now and they haven't been.
  late_by = each(0s, 1us, 1s, 50s)
  var now = start + 30m + late_by
  if each(true, false) { state.note_told(2, replace(edit now, start + 59m)) }

  is_late = late_by > 0s
  ending = if is_late { "Cy (+2) MAY BE LATE\n  Now missing: Gaelic speaker" } else { "Cy (+2)" }
  expect crews(state, now)[1].ends_with(ending)
  expect sound_crews(state, now) == if is_late { 0 } else { 1 }
}

test "a crew that was given up says why" {
  var state = with_volunteers(0)
  state.give_up(0, Shortage { missing: [:pilot, :speaker], out_of_reach: [:speaker] })
  expect crews(state, start)[0] == """
    Alpha CAN'T SAIL.
      Missing: pilot, Gaelic speaker
      Nobody left could get there in time as: Gaelic speaker
    """
  expect sound_crews(state, start) == 0
}

test "a named pilot is named wherever that seat is missing or out of reach" {
  var state = Callout.new(
    "test",
    plan_of(
      [Crew { ..examples.crew("Alpha", 1h), pilot: "+3" }, examples.crew("Bravo", 2h)],
      ["Ann pilot 5", "Bo barrier 10", "Cy Gaelic 10", "Di pilot 20"],
    ),
  )
  state.hear(2, :yes, start)
  expect crews(state, start) == [
    "Alpha is missing: pilot (Di), barrier handler",
    "Bravo is missing: pilot, barrier handler, Gaelic speaker",
  ]

  var lost = copy state, called_off = copy state
  lost.give_up(0, Shortage { missing: [:pilot, :barrier_handler], out_of_reach: [:pilot] })
  expect crews(lost, start)[0] == """
    Alpha CAN'T SAIL.
      Missing: pilot (Di), barrier handler
      Nobody left could get there in time as: pilot (Di)
    """

  called_off.give_up(0, Shortage { missing: [:pilot], out_of_reach: [] })
  expect crews(called_off, start)[0] == "Alpha was CALLED OFF.\n  Missing: pilot (Di)"

  for member in 1..4 { state.hear(member, :yes, start) }
  state.dispatch(0, [3, 1, 2], start)
  state.hear(3, :no, start)
  expect crews(state, start)[0] == """
    Alpha is DISPATCHED, to leave Quay at 10:00 on 1 March.
      pilot: Di (+3) WITHDREW
      barrier handler: Bo (+1)
      Gaelic speaker: Cy (+2)
      Now missing: pilot (Di)
    """
}
