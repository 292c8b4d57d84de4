import ./examples { plan_of, start }

fn with_volunteers(count: Size) -> Callout {
  var state = Callout.new(
    "test",
    plan_of(
      [Crew { ..examples.crew("Alpha", 1h), barrier_handlers: 2 }],
      ["Ann pilot 10", "Bo barrier 10", "Cy barrier 10", "Di Gaelic 30"],
    ),
  )
  for index in 0..count { state.hear(index, :yes) }
  state
}

test "an open crew names the skills that it lacks" {
  expect crews(with_volunteers(1), start)
    == ["Alpha is missing: 2 barrier handlers, Gaelic speaker"]
  expect crews(with_volunteers(4), start) == ["Alpha is complete, but is being held."]
}

test "a crew list flags whoever withdrew, or wasn't told in time" {
  var state = with_volunteers(4)
  state.dispatch(0, [0, 1, 2, 3], start)
  for member in 0..3 { state.note_told(member, start) }
  expect sound_crews(state, start + 30m) == 1 and sound_crews(state, start + 31m) == 0

  state.hear(0, :no)
  state.note_told(3, start + 31m)
  expect crews(state, start + 32m)[0] == """
    Alpha is DISPATCHED, to leave Quay at 10:00 on 1 March.
      pilot: Ann (+0) WITHDREW
      barrier handler: Bo (+1)
      barrier handler: Cy (+2)
      Gaelic speaker: Di (+3) MAY BE LATE
      Now missing: pilot, Gaelic speaker
    """
}

test "a crew that was given up says why" {
  var state = with_volunteers(0)
  state.give_up(0, Shortage { missing: [:pilot, :speaker], out_of_reach: [:speaker] })
  expect crews(state, start)[0] == """
    Alpha CAN'T SAIL.
      Missing: pilot, Gaelic speaker
      Nobody left could get there in time as: Gaelic speaker
    """
  expect sound_crews(state, start) == 0
}
