import ./examples { crew, plan_of, start }
import ./plan { Crew, Departure }

fn one_crew() -> Callout {
  Callout.new(
    "test",
    plan_of([crew("Alpha", 1h)], ["Ann pilot 10", "Bo barrier 10", "Cy Gaelic 10", "Di pilot 10"]),
  )
}

fn keys(state: Callout, after: Duration = 0s) -> Text {
  unsent(state, start + after).map(message => message.key()).join(" ")
}

test "a call is due until it's confirmed, answered or stale" {
  var state = one_crew()
  for person in 0..3 { state.start_call(person, start) }
  expect keys(state) == "0-call-1 1-call-1 2-call-1"

  state.note_call(0, 1, :ringing, start)
  state.hear(1, :no, start)
  expect keys(state) == "2-call-1" and keys(state, 2m) == ""

  state.start_call(0, start + 5m)
  state.note_call(0, 1, :ringing, start)
  expect keys(state, 5m) == "0-call-2"
}

test "a call that's no longer of use is dropped" {
  var state = one_crew()
  state.start_call(3, start)
  for person in 0..3 { state.hear(person, :yes, start) }
  state.dispatch(0, [0, 1, 2], start)
  expect unsent_to(state, 3, start) is none
}

test "an order is due until it's confirmed, however long that takes" {
  var state = one_crew()
  for person in 0..4 { state.hear(person, :yes, start) }
  state.dispatch(0, [0, 1, 2], start)
  state.stand_down_extras(start)
  state.note_told(0, start)
  state.note_told(1, start)
  expect unsent(state, start + 24h).map(message => "{message.to} {message.text}").join("\n") == """
    +2 Kyle spill: set off now for Quay. You're in crew Alpha, as Gaelic speaker. The boat leaves at 10:00 on 1 March.
    +3 Kyle spill: stand down. You aren't needed. Thank you.
    """
}

test "an assignment gives the jetty, the time and the role of that person's own seat" {
  bravo = Crew {
    name: "Bravo",
    jetty: "Slip",
    departs: Departure { at: start + 14h + 30m, offset: 60 },
    barrier_handlers: 2,
    language: "Polish",
  }

  var state = Callout.new(
    "test",
    plan_of(
      [crew("Alpha", 1h), bravo, crew("Charlie", 2h)],
      ["Ann Polish 10", "Bo barrier 10", "Cy pilot 10", "Di barrier 10"],
    ),
  )
  for person in 0..4 { state.hear(person, :yes, start) }
  state.dispatch(1, [2, 3, 1, 0], start)
  expect unsent(state, start).map(message => "{message.to} {message.text}").join("\n") == """
    +0 Kyle spill: set off now for Slip. You're in crew Bravo, as Polish speaker. The boat leaves at 00:30 on 2 March.
    +1 Kyle spill: set off now for Slip. You're in crew Bravo, as barrier handler. The boat leaves at 00:30 on 2 March.
    +2 Kyle spill: set off now for Slip. You're in crew Bravo, as pilot. The boat leaves at 00:30 on 2 March.
    +3 Kyle spill: set off now for Slip. You're in crew Bravo, as barrier handler. The boat leaves at 00:30 on 2 March.
    """
}
