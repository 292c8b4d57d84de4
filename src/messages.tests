import time
import ./examples { crew, plan_of, start }
import ./plan { Crew, Departure }

fn one_crew() -> Callout {
  Callout.new(
    "test",
    plan_of([crew("Alpha", 1h)], ["Ann pilot 10", "Bo barrier 10", "Cy Gaelic 10", "Di pilot 10"]),
  )
}

fn keys(state: Callout, after: Duration = 0s) -> Text {
  unsent(state, start + after).map(message => message.key()).join(" ")
}

test "a call is due until it's confirmed, answered or stale" {
  var state = one_crew()
  for person in 0..3 { state.start_call(person, start) }
  expect keys(state) == "0-call-1 1-call-1 2-call-1"

  state.note_call(0, 1, :ringing, start)
  state.hear(1, :no, start)
  expect keys(state) == "2-call-1" and keys(state, 2m) == ""

  state.start_call(0, start + 5m)
  state.note_call(0, 1, :ringing, start)
  expect keys(state, 5m) == "0-call-2"
}

test "a call that's no longer of use is dropped" {
  var state = one_crew()
  state.start_call(3, start)
  for person in 0..3 { state.hear(person, :yes, start) }
  state.dispatch(0, [0, 1, 2], start)
  expect unsent_to(state, 3, start) is none
}

test "an order is due until it's confirmed, however long that takes" {
  var state = one_crew()
  for person in 0..4 { state.hear(person, :yes, start) }
  state.dispatch(0, [0, 1, 2], start)
  state.stand_down_extras(start)
  state.note_told(0, start)
  state.note_told(1, start)
  expect unsent(state, start + 24h).map(message => "{message.to} {message.text}").join("\n") == """
    +2 Kyle spill: you're in crew Alpha, as Gaelic speaker. The boat leaves Quay at 10:00 on 1 March. Set off by 09:50 on 1 March. If you can't get there in time, don't set off, and answer no.
    +3 Kyle spill: stand down. You aren't needed. Thank you.
    """
}

test "an assignment gives the jetty, the time and the role of that person's own seat" {
  bravo = Crew {
    name: "Bravo",
    jetty: "Slip",
    departs: Departure { at: start + 14h + 30m, offset: 60 },
    barrier_handlers: 2,
    language: "Polish",
  }

  var state = Callout.new(
    "test",
    plan_of(
      [crew("Alpha", 1h), bravo, crew("Charlie", 2h)],
      ["Ann Polish 10", "Bo barrier 10", "Cy pilot 10", "Di barrier 10"],
    ),
  )
  for person in 0..4 { state.hear(person, :yes, start) }
  state.dispatch(1, [2, 3, 1, 0], start)
  expect unsent(state, start).map(message => "{message.to} {message.text}").join("\n") == """
    +0 Kyle spill: you're in crew Bravo, as Polish speaker. The boat leaves Slip at 00:30 on 2 March. Set off by 00:20 on 2 March. If you can't get there in time, don't set off, and answer no.
    +1 Kyle spill: you're in crew Bravo, as barrier handler. The boat leaves Slip at 00:30 on 2 March. Set off by 00:20 on 2 March. If you can't get there in time, don't set off, and answer no.
    +2 Kyle spill: you're in crew Bravo, as pilot. The boat leaves Slip at 00:30 on 2 March. Set off by 00:20 on 2 March. If you can't get there in time, don't set off, and answer no.
    +3 Kyle spill: you're in crew Bravo, as barrier handler. The boat leaves Slip at 00:30 on 2 March. Set off by 00:20 on 2 March. If you can't get there in time, don't set off, and answer no.
    """
}

const months: [Str] = ["January", "February", "March", "April"]

// Reads the time in 2027 that follows `words`, as someone would whose clock has that offset.
fn time_after(text: Str, words: Str, offset: time.Offset) -> Moment {
  rest = text.cut_text(words).1 else panic("it doesn't say \"{words}\": {text}")
  [clock, "on", day, month] = rest.cut('.').0.words().list() else panic("it isn't a time: {rest}")
  number = months.find(month) else panic("it isn't a month: {month}")
  zero = if day.size == 1 { "0" } else { "" }
  utc = Departure.read("2027-0{number + 1}-{zero}{day}T{clock}:00Z") else panic("no such time")
  utc.at - 1m * offset
}

type MillisecondsInAMonth = Int where 0 <= it < 30 * 86_400_000

test "whoever sets off when they're told to catches the boat, whenever the message goes out" (
  departs_in: MillisecondsInAMonth,
  offset: time.Offset,
  travel: [u16; 3],
  sent_after: u32,
) {
  departs = Departure { at: start + 1ms * departs_in, offset }
  var wanted = plan_of(
    [Crew { ..crew("Alpha", 0s), jetty: "Slip" }, Crew { ..crew("Bravo", 0s), departs }],
    ["Ann pilot 1", "Bo barrier 1", "Cy Gaelic 1"],
  )
  for person in 0..3 {
    wanted.roster[person].travel_minutes["Quay"] = travel[person]
  }

  dispatched = start - 1m * 65_536
  var state = Callout.new("test", wanted)
  for person in 0..3 { state.hear(person, :yes, dispatched) }
  state.dispatch(1, [0, 1, 2], dispatched)

  sent = unsent(state, dispatched + 1s * Int(sent_after))
  expect sent.size == 3 and sent == unsent(state, dispatched)
  for message in sent {
    arrives = time_after(message.text, "Set off by ", offset) + 1m * Int(travel[message.person])
    expect departs.at - 1m < arrives <= departs.at
    expect arrives == time_after(message.text, "The boat leaves Quay at ", offset)
  }
}
