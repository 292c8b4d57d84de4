import ./examples { crew, plan_of, start }
import ./plan

// Returns the names of those who are called.
fn search(edit state: Callout, after: Duration) -> Text {
  before = copy state.contacts
  _ = call_for_gaps(edit state, start + after)
  state
    .people_where(person => state.contacts[person] != before[person])
    .map(person => state.plan.roster[person].name)
    .join(" ")
}

// The crew leaves in two hours and only lacks a pilot. Pilot Pn is n minutes away, and the
// first of them is person 2.
fn short_of_a_pilot(minutes: [Int]) -> Callout {
  lines = [Text("Bo barrier 1"), "Cy Gaelic 1"] + minutes.map(n => "P{n} pilot {n}")
  var state = Callout.new("test", plan_of([crew("Alpha", 2h)], lines.map(line => line[..])))
  state.hear(0, :yes, start)
  state.hear(1, :yes, start)
  state
}

test "the nearest people are called for each gap, and nobody else" {
  var state = Callout.new(
    "test",
    plan_of(
      [crew("Alpha", 2h)],
      [
        "Ann pilot 30", "Bo pilot 20", "Cy pilot 10", "Di barrier 10", "Eve Gaelic 10",
        "Fay Polish 1", "Gus barrier 120",
      ],
    ),
  )
  expect search(edit state, 0s) == "Bo Cy Di Eve"
  expect search(edit state, 1s) == ""
}

test "a no, a missed call or two minutes of silence moves the search on" {
  var state = short_of_a_pilot([1, 2, 3, 4, 5, 6])
  expect search(edit state, 0s) == "P1 P2"
  state.hear(2, :no, start)
  expect search(edit state, 10s) == "P3"
  state.hear(4, :unanswered, start + 20s)
  expect search(edit state, 20s) == "P4"
  expect search(edit state, 2m) == "P5"
}

test "a yes ends the search, and a withdrawal starts it again" {
  var state = short_of_a_pilot([1, 2, 3, 4])
  expect search(edit state, 0s) == "P1 P2"
  state.hear(2, :yes, start)
  expect search(edit state, 3m) == ""
  state.hear(2, :no, start)
  expect search(edit state, 4m) == "P3 P4"
}

test "the search widens as departure approaches" {
  for (after, calls) in [(59m, 2), (1h, 4), (90m, 8), (105m, 10)] {
    var state = short_of_a_pilot([1, 2, 3, 4, 5, 6, 7, 8, 9, 10])
    expect search(edit state, after).words().count() == calls
  }
}

test "someone far away is called before it's too late for them" {
  var state = short_of_a_pilot([1, 2, 3, 115])
  expect search(edit state, 0s) == "P1 P2"
  expect search(edit state, 1m + 1s) == "P115"
}

test "a pilot is called if that would free the only speaker" {
  var state = Callout.new(
    "test",
    plan_of([crew("Alpha", 2h)], ["Ann pilot Gaelic 10", "Bo barrier 10", "Cy pilot 10"]),
  )
  state.hear(0, :yes, start)
  state.hear(1, :yes, start)
  expect lineup.of_volunteers(state, start).missing(0) == [:speaker]
  expect search(edit state, 0s) == "Cy"
}

test "someone who doesn't pick up is called three times, five minutes apart" {
  var state = short_of_a_pilot([1]), called_at = List<Int>()
  for minute in 0..30 {
    if search(edit state, 1m * minute) == "P1" {
      called_at.push(minute)
      state.hear(2, :unanswered, start + 1m * minute)
    }
  }

  expect called_at == [0, 5, 10]
}

test "calls that never got through don't use up the three" {
  var state = short_of_a_pilot([1])
  for round in 0..10 { expect search(edit state, 2m * round) == "P1" }
  expect state.contacts[2].last_call?.number == 1
}

test "each empty seat has calls of its own" {
  var state = Callout.new(
    "test",
    plan_of(
      [plan.Crew { ..crew("Alpha", 2h), barrier_handlers: 2 }],
      ["A barrier 1", "B barrier 2", "C barrier 3", "D barrier 4", "E barrier 5"],
    ),
  )
  expect search(edit state, 0s) == "A B C D"
}

test "a missed call stays missed, though the gateway confirms it afterward" {
  var state = short_of_a_pilot([1, 2, 3])
  expect search(edit state, 0s) == "P1 P2"
  state.hear(2, :unanswered, start)
  state.note_call(2, 1, :ringing, start)
  expect search(edit state, 1s) == "P3"
}

test "each crew has calls of its own, by its own departure" {
  lines = [1, 2, 3, 4, 5, 6, 7, 58].map(n => "P{n} pilot {n}")
  var state = Callout.new(
    "test",
    plan_of([crew("Alpha", 3h), crew("Bravo", 1h)], lines.map(line => line[..])),
  )

  // Bravo has four and Alpha two, and P58 is nearly too far away for Bravo.
  expect search(edit state, 0s) == "P1 P2 P3 P4 P5 P6 P58"
}
