import ./examples { crew, plan_of, start }
import ./messages
import ./report
import ./round

// Alpha has Ann, Bo and Cy. Bravo can't sail, and Charlie and Delta are open. Di has accepted.
fn under_way() -> Callout {
  var state = Callout.new(
    "test",
    plan_of(
      [crew("Alpha", 1h), crew("Bravo", 2h, "Polish"), crew("Charlie", 4h), crew("Delta", 3h)],
      [
        "Ann pilot 10", "Bo barrier 10", "Cy Gaelic 10", "Di pilot 10", "Eve barrier 10",
        "Fay Gaelic 10",
      ],
    ),
  )
  for person in 0..4 { state.hear(person, :yes, start) }
  state.dispatch(0, [0, 1, 2], start)
  state.give_up(1, Shortage { missing: [:speaker], out_of_reach: [:speaker] })
  state
}

fn with_crews(state: Callout, take crews: List<Crew>, after: Duration = 0s) -> Revised {
  apply(state, Plan { ..state.latest_plan(), crews }, start + after)
}

fn Revised.crew_lines(self) -> Text {
  @lines.filter(line => not line.starts_with("Roster")).join(" ")
}

// ## Crews

test "crews are added, reopened, changed and called off" {
  crews: List<Crew> = [crew("Echo", 5h), crew("Bravo", 3h), crew("Alpha", 1h), crew("Delta", 6h)]
  revised = with_crews(under_way(), crews)
  expect revised.crew_lines()
    == "Added crew Echo. Reopened crew Bravo. Changed crew Delta. Called off crew Charlie."
  expect revised.state.latest_plan().crews == crews and revised.state.open_crews() == [1, 0, 3]
  expect report.crews(revised.state, start)[4].starts_with("Charlie was CALLED OFF.\n  Missing: ")
}

test "a dispatched crew that moves in the list keeps its members, and they their messages" {
  was = under_way()
  revised = with_crews(was, was.plan.crews.reversed())
  expect revised.state.crews[3] == was.crews[0]
  expect messages.unsent(revised.state, start) == messages.unsent(was, start)
}

test "crews are called off in the last plan's order, and only once" {
  first = with_crews(under_way(), [crew("Alpha", 1h)])
  expect first.crew_lines() == "Called off crew Charlie. Called off crew Delta."
  expect report.crews(first.state, start)[1].starts_with("Bravo CAN'T SAIL.")

  again = with_crews(first.state, [crew("Alpha", 1h)])
  expect again.crew_lines() == "" and again.state == first.state
  expect with_crews(again.state, [crew("Delta", 3h), crew("Alpha", 1h)]).crew_lines()
    == "Reopened crew Delta."
}

test "a crew isn't reopened if its departure in the new plan has passed" {
  (departs, after, lines) = each(
    (2h, 2h - 1us, "Reopened crew Bravo."),
    (2h, 2h, ""),
    (3h, 2h, "Reopened crew Bravo."),
    (1h, 1h, "Changed crew Bravo."),
  )
  var crews = copy under_way().plan.crews
  crews[1].departs.at = start + departs
  revised = with_crews(under_way(), crews, after)
  expect revised.crew_lines() == lines
  expect revised.state.is_open(1) == lines.starts_with("Reopened")
}

test "a name that only differs in case is the same crew's" {
  var crews = copy under_way().plan.crews
  crews[2].name = "CHARLIE"
  expect with_crews(under_way(), crews).crew_lines() == "Reopened crew Bravo. Changed crew CHARLIE."
}

test "a tie goes by the new plan's order" {
  roster: [Str] = ["Ann pilot 10", "Bo barrier 10", "Cy Gaelic 10"]
  var state = Callout.new("test", plan_of([crew("A", 1h), crew("B", 1h)], roster))
  for person in 0..3 { state.hear(person, :yes, start) }
  state = with_crews(state, [crew("B", 1h), crew("A", 1h)]).state
  _ = round.decide(edit state, start + 48m + 1s, true)
  expect report.crews(state, start)[0].starts_with("B is DISPATCHED")
}

fn reason_to_refuse(wanted: Plan) -> Text {
  _ = apply(under_way(), wanted, start) catch e { return e.reason }
  "none"
}

test "another incident is refused" {
  expect reason_to_refuse(Plan { ..under_way().plan, incident: "Skye spill" })
    == "the incident is Kyle spill, and not Skye spill"
}

test "a dispatched crew can't be left out or changed" {
  var wanted = copy under_way().plan
  alpha = wanted.crews.remove(0)
  expect reason_to_refuse(wanted) == "crew Alpha has been dispatched, so it can't be left out"

  wanted.crews.push(
    each(
      Crew { ..alpha, name: "ALPHA" },
      Crew { ..alpha, jetty: "Slip" },
      Crew { ..alpha, departs: plan.Departure { at: start + 2h } },
      Crew { ..alpha, departs: plan.Departure { at: start + 1h, offset: 60 } },
      Crew { ..alpha, barrier_handlers: 2 },
      Crew { ..alpha, language: "Polish" },
      Crew { ..alpha, pilot: "+0" },
      Crew { ..alpha, pilot: "+3" },
    )
  )
  expect reason_to_refuse(wanted) == "crew Alpha has been dispatched, so it can't be changed"
}

// ## People

fn newcomer(phone: Str) -> Responder { Responder { ..under_way().plan.roster[3], phone } }

test "people are matched by phone, and keep their answers, their calls and their messages" {
  var was = under_way(), wanted = copy was.plan
  was.start_call(4, start)
  wanted.roster[3].name = "Diana"
  wanted.roster[5] = newcomer("+9")
  wanted.roster.push(newcomer("+10"))
  wanted.roster.reverse()

  revised = apply(was, wanted, start)
  expect revised.lines == ["Reopened crew Bravo.", "Roster: 2 added, 1 changed, 1 removed."]
  expect revised.state.latest_plan() == wanted and revised.state.contacts[..5] == was.contacts[..5]
  expect report.person(revised.state, 3) == "Diana (+3)"
  expect messages.unsent(revised.state, start) == messages.unsent(was, start)
}

test "the roster is compared with the last plan's, so someone who comes back is added" {
  was = under_way()
  without = Plan { ..was.plan, roster: was.plan.roster[..3] }
  first = apply(was, without, start)
  expect first.lines.last() == "Roster: 0 added, 0 changed, 3 removed."
  expect apply(first.state, without, start).lines == ["Roster: 0 added, 0 changed, 0 removed."]

  back = apply(first.state, was.plan, start)
  expect back.lines == ["Roster: 3 added, 0 changed, 0 removed."]
  expect back.state.is_standing_by(3) and back.state.plan == was.plan
}

test "whoever is left out is stood down if they were called or accepted, and is never called" {
  var was = under_way()
  was.start_call(4, start)
  if each(false, true) { was.hear(4, :no, start) }
  roster = copy was.plan.roster[..3] + [newcomer("+9")]
  var state = apply(was, Plan { ..was.plan, roster }, start).state
  _ = round.decide(edit state, start, each(true, false))
  expect state.orders[3..6] == [:stand_down, :stand_down, none]
  expect state.contacts[5].last_call is none
}

test "a dispatched member has to keep their seat and their travel time, but may change otherwise" {
  var wanted = copy under_way().plan
  wanted.roster[0].name = "Anna"
  wanted.roster[0].skills.push(:barrier)
  wanted.roster[0].travel_minutes["Slip"] = 5
  expect reason_to_refuse(wanted) == "none"

  match each(0..6) {
    0 => _ = wanted.roster.remove(1)
    1 => wanted.roster[0].skills = [:barrier]
    2 => wanted.roster[1].skills = [:pilot]
    3 => wanted.roster[2].languages = ["Polish"]
    4 => wanted.roster[2].travel_minutes["Quay"] = each(9, 11)
    else => wanted.roster[2].travel_minutes.clear()
  }

  expect reason_to_refuse(wanted).starts_with("crew Alpha has been dispatched, so ")
}

// ## Recalls

// Alpha was called off. Everyone had accepted, and was told to stand down.
fn sent_home(pilots: Size) -> Callout {
  lines = [Text("Bo barrier 1"), "Cy Gaelic 1"] + List.filled_by(pilots, n => "P pilot {n + 1}")
  var state = Callout.new("test", plan_of([crew("Alpha", 2h)], lines.map(line => line[..])))
  for person in 0..state.orders.size {
    state.start_call(person, start)
    state.hear(person, :yes, start)
  }

  round.call_off(edit state, start)
  for person in 0..state.orders.size { state.note_told(person, start) }
  state
}

fn keys(state: Callout, now: Moment) -> Text {
  messages.unsent(state, now).map(message => message.key()).join(" ")
}

test "only as many are recalled as the gaps need, and the rest get nothing more" {
  var state = apply(sent_home(3), sent_home(3).plan, start).state
  _ = round.decide(edit state, start, true)
  expect keys(state, start) == "0-call-1-1 1-call-1-1 2-call-1-1 3-call-1-1"

  round.call_off(edit state, start)
  expect keys(state, start).count("-stand_down-1-1") == 4
  expect messages.unsent_to(state, 4, start) is none
}

test "someone who's stood down after a revision waits for the next, and then has new keys" {
  var state = sent_home(1)
  for recall in 1..=3 {
    expect not state.could_serve(2)
    state = apply(state, state.plan, start).state
    _ = round.decide(edit state, start, true)
    expect messages.unsent_to(state, 2, start)?.key() == "2-call-1-{recall}"
    round.call_off(edit state, start)
    for person in 0..3 { state.note_told(person, start) }
  }
}

test "a crew that's lost waiting for those who were sent home doesn't count their old yeses" {
  var state = apply(sent_home(1), sent_home(1).plan, start).state
  _ = round.decide(edit state, start + 1h + 58m + 1s, false)
  expect report.crews(state, start)[0].contains("Missing: pilot, barrier handler, Gaelic speaker\n")
  expect keys(state, start) == ""
}
