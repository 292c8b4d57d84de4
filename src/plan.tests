const sample = """
  \{"incident": "Kyle spill",
   "crews": [
    \{"name": "Alpha", "jetty": "North Quay", "departs": "2027-03-01T11:30:00+01:00",
     "barrier_handlers": 2, "language": "Gaelic"},
    \{"name": "Bravo", "jetty": "Ferry Slip", "departs": "2027-03-01T12:00:00Z",
     "barrier_handlers": 1, "language": "Polish"}],
   "roster": [
    \{"name": "Ann", "phone": "+441", "skills": ["pilot"], "languages": ["Gaelic"],
     "travel_minutes": \{"North Quay": 20}},
    \{"name": "Bo", "phone": "+442", "skills": ["barrier"], "travel_minutes": \{}}]}
  """

fn mistake_in(from: Str, to: Str) -> Text {
  _ = parse(sample.replace(from, to)) catch e { return "{e}" }
  "none"
}

test "a crew has a pilot, its barrier handlers and a speaker" {
  crew = parse(sample).crews[0]
  titles = List.filled_by(crew.seat_count(), seat => crew.title_of(crew.role_of(seat)))
  expect titles.join(", ") == "pilot, barrier handler, barrier handler, Gaelic speaker"
}

test "a departure is shown in the coordinator's own time" {
  departs = parse(sample).crews[0].departs
  expect "{departs.at}" == "2027-03-01T10:30:00.000Z"
  expect departs.local_time() == "11:30 on 1 March"
}

test "a language only qualifies someone for a crew that needs it" {
  plan = parse(sample)
  ann = plan.roster[0]
  expect ann.is_qualified(plan.crews[0], :pilot) and ann.is_qualified(plan.crews[0], :speaker)
  expect not ann.is_qualified(plan.crews[0], :barrier_handler)
  expect not ann.is_qualified(plan.crews[1], :speaker)
}

test "reaching a jetty takes the travel time and a minute's notice" {
  plan = parse(sample)
  (ann, alpha) = (plan.roster[0], plan.crews[0])
  expect ann.can_reach(alpha, alpha.departs.at - 21m)
  expect not ann.can_reach(alpha, alpha.departs.at - 21m + 1ms)
  expect not ann.can_reach(plan.crews[1], Moment.epoch())
}

test "a plan reads back as it was written" {
  plan = parse(sample)
  expect parse(json.encode(plan)) == plan
}

test "mistakes are named" {
  expect mistake_in("+442", "+441").contains("two responders have the phone number")
  expect mistake_in("+442", "+44 2").contains("must be + and then digits")
  expect mistake_in("Bravo", "alpha").contains("two crews are named")
  expect mistake_in(`["Gaelic"]`, `["gaelic"]`) == `"Gaelic" is also spelled "gaelic"`
  expect mistake_in(`"North Quay": 20`, `"North Quay ": 20`).contains("is also spelled")
  expect mistake_in(`"pilot"`, `"pilto"`).contains("roster[0].skills[0]")
  expect mistake_in(`"skills"`, `"skils"`).contains("skils")
  expect mistake_in(": 20", ": -20").contains("travel_minutes")
  expect mistake_in(`handlers": 2`, `handlers": 0`).contains("must be at least 1")
  expect mistake_in(":00+01:00", "").contains("must be a time such as")
  expect mistake_in("Ann", `A\nn`).contains("must be one line")
  expect parse(`{"incident": "x", "crews": [], "roster": []}`) fails Mistake.no_crews
}

fn mistake_with_pilot(value: Str) -> Text { mistake_in(`"Polish"`, `"Polish", "pilot": ` + value) }

test "a named pilot has to be on the roster, just as it writes the number" {
  expect mistake_with_pilot(each(`"+441"`, `"+442"`, "null")) == "none"

  number: Str = each("+443", "+44", "+44 1", "441", "+441 ", "Ann", "")
  expect mistake_with_pilot(json.quote(number))
    == "crew Bravo's pilot, \"{number}\", isn't on the roster"
}

test "all that a named pilot lacks is given" {
  plan = parse(sample.replace(`"Polish"`, `"Polish", "pilot": "+442"`))
  plan.check_pilots_are_able() catch e {
    expect "{e}"
      == `crew Bravo's pilot, "+442", lacks the pilot skill and has no travel time to Ferry Slip`
    return
  }

  panic("Bo can't pilot Bravo")
}
