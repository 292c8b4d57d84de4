// Short ways to write plans, for the other tests.
import ./plan { Crew, Departure, Plan, Responder }

// 09:00 UTC on 1 March 2027, which is also when a scene begins.
pub const start = Moment.from_seconds(1_803_891_600)

// A crew of three, which leaves from "Quay" this long after the start.
pub fn crew(name: Str, departs_in: Duration, language: Str = "Gaelic") -> Crew {
  departs = Departure { at: start + departs_in }
  Crew { name, jetty: "Quay", departs, barrier_handlers: 1, language }
}

pub fn crew_at(jetty: Str, name: Str, departs_in: Duration) -> Crew {
  Crew { ..crew(name, departs_in), jetty }
}

// Each person is written as a name, their skills and languages, and their minutes to any jetty,
// as in "Ann pilot Gaelic 10", or to just some, as in "Bo barrier Kyle=5,Uig=10". The first one's
// phone number is +0.
pub fn plan_of(take crews: List<Crew>, people: [Str]) -> Plan {
  var roster = List<Responder>()
  for person, line in people {
    words = line.words().list()
    [name, .., minutes] = words else panic("a name and a time")
    var responder = Responder { name, phone: "+{person}", travel_minutes: Map() }
    for trip in minutes.split(',') {
      if trip.cut('=') is (jetty, some(number)) {
        responder.travel_minutes[jetty] = minutes_from(number)
      } else {
        for wanted in crews { responder.travel_minutes[wanted.jetty] = minutes_from(trip) }
      }
    }

    for ability in words[1..words.size - 1] {
      if plan.Skill.from_name(ability) is some(skill) {
        responder.skills.push(skill)
      } else {
        responder.languages.push(ability)
      }
    }

    roster.push(responder)
  }

  Plan { incident: "Kyle spill", crews, roster }
}

fn minutes_from(number: Str) -> u16 { u16(number.to_int() else panic("a number of minutes")) }
