// Works out which of the complete crews can't be held any longer. Short crews have no part in this,
// since a held crew mustn't be sent off to keep its members from them.
import ./callout { Callout }
import ./crewing
import ./lineup { Post }
import ./matching { Matching, Seat }
import ./plan { Plan, Role }

// A crew has two runs of seats. Only its present members fit those for going now, and anyone who'll
// still be in time fits those for waiting.
data Choice { going: matching.Crew, waiting: matching.Crew }

// `complete` has each crew with its members. Once the crews that this returns have gone, the others
// can all wait until `then`, and no one of those crews could have waited along with them.
pub fn overdue(
  state: Callout,
  complete: [(Size, List<Size>)],
  then: Moment,
) -> List<(Size, List<Size>)> {
  claim every each in result {
    complete.has(each) and not crewing.can_go(state.plan, each.0, each.1, then)
  }

  // Those who can wait as they are come first, so that they aren't broken up for the others.
  in_time = complete.filter(((crew, members)) => is_in_time(state.plan, crew, members, then))
  late = complete.filter(((crew, members)) => not is_in_time(state.plan, crew, members, then))
  volunteers = state.people_where(person => state.is_standing_by(person))

  var seats = List<Seat>(), choices = Map<Size, Choice>()
  for (crew, members) in in_time + late {
    by_role =
      Role.all.map(role => lineup.candidates(state.plan, Post { crew, role }, volunteers, then))
    choices[crew] = Choice {
      going: add_run(edit seats, members.size, seat => [members[seat]]),
      waiting: add_run(edit seats, members.size, seat => {
        by_role[Int(state.plan.crews[crew].role_of(seat))]
      }),
    }
  }

  going = choose_who_goes(Matching.new(seats, state.orders.size), choices)
  late.filter(((crew, _)) => going.has(crew))
}

fn is_in_time(wanted: Plan, crew: Size, members: [Size], then: Moment) -> Bool {
  members.all(person => wanted.roster[person].can_reach(wanted.crews[crew], then))
}

fn add_run(
  edit seats: List<Seat>,
  size: Size,
  candidates: fn(Size) -> List<Size>,
) -> matching.Crew {
  first = seats.size
  for seat in 0..size { seats.push(Seat { candidates: candidates(seat) }) }
  matching.Crew { first, end: seats.size }
}

fn choose_who_goes(take seating: Matching, choices: Map<Size, Choice>) -> List<Size> {
  // A crew that goes may take someone whom another was counting on, so the rest are tried again.
  var going = List<Size>()
  loop {
    for _, choice in choices { seating.vacate_all(choice.waiting) }
    for crew in going { _ = seating.reseat(choices[crew].going) }
    count = going.size
    for crew, choice in choices {
      if not going.has(crew) and not seating.reseat(choice.waiting) { going.push(crew) }
    }

    if going.size == count { break }
  }

  // A crew may only have failed for lack of someone whom one of those turned out not to use.
  loop {
    tried = replace(edit going, [])
    for crew in tried {
      seating.vacate_all(choices[crew].going)
      if seating.reseat(choices[crew].waiting) { continue }
      _ = seating.reseat(choices[crew].going)
      going.push(crew)
    }

    if going == tried { return going }
  }
}
