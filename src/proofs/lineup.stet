// The matching numbers all the seats in one row. These lemmas carry its claims over to the crews.
part of lineup

// Each crew has its own run of the row, and each seat's candidates are the people who fit it.
spec fn is_laid_out(
  wanted: Plan,
  people: [Size],
  now: Moment,
  crews: Map<Size, matching.Crew>,
  posts: [Post],
  seats: [matching.Seat],
) -> Bool {
  posts.size == seats.size
    and (every crew: Size {
      if crews.get(crew) is some(run) {
        crew < wanted.crews.size
          and run.end == run.first + wanted.crews[crew].barrier_handlers + 2
          and run.end <= seats.size
          and every seat in run.first..run.end { posts[seat].crew == crew }
      }
    })
    and every seat, post in posts {
      crews.get(post.crew) is some(run)
        and run.first <= seat < run.end
        and stands_for(seats[seat], wanted, people, post.crew, seat - run.first, now)
    }
}

spec fn stands_for(
  listed: matching.Seat,
  wanted: Plan,
  people: [Size],
  crew: Int,
  seat: Int,
  now: Moment,
) -> Bool {
  listed.is_named == (seat == 0 and wanted.crews.get(crew) is some(boat) and boat.pilot is not none)
    and every person: Size {
      listed.candidates.has(person)
        == (people.has(person) and callout.fits(wanted, person, crew, seat, now))
    }
}

// `members` are the holders of that run of seats if it's complete, and otherwise nobody.
spec fn are_members(members: [Size], holders: [Size?], run: matching.Crew) -> Bool {
  if matching.is_complete(holders, run) {
    members.size == run.end - run.first and every seat, person in members {
      holders.get(run.first + seat) is some(holder) and holder == person
    }
  } else {
    members.size == 0
  }
}

spec fn by_crew(wanted: Plan, crews: Map<Size, matching.Crew>, seating: Matching) -> Crewing {
  claim result.size == wanted.crews.size
  claim every crew, members in result {
    members.size <= seating.holders.size
      and if crews.get(crew) is some(run) and run.first < run.end <= seating.holders.size {
        are_members(members, seating.holders, run)
      } else {
        members.size == 0
      }
  }

  range_list(0, wanted.crews.size).map(crew => {
    if crews.get(crew) is some(run)
        and run.first < run.end <= seating.holders.size
        and matching.is_complete(seating.holders, run) {
      seating.holders[run.first..run.end].map(holder => holder else 0)
    } else {
      []
    }
  })
}

proof fn seating_is_sound(
  wanted: Plan,
  people: [Size],
  now: Moment,
  lineup: Lineup,
  seats: [matching.Seat],
) {
  require is_laid_out(wanted, people, now, lineup.crews, lineup.posts, seats)
  require matching.is_seating(seats, lineup.seating.holders)
  require lineup.complete.size == wanted.crews.size
  claim crewing.is_sound(wanted, lineup.complete, now) and crewing.draws_on(lineup.complete, people)

  prove every crew, members in lineup.complete {
    every seat, person in members {
      lineup.crews.get(crew) is some(run)
        and run.first + seat < run.end
        and lineup.posts[run.first + seat].crew == crew
        and lineup.seating.holders[run.first + seat] == person
        and seats[run.first + seat].candidates.has(person)
    }
  }
}

// The holders that a crewing would give the row of seats.
spec fn in_a_row(rival: Crewing, crews: Map<Size, matching.Crew>, posts: [Post]) -> [Size?] {
  claim result.size == posts.size

  range_list(0, posts.size).map(seat => {
    if posts.get(seat) is some(post)
        and crews.get(post.crew) is some(run)
        and rival.get(post.crew) is some(members) {
      members.get(seat - run.first)
    } else {
      none
    }
  })
}

proof fn rival_is_a_seating(
  wanted: Plan,
  people: [Size],
  now: Moment,
  lineup: Lineup,
  seats: [matching.Seat],
  rival: Crewing,
) {
  require is_laid_out(wanted, people, now, lineup.crews, lineup.posts, seats)
  require crewing.is_sound(wanted, rival, now) and crewing.draws_on(rival, people)

  spec holders = in_a_row(rival, lineup.crews, lineup.posts)
  claim matching.is_seating(seats, holders)
  claim every crew: Size {
    if lineup.crews.get(crew) is some(run) {
      matching.is_complete(holders, run) == crewing.completes(rival, crew)
    }
  }

  prove every crew: Size {
    if lineup.crews.get(crew) is some(run) {
      matching.is_filled(holders, run.first) == crewing.completes(rival, crew)
    }
  }
}

proof fn seating_spares_pilots(
  wanted: Plan,
  people: [Size],
  now: Moment,
  lineup: Lineup,
  seats: [matching.Seat],
) {
  require is_filled_by_the_rules(wanted, people, now, lineup, seats)
  claim every rival: Crewing {
    if is_rival_to(lineup, wanted, people, now, rival) {
      spares_in_order(wanted, lineup.crews.keys(), lineup.complete, rival, now)
    }
  } by {
    prove every at, crew in lineup.crews.keys() {
      every person in 0..wanted.roster.size {
        if crewing.is_named(wanted, person, crew, now)
            and crewing.seats(lineup.complete, person)
            and not crewing.seats(rival, person) {
          any earlier in 0..at {
            crewing.takes_pilot_of(
              wanted,
              lineup.crews.keys()[earlier],
              rival,
              lineup.complete,
              now,
            )
          }
        }
      }
    } by {
      rival_takes_an_earlier_pilot(wanted, people, now, lineup, seats, rival, at, person)
    }
  }
}

spec fn is_filled_by_the_rules(
  wanted: Plan,
  people: [Size],
  now: Moment,
  lineup: Lineup,
  seats: [matching.Seat],
) -> Bool {
  is_laid_out(wanted, people, now, lineup.crews, lineup.posts, seats)
    and matching.are_apart(lineup.crews.values())
    and matching.is_seating(seats, lineup.seating.holders)
    and matching.favors_named(seats, lineup.crews.values(), lineup.seating.holders, seats.size)
}

spec fn is_rival_to(
  lineup: Lineup,
  wanted: Plan,
  people: [Size],
  now: Moment,
  rival: Crewing,
) -> Bool {
  crewing.is_sound(wanted, rival, now)
    and crewing.draws_on(rival, people)
    and crewing.completes_as_many(rival, lineup.complete)
    and wanted.roster.all_distinct(responder => responder.phone)
}

// Seat the rival's crews, put the pilot whom it spares in their own seat, and leave anyone else
// whom it spares where the lineup has them. That has to empty an earlier named seat.
proof fn rival_takes_an_earlier_pilot(
  wanted: Plan,
  people: [Size],
  now: Moment,
  lineup: Lineup,
  seats: [matching.Seat],
  rival: Crewing,
  at: Size,
  pilot: Size,
) {
  require is_filled_by_the_rules(wanted, people, now, lineup, seats)
  require is_rival_to(lineup, wanted, people, now, rival)
  require at < lineup.crews.size and crewing.is_named(wanted, pilot, lineup.crews.keys()[at], now)
  require crewing.seats(lineup.complete, pilot) and not crewing.seats(rival, pilot)
  claim any earlier in 0..at {
    crewing.takes_pilot_of(wanted, lineup.crews.keys()[earlier], rival, lineup.complete, now)
  }

  crew = lineup.crews.keys()[at]
  own = lineup.crews.values()[at].first
  holders = lineup.seating.holders
  row = in_a_row(rival, lineup.crews, lineup.posts)
  rival_is_a_seating(wanted, people, now, lineup, seats, rival)
  prove lineup.crews.get(crew) == lineup.crews.values()[at]
  prove seats[own].is_named and lineup.posts[own].crew == crew
  prove every person: Size {
    if callout.fits(wanted, person, crew, 0, now) { person == pilot }
  }

  prove every seat, holder in holders {
    if holder is some(person) {
      crewing.seats(lineup.complete, person)
        == crewing.completes(lineup.complete, lineup.posts[seat].crew)
    }
  }

  prove every seat, holder in row {
    if holder is some(person) {
      crewing.seats(rival, person)
    } else {
      not crewing.completes(rival, lineup.posts[seat].crew)
    }
  }

  prove not crewing.completes(rival, crew)
  prove holders[own] is none
  prove seats[own].candidates.has(pilot)
  mixed = mix(row, holders, rival, own, pilot)
  prove matching.is_seating(seats, mixed)
  prove matching.completes_as_many(lineup.crews.values(), mixed, holders)
  prove any earlier in 0..own {
    seats[earlier].is_named
      and matching.is_filled(holders, earlier)
      and not matching.is_filled(mixed, earlier)
  }

  prove every earlier in 0..own { lineup.crews.keys()[..at].has(lineup.posts[earlier].crew) }
  prove any earlier in 0..own {
    crewing.takes_pilot_of(wanted, lineup.posts[earlier].crew, rival, lineup.complete, now)
  }
}

spec fn mix(row: [Size?], holders: [Size?], rival: Crewing, own: Int, pilot: Size) -> [Size?] {
  claim result.size == row.size

  range_list(0, row.size).map(seat => {
    if row.get(seat) is some(some(member)) { return some(member) }
    if seat == own { return some(pilot) }
    if holders.get(seat) is some(some(person)) and not crewing.seats(rival, person) {
      some(person)
    } else {
      none
    }
  })
}
