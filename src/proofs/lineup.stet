// The matching numbers all the seats in one row. These lemmas carry its claims over to the crews.
part of lineup

// Each crew has its own run of the row, and each seat's candidates are the people who fit it.
spec fn is_laid_out(
  wanted: Plan,
  people: [Size],
  now: Moment,
  crews: Map<Size, matching.Crew>,
  posts: [Post],
  seats: [matching.Seat],
) -> Bool {
  posts.size == seats.size
    and (every crew: Size {
      if crews.get(crew) is some(run) {
        crew < wanted.crews.size
          and run.end == run.first + wanted.crews[crew].barrier_handlers + 2
          and run.end <= seats.size
          and every seat in run.first..run.end { posts[seat].crew == crew }
      }
    })
    and every seat, post in posts {
      crews.get(post.crew) is some(run)
        and run.first <= seat < run.end
        and lists_all_who_fit(seats[seat], wanted, people, post.crew, seat - run.first, now)
    }
}

spec fn lists_all_who_fit(
  listed: matching.Seat,
  wanted: Plan,
  people: [Size],
  crew: Int,
  seat: Int,
  now: Moment,
) -> Bool {
  every person: Size {
    listed.candidates.has(person)
      == (people.has(person) and callout.fits(wanted, person, crew, seat, now))
  }
}

// `members` are the holders of that run of seats if it's complete, and otherwise nobody.
spec fn are_members(members: [Size], holders: [Size?], run: matching.Crew) -> Bool {
  if matching.is_complete(holders, run) {
    members.size == run.end - run.first and every seat, person in members {
      holders.get(run.first + seat) is some(holder) and holder == person
    }
  } else {
    members.size == 0
  }
}

spec fn by_crew(wanted: Plan, crews: Map<Size, matching.Crew>, seating: Matching) -> Crewing {
  claim result.size == wanted.crews.size
  claim every crew, members in result {
    members.size <= seating.holders.size
      and if crews.get(crew) is some(run) and run.first < run.end <= seating.holders.size {
        are_members(members, seating.holders, run)
      } else {
        members.size == 0
      }
  }

  range_list(0, wanted.crews.size).map(crew => {
    if crews.get(crew) is some(run)
        and run.first < run.end <= seating.holders.size
        and matching.is_complete(seating.holders, run) {
      seating.holders[run.first..run.end].map(holder => holder else 0)
    } else {
      []
    }
  })
}

proof fn seating_is_sound(
  wanted: Plan,
  people: [Size],
  now: Moment,
  lineup: Lineup,
  seats: [matching.Seat],
) {
  require is_laid_out(wanted, people, now, lineup.crews, lineup.posts, seats)
  require matching.is_seating(seats, lineup.seating.holders)
  require lineup.complete.size == wanted.crews.size
  claim crewing.is_sound(wanted, lineup.complete, now) and crewing.draws_on(lineup.complete, people)

  prove every crew, members in lineup.complete {
    every seat, person in members {
      lineup.crews.get(crew) is some(run)
        and run.first + seat < run.end
        and lineup.posts[run.first + seat].crew == crew
        and lineup.seating.holders[run.first + seat] == person
        and seats[run.first + seat].candidates.has(person)
    }
  }
}

// The holders that a crewing would give the row of seats.
spec fn in_a_row(rival: Crewing, crews: Map<Size, matching.Crew>, posts: [Post]) -> [Size?] {
  claim result.size == posts.size

  range_list(0, posts.size).map(seat => {
    if posts.get(seat) is some(post)
        and crews.get(post.crew) is some(run)
        and rival.get(post.crew) is some(members) {
      members.get(seat - run.first)
    } else {
      none
    }
  })
}

proof fn rival_is_a_seating(
  wanted: Plan,
  people: [Size],
  now: Moment,
  lineup: Lineup,
  seats: [matching.Seat],
  rival: Crewing,
) {
  require is_laid_out(wanted, people, now, lineup.crews, lineup.posts, seats)
  require crewing.is_sound(wanted, rival, now) and crewing.draws_on(rival, people)

  spec holders = in_a_row(rival, lineup.crews, lineup.posts)
  claim matching.is_seating(seats, holders)
  claim every crew: Size {
    if lineup.crews.get(crew) is some(run) {
      matching.is_complete(holders, run) == crewing.completes(rival, crew)
    }
  }

  prove every crew: Size {
    if lineup.crews.get(crew) is some(run) {
      matching.is_filled(holders, run.first) == crewing.completes(rival, crew)
    }
  }
}
