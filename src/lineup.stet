// A provisional seating of the open crews. It's worked out afresh whenever it's needed, so nobody
// is tied to a seat until their crew is dispatched.
import ./callout { Callout }
import ./crewing { Crewing }
import ./matching { Matching }
import ./plan { Plan, Role }

part proofs/lineup

// A kind of seat in a crew.
pub data Post { crew: Size, role: Role }

pub type Lineup {
  // The seats of each crew, in order of priority.
  crews: Map<Size, matching.Crew>,
  posts: List<Post>,
  seating: Matching,
  // The crews that it completes, for the claims to speak of.
  pub readonly complete: ProofOnly<Crewing>,
}
  claim every crew: Size {
    if @crews.get(crew) is some(run) { crew < @complete.size and run.first < run.end }
  }
  claim every crew, members in @complete {
    if @crews.get(crew) is some(run) {
      are_members(members, @seating.holders, run)
    } else {
      members.size == 0
    }
  }

// Seats the people who are standing by.
pub fn of_volunteers(state: Callout, now: Moment) -> Lineup {
  claim crewing.is_best(state, result.complete, now)
  claim crewing.spares_named_pilots(state, result.complete, now)

  open_crews = state.open_crews()
  volunteers = state.people_where(person => state.is_standing_by(person))
  prove every person: Size {
    volunteers.has(person) == (person < state.orders.size and state.is_standing_by(person))
  }

  lineup = Lineup.new(state.plan, open_crews, volunteers, now)
  prove every rival: Crewing {
    if crewing.is_possible(state, rival, now) {
      crewing.is_no_worse(state.plan, lineup.complete, rival)
    }
  }

  lineup
}

// Seats the volunteers afresh, as of `then`, in just the crews that it completes now.
pub fn Lineup.carried_on(self, state: Callout, then: Moment) -> Lineup {
  claim crewing.is_possible(state, result.complete, then)

  complete = state.open_crews().filter(crew => @members(crew) is not none)
  volunteers = state.people_where(person => state.is_standing_by(person))
  Lineup.new(state.plan, complete, volunteers, then)
}

// The rival only completes another of these crews by breaking up an earlier one.
pub spec fn keeps_order(crews: [Size], complete: Crewing, rival: Crewing) -> Bool {
  every at, crew in crews {
    if crewing.completes(rival, crew) and not crewing.completes(complete, crew) {
      any earlier in 0..at {
        crewing.completes(complete, crews[earlier]) and not crewing.completes(rival, crews[earlier])
      }
    }
  }
}

// The rival only spares another of these crews' named pilots by taking an earlier one's.
pub spec fn spares_in_order(
  wanted: Plan,
  crews: [Size],
  complete: Crewing,
  rival: Crewing,
  now: Moment,
) -> Bool {
  every at, crew in crews {
    if crewing.takes_pilot_of(wanted, crew, complete, rival, now) {
      any earlier in 0..at {
        crewing.takes_pilot_of(wanted, crews[earlier], rival, complete, now)
      }
    }
  }
}

pub fn Lineup.new(wanted: Plan, open_crews: [Size], people: [Size], now: Moment) -> Lineup {
  proved require open_crews.all_distinct(crew => crew)
  claim crewing.is_sound(wanted, result.complete, now) and crewing.draws_on(result.complete, people)
  claim every crew: Size {
    if crewing.completes(result.complete, crew) { open_crews.has(crew) }
  }

  claim every rival: Crewing {
    if crewing.is_sound(wanted, rival, now) and crewing.draws_on(rival, people) {
      keeps_order(open_crews, result.complete, rival)
    }
  }

  claim every rival: Crewing {
    if crewing.is_sound(wanted, rival, now)
        and crewing.draws_on(rival, people)
        and crewing.completes_as_many(rival, result.complete)
        and wanted.roster.all_distinct(responder => responder.phone) {
      spares_in_order(wanted, open_crews, result.complete, rival, now)
    }
  }

  var crews = Map<Size, matching.Crew>(), posts = List<Post>(), seats = List<matching.Seat>()
  for at, crew in open_crews {
    invariant crews.keys() == open_crews[..at]
    invariant matching.are_apart(crews.values())
    invariant every run in crews.values() { run.end <= seats.size }
    invariant is_laid_out(wanted, people, now, crews, posts, seats)

    spec earlier_posts = posts
    spec earlier_seats = seats
    first = seats.size
    by_role = Role.all.map(role => candidates(wanted, Post { crew, role }, people, now))
    for seat in 0..wanted.crews[crew].seat_count() {
      invariant seats.size == first + seat and posts.size == seats.size
      invariant every done in 0..first {
        posts[done] == earlier_posts[done] and seats[done] == earlier_seats[done]
      }

      invariant every done in first..seats.size {
        posts[done].crew == crew
          and stands_for(seats[done], wanted, people, crew, done - first, now)
      }

      role = wanted.crews[crew].role_of(seat)
      posts.push(Post { crew, role })
      is_named = role is :pilot and wanted.crews[crew].pilot is not none
      seats.push(matching.Seat { candidates: by_role[Int(role)], is_named })
    }

    crews[crew] = matching.Crew { first, end: seats.size }
  }

  spec row = seats
  seating = matching.fill(crews.values(), seats, wanted.roster.size)
  lineup = Lineup { complete: proof_only(by_crew(wanted, crews, seating)), seating, crews, posts }
  proof seating_is_sound(wanted, people, now, lineup, row)
  spec runs = lineup.crews.values()
  prove every at, crew in open_crews {
    lineup.crews.get(crew) == runs[at]
      and matching.is_complete(lineup.seating.holders, runs[at])
        == crewing.completes(lineup.complete, crew)
  }

  prove every rival: Crewing {
    if crewing.is_sound(wanted, rival, now) and crewing.draws_on(rival, people) {
      keeps_order(open_crews, lineup.complete, rival)
    }
  } by {
    rival_is_a_seating(wanted, people, now, lineup, row, rival)
    prove every at, crew in open_crews {
      matching.is_complete(in_a_row(rival, lineup.crews, lineup.posts), runs[at])
        == crewing.completes(rival, crew)
    }
  }

  proof seating_spares_pilots(wanted, people, now, lineup, row)
  lineup
}

// Those of `people` who could fill the post, nearest first.
pub fn candidates(wanted: Plan, post: Post, people: [Size], now: Moment) -> List<Size> {
  claim every person: Size {
    result.has(person)
      == (people.has(person)
        and person < wanted.roster.size
        and wanted.roster[person].can_fill(wanted.crews[post.crew], post.role, now))
  }

  crew = wanted.crews[post.crew]
  var found = List<(Duration, Size)>()
  for at, person in people {
    invariant every other: Size {
      (any pair in found { pair.1 == other })
        == (people[..at].has(other)
          and other < wanted.roster.size
          and wanted.roster[other].can_fill(crew, post.role, now))
    }

    responder = wanted.roster[person]
    if responder.can_fill(crew, post.role, now) and responder.travel_time(crew) is some(travel) {
      found.push((travel, person))
    }
  }

  found.sorted().map(((_, person)) => person)
}

fn Lineup.seats_of(self, crew: Size) -> matching.Crew {
  @crews.get(crew) else panic("the crew is in this lineup")
}

// The person in each seat, or none if the crew isn't complete.
pub fn Lineup.members(self, crew: Size) -> List<Size>? {
  claim (result is not none) == crewing.completes(@complete, crew)
  claim if result is some(seated) { seated == @complete[crew] }

  seats = @seats_of(crew)
  var members = List<Size>()
  for holder in @seating.holders[seats.first..seats.end] { members.push(try holder) }
  members
}

pub fn Lineup.missing(self, crew: Size) -> List<Role> {
  claim result.is_empty() == crewing.completes(@complete, crew)

  seats = @seats_of(crew)
  var roles = List<Role>()
  for seat in seats.first..seats.end {
    invariant roles.is_empty()
      == every done in seats.first..seat { matching.is_filled(@seating.holders, done) }

    if @seating.holders[seat] is none { roles.push(@posts[seat].role) }
  }

  roles
}

fn Lineup.empty_seats(self) -> List<Size> {
  var empty = List<Size>()
  for seat, holder in @seating.holders {
    if holder is none { empty.push(seat) }
  }

  empty
}

// The crews that are short, and those with a member who could make way toward one that is.
pub fn Lineup.unsettled_crews(self) -> Set<Size> {
  Set.of(@seating.openings(@empty_seats()).map(seat => @posts[seat].crew))
}

// The empty seats of one post, and the posts in which a newcomer would get one of them filled.
pub data Gap { crew: Size, seats: Size, openings: List<Post> }

// The gaps in order of priority. Each one's own post is the first of its openings.
pub fn Lineup.gaps(self) -> List<Gap> {
  var gaps = List<Gap>()
  for seats in @empty_seats().chunks_by(seat => @posts[seat]) {
    openings = Set.of(@seating.openings(seats).map(seat => @posts[seat])).keys()
    gaps.push(Gap { crew: @posts[seats[0]].crew, seats: seats.size, openings })
  }

  gaps
}
