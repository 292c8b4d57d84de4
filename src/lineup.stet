// A provisional seating of the open crews. It's worked out afresh whenever it's needed, so nobody
// is tied to a seat until their crew is dispatched.
import ./callout { Callout }
import ./matching { Matching }
import ./plan { Plan, Role }

// A kind of seat in a crew.
pub data Post { crew: Size, role: Role }

pub type Lineup {
  // The seats of each crew, in order of priority.
  crews: Map<Size, matching.Crew>,
  posts: List<Post>,
  seating: Matching,
}

// Seats the people who are standing by.
pub fn of_volunteers(state: Callout, now: Moment) -> Lineup {
  Lineup.new(
    state.plan,
    state.open_crews(),
    state.people_where(person => state.is_standing_by(person)),
    now,
  )
}

pub fn Lineup.new(wanted: Plan, open_crews: [Size], people: [Size], now: Moment) -> Lineup {
  proved require open_crews.all_distinct(crew => crew)

  var crews = Map<Size, matching.Crew>(), posts = List<Post>(), seats = List<matching.Seat>()
  for at, crew in open_crews {
    invariant crews.keys() == open_crews[..at]
    invariant matching.are_apart(crews.values())
    invariant every span in crews.values() { span.end <= seats.size }

    first = seats.size
    by_role = Role.all.map(role => candidates(wanted, Post { crew, role }, people, now))
    for seat in 0..wanted.crews[crew].seat_count() {
      role = wanted.crews[crew].role_of(seat)
      posts.push(Post { crew, role })
      seats.push(matching.Seat { candidates: by_role[Int(role)] })
    }

    crews[crew] = matching.Crew { first, end: seats.size }
  }

  Lineup { seating: matching.fill(crews.values(), seats, wanted.roster.size), crews, posts }
}

// Those of `people` who could fill the post, nearest first.
pub fn candidates(wanted: Plan, post: Post, people: [Size], now: Moment) -> List<Size> {
  crew = wanted.crews[post.crew]
  var found = List<(Duration, Size)>()
  for person in people {
    responder = wanted.roster[person]
    if responder.can_fill(crew, post.role, now) and responder.travel_time(crew) is some(travel) {
      found.push((travel, person))
    }
  }

  found.sorted().map(((_, person)) => person)
}

fn Lineup.seats_of(self, crew: Size) -> matching.Crew {
  @crews.get(crew) else panic("the crew is in this lineup")
}

// The person in each seat, or none if the crew isn't complete.
pub fn Lineup.members(self, crew: Size) -> List<Size>? {
  seats = @seats_of(crew)
  var members = List<Size>()
  for holder in @seating.holders[seats.first..seats.end] { members.push(try holder) }
  members
}

pub fn Lineup.missing(self, crew: Size) -> List<Role> {
  seats = @seats_of(crew)
  var roles = List<Role>()
  for seat in seats.first..seats.end {
    if @seating.holders[seat] is none { roles.push(@posts[seat].role) }
  }

  roles
}

fn Lineup.empty_seats(self) -> List<Size> {
  var empty = List<Size>()
  for seat, holder in @seating.holders {
    if holder is none { empty.push(seat) }
  }

  empty
}

// The crews that are short, and those with a member who could make way toward one that is.
pub fn Lineup.unsettled_crews(self) -> Set<Size> {
  Set.of(@seating.openings(@empty_seats()).map(seat => @posts[seat].crew))
}

// The empty seats of one post, and the posts in which a newcomer would get one of them filled.
pub data Gap { crew: Size, seats: Size, openings: List<Post> }

// The gaps in order of priority. Each one's own post is the first of its openings.
pub fn Lineup.gaps(self) -> List<Gap> {
  var gaps = List<Gap>()
  for seats in @empty_seats().chunks_by(seat => @posts[seat]) {
    openings = Set.of(@seating.openings(seats).map(seat => @posts[seat])).keys()
    gaps.push(Gap { crew: @posts[seats[0]].crew, seats: seats.size, openings })
  }

  gaps
}
