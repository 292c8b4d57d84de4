// Puts the waiting calls in order, so that the empty seats take turns at the gateway.
import ./callout { Callout }
import ./lineup { Gap, Post }
import ./plan { Plan }

// Of the calls that would help a seat, those of the lowest rank go first.
pub data WaitingCall { person: Size, rank: (Size, Int) }

data EmptySeat { post: Post, number: Size }

// The order is made afresh each round, and the gateway may take fewer calls in a round than there
// are empty seats. So this remembers whose turn is next.
pub type Turns {
  // By person, the seat that their call was last lined up for.
  seat_of: Map<Size, EmptySeat> = Map(),
  // How many calls had been tried, as of each seat's latest.
  last_turn: Map<EmptySeat, Int> = Map(),
  tries: Int = 0,
}

pub fn Turns.new() -> Turns { Turns {} }

// A try uses up its seat's turn even if it fails, or a few hopeless calls could keep out the rest.
pub fn Turns.note_try(edit self, person: Size) {
  seat = @seat_of.get(person) else return
  @tries += 1
  @last_turn[seat] = @tries
}

// Returns each person's place in line. It leaves out those who couldn't help an empty seat.
pub fn Turns.line_up(
  edit self,
  wanted: Plan,
  gaps: [Gap],
  calls: [WaitingCall],
  now: Moment,
) -> Map<Size, Size> {
  var seats = List<(Size, EmptySeat)>()
  for at, gap in gaps {
    for number in 0..gap.seats {
      seats.push((at, EmptySeat { post: gap.openings[0], number }))
    }
  }

  var queue = Deque.of(seats.sorted_by(((_, seat)) => (@last_turn.get(seat) else 0, seat.number)))
  ranked = calls.sorted_by(call => call.rank)
  var pools = ranked.chunks_by(call => call.rank).map(same => Pool.new(wanted, gaps, same))
  var places = Map<Size, Size>()
  @seat_of.clear()
  while places.size < calls.size and queue.pop_front() is some((gap, seat)) {
    for edit pool in pools {
      person = pool.take_for(wanted, gaps, gap, now) else continue
      places[person] = places.size
      @seat_of[person] = seat
      queue.push_back((gap, seat))
      break
    }
  }

  places
}

// The people whose calls have one rank. A list for each post would take seconds in a large callout,
// so the posts at a jetty share one.
type Pool {
  // Nearest first.
  by_jetty: Map<Text, List<(u16, Size)>>,
  is_taken: List<Bool>,
  // How far each post has got in its jetty's list, and each gap in its openings.
  people_passed: Map<Post, Size> = Map(),
  openings_passed: List<Size>,
}

fn Pool.new(wanted: Plan, gaps: [Gap], calls: [WaitingCall]) -> Pool {
  var by_jetty = Map<Text, List<(u16, Size)>>()
  for call in calls {
    for jetty, minutes in wanted.roster[call.person].travel_minutes {
      by_jetty.get_or_insert(jetty, []).push((minutes, call.person))
    }
  }

  for _, edit people in by_jetty { people.sort() }
  Pool {
    by_jetty,
    is_taken: List.filled(wanted.roster.size, false),
    openings_passed: List.filled(gaps.size, Size(0)),
  }
}

fn Pool.take_for(edit self, wanted: Plan, gaps: [Gap], gap: Size, now: Moment) -> Size? {
  while gaps[gap].openings.get(@openings_passed[gap]) is some(post) {
    if @take_nearest(wanted, post, now) is some(person) { return person }
    @openings_passed[gap] += 1
  }

  none
}

fn Pool.take_nearest(edit self, wanted: Plan, post: Post, now: Moment) -> Size? {
  crew = wanted.crews[post.crew]
  people = try @by_jetty.get(crew.jetty)
  edit passed = @people_passed.get_or_insert(post, 0)
  while people.get(passed) is some((_, person)) {
    passed += 1
    if not @is_taken[person] and wanted.roster[person].can_fill(crew, post.role, now) {
      @is_taken[person] = true
      return person
    }
  }

  none
}
