// Seats people in crews. People and seats are just numbers here, and there are no clocks or skills.

// `candidates` are the people who could take the seat, with the preferred ones first.
pub data Seat { candidates: List<Size> }

// A crew is the seats `first..end`.
pub data Crew { first: Size, end: Size }

pub type Matching { seats: List<Seat>, pub readonly holders: List<Size?>, seat_of: List<Size?> }

// Completes each crew, in the order given, unless that would break up an earlier one. Then it fills
// as many of the other seats as can be filled, so that the gaps are only those that new people are
// needed for.
pub fn fill(crews: [Crew], take seats: List<Seat>, people: Size) -> Matching {
  holders = List<Size?>.filled(seats.size, none)
  var matching = Matching { seats, holders, seat_of: List<Size?>.filled(people, none) }
  for crew in crews { matching.fill_all_or_none(crew) }
  for crew in crews {
    for seat in crew.first..crew.end {
      if matching.holders[seat] is none { _ = matching.fill_seat(seat) }
    }
  }

  matching
}

fn Matching.fill_all_or_none(edit self, crew: Crew) {
  for seat in crew.first..crew.end {
    if @fill_seat(seat) { continue }
    for filled in crew.first..seat { @vacate(filled) }
    return
  }
}

// Fills an empty seat, if need be by moving people along a chain of seats that ends at someone
// free. Every seat that was filled stays filled.
fn Matching.fill_seat(edit self, gap: Size) -> Bool {
  search = @search_from([gap])
  var (seat, person) = search.free_person else return false
  loop {
    displaced = replace(edit @holders[seat], person)
    @seat_of[person] = seat
    person = displaced else return true
    seat = search.moves_to[seat] else panic("the search reached this seat from another")
  }
}

fn Matching.vacate(edit self, seat: Size) {
  if @holders[seat].take() is some(person) { @seat_of[person] = none }
}

data Search {
  // The gaps, and then the seats whose holders could make way toward one, by the fewest moves.
  reached: List<Size>,
  // For each of those but the gaps, the seat that its holder would move to.
  moves_to: List<Size?>,
  // A seat that was reached, and someone without a seat who could take it.
  free_person: (Size, Size)? = none,
}

fn Matching.search_from(self, gaps: [Size]) -> Search {
  var search = Search { reached: copy gaps, moves_to: List<Size?>.filled(@seats.size, none) }
  var next = 0
  while search.reached.get(next) is some(seat) {
    next += 1
    for person in @seats[seat].candidates {
      held = @seat_of[person] else {
        search.free_person = (seat, person)
        return search
      }

      if search.moves_to[held] is none {
        search.moves_to[held] = seat
        search.reached.push(held)
      }
    }
  }

  search
}

// The seats in which a newcomer would close one of these gaps: the gaps themselves, and then any
// whose holder could move over, directly or by moving others.
pub fn Matching.openings(self, gaps: [Size]) -> List<Size> {
  require gaps.all(gap => @holders[gap] is none)

  @search_from(gaps).reached
}
