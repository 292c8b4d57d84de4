// Seats people in crews. People and seats are just numbers here, and there are no clocks or skills.
part proofs/matching

// `candidates` are the people who could take the seat, with the preferred ones first. A seat that
// `is_named` is meant for one person.
pub data Seat { candidates: List<Size>, is_named: Bool = false }

// A crew is the seats `first..end`.
pub data Crew { first: Size, end: Size }

pub spec fn are_apart(crews: [Crew]) -> Bool {
  every at, crew in crews {
    every earlier in 0..at { crews[earlier].end <= crew.first }
  }
}

pub type Matching {
  seats: List<Seat>,
  // For each seat, the first of the run of seats that have the same candidates.
  first_alike: List<Size>,
  pub readonly holders: List<Size?>,
  seat_of: List<Size?>,
}
  claim @holders.size == @seats.size
  claim are_alike(@seats, @first_alike) and @first_alike.size == @seats.size
  claim every seat, holder in @holders {
    if holder is some(person) {
      @seats[seat].candidates.has(person) and person < @seat_of.size and @seat_of[person] == seat
    }
  }
  claim every person, held in @seat_of {
    if held is some(seat) { seat < @holders.size and @holders[seat] == person }
  }
  claim every method { @seats == old @seats }

// Each holder is one of their seat's candidates, and has no other seat.
pub spec fn is_seating(seats: [Seat], holders: [Size?]) -> Bool {
  holders.size == seats.size and every seat, holder in holders {
    if holder is some(person) {
      seats[seat].candidates.has(person) and every earlier in 0..seat { holders[earlier] != person }
    }
  }
}

pub spec fn is_filled(holders: [Size?], seat: Int) -> Bool {
  0 <= seat < holders.size and holders[seat] is not none
}

pub spec fn is_complete(holders: [Size?], crew: Crew) -> Bool {
  every seat in crew.first..crew.end { is_filled(holders, seat) }
}

spec fn is_vacant(holders: [Size?], crew: Crew) -> Bool {
  every seat in crew.first..crew.end { not is_filled(holders, seat) }
}

// A crew is only left short if no seating completes it along with the complete crews before it.
pub spec fn is_fair(seats: [Seat], crews: [Crew], holders: [Size?]) -> Bool {
  every rival: List<Size?> {
    every at, crew in crews {
      if is_seating(seats, rival) and is_complete(rival, crew) and not is_complete(holders, crew) {
        any earlier in 0..at {
          is_complete(holders, crews[earlier]) and not is_complete(rival, crews[earlier])
        }
      }
    }
  }
}

// A named seat before `end` is only left empty if no seating fills it along with the complete crews
// and the named seats that are filled before it.
pub spec fn favors_named(seats: [Seat], crews: [Crew], holders: [Size?], end: Int) -> Bool {
  every rival: List<Size?> {
    if is_seating(seats, rival) and completes_as_many(crews, rival, holders) {
      every at, seat in seats {
        if at < end and seat.is_named and is_filled(rival, at) and not is_filled(holders, at) {
          any earlier in 0..at {
            seats[earlier].is_named
              and is_filled(holders, earlier)
              and not is_filled(rival, earlier)
          }
        }
      }
    }
  }
}

pub spec fn completes_as_many(crews: [Crew], rival: [Size?], holders: [Size?]) -> Bool {
  every crew in crews { is_complete(rival, crew) or not is_complete(holders, crew) }
}

// Completes each crew, in the order given, unless that would break up an earlier one. Next it fills
// the named seats, which keeps their people out of those crews. Then it fills as many of the other
// seats as can be filled, so that the gaps are only those that new people are needed for.
pub fn fill(crews: [Crew], take seats: List<Seat>, people: Size) -> Matching {
  proved require are_apart(crews)
  claim is_seating(old seats, result.holders)
  claim is_fair(old seats, crews, result.holders)
  claim favors_named(old seats, crews, result.holders, old seats.size)

  var matching = Matching.new(seats, people)
  for at, crew in crews {
    invariant every seat in 0..matching.holders.size {
      if is_filled(matching.holders, seat) {
        any earlier in 0..at {
          crews[earlier].first <= seat < crews[earlier].end
            and is_complete(matching.holders, crews[earlier])
        }
      }
    }

    invariant is_fair(matching.seats, crews[..at], matching.holders)

    matching.fill_all_or_none(crew)
  }

  spec completed = matching.holders
  for seat in 0..matching.seats.size {
    invariant keeps_filled(matching.holders, completed)
    invariant every other, listed in matching.seats {
      if is_filled(matching.holders, other) {
        is_filled(completed, other) or (other < seat and listed.is_named)
      }
    }

    invariant favors_named(matching.seats, crews, matching.holders, seat)

    if matching.seats[seat].is_named and matching.holders[seat] is none {
      _ = matching.fill_seat(seat)
    }
  }

  for crew in crews {
    for seat in crew.first..crew.end {
      // If the seat before is just the same and couldn't be filled, then nor can this one.
      if matching.first_alike[seat] < seat and matching.holders[seat - 1] is none { continue }
      if matching.holders[seat] is none { _ = matching.fill_seat(seat) }
    }
  }

  matching
}

pub fn Matching.new(take seats: List<Seat>, people: Size) -> Matching {
  Matching {
    first_alike: find_first_alike(seats),
    holders: List<Size?>.filled(seats.size, none),
    seat_of: List<Size?>.filled(people, none),
    seats,
  }
}

fn find_first_alike(seats: [Seat]) -> List<Size> {
  claim are_alike(seats, result) and result.size == seats.size

  var firsts = List<Size>()
  for at, seat in seats {
    firsts.push(if at > 0 and seat == seats[at - 1] { firsts[at - 1] } else { at })
  }

  firsts
}

// Returns whether the crew can be completed with every other filled seat staying filled. If it
// can't, it's left vacant.
pub fn Matching.reseat(edit self, crew: Crew) -> Bool {
  @vacate_all(crew)
  @fill_all_or_none(crew)
  @holders[crew.first..crew.end].all(holder => holder is not none)
}

fn Matching.fill_all_or_none(edit self, crew: Crew) {
  proved require is_vacant(@holders, crew)
  claim is_complete(@holders, crew) or is_vacant(@holders, crew)
  claim every rival: List<Size?> {
    if is_seating(@seats, rival)
        and keeps_filled(rival, old @holders)
        and is_complete(rival, crew) {
      is_complete(@holders, crew)
    }
  }

  claim every seat in 0..@seats.size {
    crew.first <= seat < crew.end or is_filled(@holders, seat) == is_filled(old @holders, seat)
  }

  for seat in crew.first..crew.end {
    invariant every other in 0..@seats.size {
      is_filled(@holders, other) == (is_filled(old @holders, other) or crew.first <= other < seat)
    }

    if @fill_seat(seat) { continue }
    for filled in crew.first..seat { @vacate(filled) }
    return
  }
}

// Fills an empty seat, if need be by moving people along a chain of seats that ends at someone
// free. Every seat that was filled stays filled.
fn Matching.fill_seat(edit self, gap: Size) -> Bool {
  proved require not is_filled(@holders, gap)
  claim every seat in 0..@holders.size {
    is_filled(@holders, seat) == (is_filled(old @holders, seat) or (result and seat == gap))
  }

  claim every rival: List<Size?> {
    if is_seating(@seats, rival) and keeps_filled(rival, old @holders) and is_filled(rival, gap) {
      result
    }
  }

  search = @search_from([gap])
  var (seat, person) = search.free_person else {
    prove every rival: List<Size?> {
      if is_seating(@seats, rival) and keeps_filled(rival, @holders) { not is_filled(rival, gap) }
    } by {
      too_few_candidates(self, search.reached, gap, rival)
    }

    return false
  }

  loop {
    // `person` has left their old seat, and the rest of the chain hasn't moved yet.
    invariant @holders.size == @seats.size and @seat_of.size == old @seat_of.size
    invariant seat < @seats.size
      and search.reached.has(seat)
      and @seats[seat].candidates.has(person)
    invariant every other, holder in @holders {
      (holder is none) == ((old @holders)[other] is none)
        and (if search.depth[other] <= search.depth[seat] { holder == (old @holders)[other] })
    }

    invariant every other, holder in @holders {
      if holder is some(seated) {
        seated != person
          and @seats[other].candidates.has(seated)
          and seated < @seat_of.size
          and @seat_of[seated] == other
      }
    }

    invariant every seated, held in @seat_of {
      if seated != person and held is some(other) {
        other < @holders.size and @holders[other] == seated
      }
    }

    displaced = replace(edit @holders[seat], person)
    @seat_of[person] = seat
    person = displaced else return true
    seat = search.moves_to[seat] else panic("the search reached this seat from another")
  }
}

pub fn Matching.vacate_all(edit self, crew: Crew) {
  claim is_vacant(@holders, crew)

  for seat in crew.first..crew.end { @vacate(seat) }
}

fn Matching.vacate(edit self, seat: Size) {
  if @holders[seat].take() is some(person) { @seat_of[person] = none }
}

data Search {
  // The gaps, and then the seats whose holders could make way toward one, by the fewest moves.
  reached: List<Size>,
  // For each of those but the gaps, the seat that its holder would move to.
  moves_to: List<Size?>,
  // A seat that was reached, and someone without a seat who could take it.
  free_person: (Size, Size)? = none,
  // Each move is to a seat of less depth, so a chain can't come back on itself.
  depth: ProofOnly<List<Int>>,
}

fn Matching.search_from(self, gaps: [Size]) -> Search {
  proved require every gap in gaps { not is_filled(@holders, gap) }
  claim @leads_to(result, gaps)
  claim if result.free_person is some((seat, person)) {
    seat < @seats.size
      and result.reached.has(seat)
      and @seats[seat].candidates.has(person)
      and not is_filled(@seat_of, person)
  }

  claim if gaps.all_distinct(gap => gap) { result.reached.all_distinct(seat => seat) }
  claim gaps.is_prefix_of(result.reached)
  claim if result.free_person is none {
    every seat in result.reached { @has_candidates_in(seat, result.reached) }
  }

  var search = Search {
    reached: copy gaps,
    moves_to: List<Size?>.filled(@seats.size, none),
    depth: proof_only(@seats.map(_ => 0)),
  }

  // Going through the same candidates for each of a big crew's seats would take minutes.
  var is_scanned = List.filled(@seats.size, false), next = 0
  while search.reached.get(next) is some(seat) {
    // The seats that are done have no candidate outside the search.
    invariant every done in 0..next {
      done < search.reached.size and @has_candidates_in(search.reached[done], search.reached)
    }

    invariant is_scanned.size == @seats.size and every first, is_done in is_scanned {
      if is_done { @has_candidates_in(first, search.reached) }
    }

    invariant 0 <= next and every depth in search.depth { depth <= next }

    next += 1
    if is_scanned[@first_alike[seat]] { continue }
    for at, person in @seats[seat].candidates {
      invariant every done in 0..at { @sits_in(@seats[seat].candidates[done], search.reached) }
      invariant @leads_to(search, gaps)
      invariant search.reached.has(seat) and search.depth[seat] < next

      held = @seat_of[person] else {
        search.free_person = (seat, person)
        return search
      }

      if search.moves_to[held] is none {
        search.moves_to[held] = seat
        search.reached.push(held)
        search.depth = proof_only(search.depth.with_item_at(held, next))
      }
    }

    is_scanned[@first_alike[seat]] = true
  }

  search
}

// The seats in which a newcomer would close one of these gaps: the gaps themselves, and then any
// whose holder could move over, directly or by moving others.
pub fn Matching.openings(self, gaps: [Size]) -> List<Size> {
  require gaps.all(gap => @holders[gap] is none)

  @search_from(gaps).reached
}
