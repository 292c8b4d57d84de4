// Why a search either finds a chain of moves that fills the gap, or shows that nothing could.
part of matching

spec fn keeps_filled(rival: [Size?], holders: [Size?]) -> Bool {
  every seat in 0..holders.size {
    if is_filled(holders, seat) { is_filled(rival, seat) }
  }
}

spec fn are_alike(seats: [Seat], firsts: [Size]) -> Bool {
  every seat, first in firsts {
    first <= seat and seat < seats.size and seats[first].candidates == seats[seat].candidates
  }
}

// From each seat that was reached, the moves lead to one of the gaps.
spec fn Matching.leads_to(self, search: Search, gaps: [Size]) -> Bool {
  search.moves_to.size == @seats.size
    and search.depth.size == @seats.size
    and (every seat in search.reached { gaps.has(seat) or is_filled(search.moves_to, seat) })
    and every seat, move in search.moves_to {
      if move is some(to) {
        to < @seats.size
          and search.reached.has(seat)
          and search.reached.has(to)
          and search.depth[to] < search.depth[seat]
          and @holders[seat] is some(person)
          and @seats[to].candidates.has(person)
      }
    }
}

// If every candidate for a group of seats is already in one of them, and one is still empty, they
// have fewer candidates than seats. So no seating fills them all.
proof fn too_few_candidates(matching: Matching, group: [Size], gap: Size, rival: [Size?]) {
  require group.all_distinct(seat => seat) and group.has(gap)
  require not is_filled(matching.holders, gap)
  require every seat in group { matching.has_candidates_in(seat, group) }
  require is_seating(matching.seats, rival)
  claim any seat in group { not is_filled(rival, seat) }

  if every seat in group { is_filled(rival, seat) } {
    held = group.map(
      seat => if rival.get(seat) is some(some(person))
          and matching.seat_of.get(person) is some(some(from)) {
        from
      } else {
        gap
      }
    )

    pigeonhole(held, seat => seat, group)
  }
}

spec fn Matching.has_candidates_in(self, seat: Size, group: [Size]) -> Bool {
  seat < @seats.size and every person in @seats[seat].candidates { @sits_in(person, group) }
}

spec fn Matching.sits_in(self, person: Size, group: [Size]) -> Bool {
  person < @seat_of.size and @seat_of[person] is some(seat) and group.has(seat)
}
