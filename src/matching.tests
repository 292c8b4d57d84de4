// Each crew is a list of seats, and each seat a list of its candidates.
fn fill_crews(wanted: [List<List<Size>>]) -> Matching {
  var crews = List<Crew>(), seats = List<Seat>()
  for crew in wanted {
    crews.push(Crew { first: seats.size, end: seats.size + crew.size })
    for candidates in crew { seats.push(Seat { candidates }) }
  }

  fill(crews, seats, 6)
}

fn shown(matching: Matching) -> Text {
  matching.holders.map(holder => if holder is some(person) { "{person}" } else { "-" }).join(" ")
}

test "a versatile person moves to the seat that only they can take" {
  expect shown(fill_crews([[[0, 1]], [[0]]])) == "1 0"
  expect shown(fill_crews([[[0, 1], [1, 2], [0]]])) == "1 2 0"
}

test "the earlier crew gets someone whom both need" {
  expect shown(fill_crews([[[0], [1]], [[0], [2]]])) == "0 1 - 2"
}

test "a crew that can't be completed doesn't keep people from one that can" {
  expect shown(fill_crews([[[0], []], [[0], [2]]])) == "- - 0 2"
}

test "a gap can be closed from any seat whose holder could move toward it" {
  matching = fill_crews([[[0], [1], [2]], [[0]]])
  expect matching.openings([3]) == [3, 0]
}

// ## Against a search of every seating

type Person = Int where 0 <= it <= 5
type SmallCrew = List<List<Person>> where 1 <= it.size <= 3
type SmallCrews = List<SmallCrew> where it.size <= 3

// The most of these seats that can be filled without the people who are `taken`.
fn most_filled(seats: [List<Size>], taken: [Size] = []) -> Int {
  first = seats.first() else return 0
  var most = most_filled(seats[1..], taken)
  for person in 0..6 {
    if first.has(person) and not taken.has(person) {
      most = max(most, 1 + most_filled(seats[1..], copy taken + [person]))
    }
  }

  most
}

fn widened(crews: SmallCrews) -> List<List<List<Size>>> {
  crews.map(crew => crew.map(seat => seat.map(person => Size(person))))
}

fn check_against_every_seating(crews: [List<List<Size>>]) {
  holders = fill_crews(crews).holders
  var seats = List<List<Size>>(), completed = List<List<Size>>()
  for crew in crews {
    is_complete = holders[seats.size..seats.size + crew.size].all(holder => holder is not none)
    expect is_complete == (most_filled(completed + crew) == completed.size + crew.size)
    if is_complete { completed += crew }
    seats += crew
  }

  expect holders.count(holder => holder is not none) == most_filled(seats)
  for seat, holder in holders {
    person = holder else continue
    expect seats[seat].has(person) and holders.count(other => other == person) == 1
  }
}

test "crews are completed in order, and no more seats could be filled" (small: SmallCrews) {
  check_against_every_seating(widened(small))
}

type Post = Int where 0 <= it <= 2

test "that holds when seats have the same candidates" (posts: [List<Person>; 3], picks: [Post; 7]) {
  seats = picks.map(post => posts[post].map(person => Size(person)))
  check_against_every_seating([copy seats[..3], copy seats[3..]])
}

test "the openings are just the seats in which a newcomer would help" (small: SmallCrews) {
  crews = widened(small).map(crew => crew.map(seat => seat.filter(person => person != 5)))
  matching = fill_crews(crews)
  seats = crews.flat_map(crew => crew)
  var gaps = List<Size>(), openings = Set<Size>()
  for seat, holder in matching.holders {
    if holder is none { gaps.push(seat) }
  }

  for gap in gaps { openings.extend(matching.openings([gap])) }
  expect Set.of(matching.openings(gaps)) == openings

  for seat in 0..seats.size {
    var with_newcomer = copy seats
    with_newcomer[seat].push(5)
    expect openings.has(seat) == (most_filled(with_newcomer) > most_filled(seats))
  }
}
