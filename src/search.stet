// Decides whom to call.
import ./callout { Callout }
import ./contact
import ./dispatcher
import ./lineup { Gap, Post }

// How many calls are kept going for each empty seat. None means everyone who could help.
pub fn breadth(time_left: Duration) -> Size? {
  if time_left > 1h { return 2 }
  if time_left > 30m { return 4 }
  if time_left > 15m { return 8 }
  none
}

// Someone who'll be out of reach this soon is called whatever the breadth, since by the time that
// the search widened to them, it would be too late.
const last_chance = contact.answer_wait + dispatcher.margin

// The people who could fill a post, nearest first.
data Prospects {
  // Those who have been called, and may be about to answer.
  awaited: List<Size>,
  // Those who have never been called come before those who didn't pick up.
  callable: List<Size>,
}

spec fn only_recalls(was: Callout, state: Callout) -> Bool {
  was.contacts.size == state.contacts.size and every person, called in state.contacts {
    (called.answer == was.contacts[person].answer and state.orders[person] == was.orders[person])
      or callout.is_recall(was.contacts[person], was.orders[person], called, state.orders[person])
  }
}

// Returns the gaps.
pub fn call_for_gaps(edit state: Callout, now: Moment) -> List<Gap> {
  // Calling people changes no crew, and no order or answer but that of someone who's recalled.
  claim state.crews == old state.crews and identical(state.plan, old state.plan)
  claim only_recalls(old state, state)

  gaps = lineup.of_volunteers(state, now).gaps()
  by_post = find_prospects(state, gaps, now)

  // Each call counts toward only one gap, since each person can fill only one.
  var counted = List.filled(state.contacts.size, false), to_call = Set<Size>()
  for gap in gaps {
    time_left = state.plan.crews[gap.crew].departs.at - now
    var room: Size = gap.seats * (breadth(time_left) else state.contacts.size)
    for post in gap.openings { _ = pick(by_post[post].awaited, edit room, edit counted) }
    for post in gap.openings {
      to_call.extend(pick(by_post[post].callable, edit room, edit counted))
    }
  }

  for post, prospects in by_post {
    crew = state.plan.crews[post.crew]
    for person in prospects.callable {
      if not state.plan.roster[person].can_reach(crew, now + last_chance) { to_call.add(person) }
    }
  }

  people = to_call.keys()
  for at, person in people {
    invariant only_recalls(old state, state)
    invariant every other, called in state.contacts {
      people[..at].has(other)
        or (called == (old state).contacts[other]
          and state.orders[other] == (old state).orders[other])
    }

    state.start_call(person, now)
  }

  gaps
}

fn find_prospects(state: Callout, gaps: [Gap], now: Moment) -> Map<Post, Prospects> {
  free = state.people_where(person => state.orders[person] is none)
  awaited = free.filter(person => state.contacts[person].is_expected_to_answer(now))
  callable = free.filter(person => state.contacts[person].next_call(now) is not none)
    + state.people_where(person => state.can_recall(person))
  Map.of(
    Set.of(gaps.flat_map(gap => gap.openings)).keys(),
    post => (
      post,
      Prospects {
        awaited: lineup.candidates(state.plan, post, awaited, now),
        callable: lineup.candidates(state.plan, post, callable, now)
          .sorted_by(person => calls_so_far(state, person)),
      },
    ),
  )
}

// Someone who can be recalled is like someone who was never called.
fn calls_so_far(state: Callout, person: Size) -> Int {
  if state.can_recall(person) { 0 } else { state.contacts[person].last_call?.number else 0 }
}

// Takes the first people who haven't been counted yet, for as long as there's room.
fn pick(people: [Size], edit room: Size, edit counted: [Bool]) -> List<Size> {
  var picked = List<Size>()
  for person in people {
    if room == 0 { break }
    if not counted[person] {
      counted[person] = true
      picked.push(person)
      room -= 1
    }
  }

  picked
}
