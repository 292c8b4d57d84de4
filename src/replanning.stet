// No method changes a callout's plan. A revision makes a new callout from the old one, here.
part of callout

// `crews` are the new plan's, and then the `left_out`. `places` has each old crew's position among
// them.
pub fn with_crews(
  was: Callout,
  take crews: List<Crew>,
  left_out: Size,
  places: [Size],
  now: Moment,
) -> Callout {
  require left_out <= crews.size and places.size == was.crews.size
  require every crew, place in places {
    place < crews.size
      and (every earlier in 0..crew { places[earlier] != place })
      and (was.crews[crew] is not :dispatched(_) or crews[place] == was.plan.crews[crew])
  }

  claim every crew, place in places {
    if was.crews[crew] is :dispatched(_) { result.crews[place] == was.crews[crew] }
  }

  states = List.filled_by(crews.size, place => {
    crew = places.find(place) else return CrewState.open
    is_wanted = place < crews.size - left_out and now < crews[place].departs.at
    if was.crews[crew] is :given_up(_) and is_wanted { :open } else { was.crews[crew] }
  })

  orders = was.orders.map(order => {
    if order is some(:assignment(crew, seat)) {
      Order.assignment(places[crew], seat)
    } else {
      order
    }
  })

  Callout {
    ..was,
    plan: Plan { ..was.plan, crews },
    crews: states,
    orders,
    left_out_crews: left_out,
  }
}

// Whether a dispatched member's new details leave their seat and their assignment as they are.
pub fn keeps_seat(was: Responder, member: Responder, crew: Crew, seat: Int) -> Bool {
  member.phone == was.phone
    and member.is_qualified(crew, crew.role_of(seat))
    and member.travel_time(crew) == was.travel_time(crew)
}

// `details` has the new plan's entry for each person, or none if they're left out, and then the
// newcomers. `listed` puts those entries in the new plan's order.
pub fn with_roster(was: Callout, details: [Responder?], take listed: List<Size>) -> Callout {
  require details.size >= was.orders.size and every person in listed { person < details.size }
  require every person in was.orders.size..details.size { details[person] is not none }
  require every person, order in was.orders {
    if order is some(:assignment(crew, seat)) {
      details[person] is some(member)
        and keeps_seat(was.plan.roster[person], member, was.plan.crews[crew], seat)
    }
  }

  roster = List.filled_by(details.size, person => {
    details[person] else Responder { ..was.plan.roster[person], travel_minutes: Map() }
  })

  orders = List<Order?>.filled_by(details.size, person => was.orders.get(person) else none)
  contacts = List.filled_by(details.size, person => Contact {
    ..(was.contacts.get(person) else Contact {}),
    standing: if details[person] is none {
      :left_out
    } else if orders[person] is some(:stand_down) {
      :recallable
    } else {
      :listed
    },
  })

  Callout { ..was, plan: Plan { ..was.plan, roster }, contacts, orders, listed_people: listed }
}
