// No method changes a callout's plan. A revision makes a new callout from the old one, here.
part of callout

// `crews` are the new plan's, and then the `left_out`. `places` has each old crew's position among
// them.
pub fn with_crews(
  was: Callout,
  take crews: List<Crew>,
  left_out: Size,
  places: [Size],
  now: Moment,
) -> Callout {
  require left_out <= crews.size and places.size == was.crews.size
  require every crew, place in places {
    place < crews.size
      and (every earlier in 0..crew { places[earlier] != place })
      and (was.crews[crew] is not :dispatched(_) or crews[place] == was.plan.crews[crew])
  }

  states = List.filled_by(crews.size, place => {
    crew = places.find(place) else return CrewState.open
    is_wanted = place < crews.size - left_out and now < crews[place].departs.at
    if was.crews[crew] is :given_up(_) and is_wanted { :open } else { was.crews[crew] }
  })

  orders = was.orders.map(order => {
    if order is some(:assignment(crew, seat)) {
      Order.assignment(places[crew], seat)
    } else {
      order
    }
  })

  Callout {
    ..was,
    plan: Plan { ..was.plan, crews },
    crews: states,
    orders,
    left_out_crews: left_out,
  }
}
