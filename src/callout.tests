import sim
import tasks
import ./examples { crew, plan_of, start }

// Everyone but Eve has accepted.
fn two_crews() -> Callout {
  var callout = Callout.new(
    "test",
    plan_of(
      [crew("Alpha", 1h), crew("Bravo", 2h, "Polish")],
      ["Ann pilot barrier 10", "Bo barrier 10", "Cy Gaelic 30", "Di Gaelic 10", "Eve pilot 10"],
    ),
  )
  for person in 0..4 { callout.hear(person, :yes, start) }
  callout
}

test "dispatching a crew gives each member their seat" {
  var callout = two_crews()
  callout.dispatch(0, [0, 1, 2], start)
  expect callout.orders == [:assignment(0, 0), :assignment(0, 1), :assignment(0, 2), none, none]
  expect not callout.is_open(0) and callout.is_open(1)
}

fn is_refused(members: [Size], after: Duration = 0s) -> Bool {
  sim.allow_panics(1)
  tasks.isolated(() => {
    var callout = two_crews()
    callout.dispatch(0, members, start + after)
    false
  }) catch tasks.StopReport(_) {
    true
  }
}

test "a crew list that breaks a rule is refused" {
  expect not is_refused([0, 1, 2], 29m)
  expect is_refused([0, 1, 2], 29m + 1ms)  // Cy is too far away.
  expect is_refused([0, 0, 2])             // Ann has two seats.
  expect is_refused([1, 0, 2])             // Bo isn't a pilot.
  expect is_refused([4, 1, 2])             // Eve hasn't accepted.
  expect is_refused([0, 1])
}

test "an extra is kept until no open crew could use them" {
  var callout = two_crews()
  callout.stand_down_extras(start + 29m)
  expect callout.orders.all(order => order is none)

  callout.stand_down_extras(start + 30m)
  expect callout.orders == [none, none, :stand_down, none, none]

  callout.give_up(0, Shortage { missing: [:pilot], out_of_reach: [:pilot] })
  callout.stand_down_extras(start + 30m)
  expect callout.orders == [none, none, :stand_down, :stand_down, none]
}

test "someone who withdrew, or who accepts too late, is stood down too" {
  var callout = two_crews()
  callout.hear(3, :no, start)
  callout.dispatch(0, [0, 1, 2], start)
  callout.give_up(1, Shortage { missing: [:pilot], out_of_reach: [:pilot] })
  callout.hear(4, :yes, start)
  callout.stand_down_extras(start)
  expect callout.orders[3] == :stand_down and callout.orders[4] == :stand_down
}
