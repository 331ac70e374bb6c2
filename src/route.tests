import ./samples { crew_until, pickup_on, straight_road }

// Pickups 0 and 1 fill the truck exactly, pickup 2 is one kilogram more, and pickup 3 is glass.
fn idle_until(shift_end: Size) -> Route {
  pickups = [
    pickup_on(0, kg: 600),
    pickup_on(1, kg: 400),
    pickup_on(2, kg: 1),
    pickup_on(3, waste: "glass"),
  ]
  Route(straight_road([], pickups), crew_until(shift_end))
}

fn collect(n: Size) -> Task { :collect(n, Pass { entry: n, exit: n + 1 }) }

test "legs add up driving, loading and unloading" {
  route = idle_until(460).revised(0, [collect(0), collect(1), :unload(0), :park]) else panic("fits")
  expect route.legs.map(leg => (leg.end.time, leg.end.load_kg))
    == [(120, 600), (240, 1000), (460, 0), (460, 0)]
}

test "a second over the shift doesn't fit" {
  expect idle_until(459).revised(0, [collect(0), collect(1), :unload(0), :park]) is none
}

test "an overload, the wrong waste, the wrong dump and the wrong street don't fit" {
  idle = idle_until(9000)
  expect idle.revised(0, [collect(0), collect(1), collect(2), :unload(0), :park]) is none
  expect idle.revised(0, [collect(3), :unload(0), :park]) is none
  expect idle.revised(0, [collect(0), :unload(1), :park]) is none
  expect idle.revised(0, [:collect(0, Pass { entry: 1, exit: 2 }), :unload(0), :park]) is none
}

test "a day can't end loaded, or away from the depot" {
  expect idle_until(9000).revised(0, [collect(0), :park]) is none
  expect Route(straight_road([], []), crew_until(9000, "glass")).revised(0, [:unload(1)]) is none
}

test "the leg that's under way is kept, and a parked truck starts from now" {
  route =
    idle_until(9000).revised(0, [collect(0), collect(1), :unload(0), :park]) else panic("fits")
  expect route.pickups_ahead(0) == [0, 1] and route.pickups_ahead(each(1, 120)) == [1]
  expect route.next_free(1) == Position { at: 1, time: 120, load_kg: 600 }

  again = route.revised(1000, [collect(2), :unload(0), :park]) else panic("fits")
  expect again.legs[..4] == route.legs and again.legs[4].end.time == 1240
}
