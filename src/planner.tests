import random
import ./roster { Pickup }
import ./route { Position }
import ./samples { crew_until, pickup_on, random_roster, straight_road }

// The truck's own route is 900 kg on block 0. It would be parked after 280 seconds.
fn quote_for(extra: Pickup, shift_end: Size = 9000, now: Size = 0) -> Quote {
  day = straight_road(
    [crew_until(shift_end)],
    [pickup_on(0, kg: 900), Pickup { ..extra, truck: 1 }],
  )
  own = first_route(day, 0) else panic("fits")
  Planner(own, now).quote(1)
}

test "a price covers the detour and the loading" {
  expect quote_for(pickup_on(1)) == :price(Price(2 * 60 + 60))
  expect quote_for(pickup_on(3)) == :price(Price(6 * 60 + 60))
}

test "one kilogram too many adds a trip to the dump" {
  expect quote_for(pickup_on(1, kg: 101)) == :price(Price(4 * 60 + 60 + 100))
}

test "a parked truck prices the whole outing, and not its wait" {
  expect quote_for(pickup_on(1), now: 5000) == :price(Price(4 * 60 + 60 + 100))
}

test "the dump trip has to fit in the shift too" {
  expect quote_for(pickup_on(1, kg: 101), shift_end: 680) == :price(Price(400))
  expect quote_for(pickup_on(1, kg: 101), shift_end: 679) == :refusal(:no_time)
}

test "other waste, more than a truckful, and work after hours are refused" {
  expect quote_for(pickup_on(1, waste: "glass")) == :refusal(:wrong_waste)
  expect quote_for(pickup_on(1, kg: 1001)) == :refusal(:too_heavy)
  expect quote_for(pickup_on(1), now: 9001) == :refusal(:no_time)
}

// The soonest that a truck can do `order` and park empty, by trying every choice.
fn slow_finish(day: Roster, crew: Crew, from: Position, order: [PickupId]) -> Int? {
  var finishes = List<Int>()
  for dump in day.dumps {
    if from.load_kg == 0 or not dump.wastes.has(crew.waste) { continue }
    time = from.time + (day.city.drive(from.at, dump.at) else continue) + dump.unloading_seconds
    finishes.push(
      slow_finish(day, crew, Position { at: dump.at, time, load_kg: 0 }, order) else continue
    )
  }

  if order.first() is some(id) {
    Pickup { street, kg, loading_seconds, .. } = day.pickups[id]
    for (entry, exit) in [(street.from, street.to), (street.to, street.from)] {
      load_kg = from.load_kg + kg
      if load_kg > crew.capacity_kg or (street.is_one_way and entry != street.from) { continue }
      drive = day.city.drive(from.at, entry) else continue
      time = from.time + drive + street.drive_seconds + loading_seconds
      finishes.push(
        slow_finish(day, crew, Position { at: exit, time, load_kg }, order[1..]) else continue
      )
    }
  } else if from.load_kg == 0 and day.city.drive(from.at, crew.depot) is some(drive) {
    finishes.push(from.time + drive)
  }

  finishes.filter(finish => finish <= crew.shift_end).min()
}

test "routes and prices are as good as the best of every choice" (seed: u32) {
  var rng = random.new(seed)
  day = random_roster(edit rng, 2, 7)
  crew = day.crews[0]
  start = Position { at: crew.depot, time: crew.shift_start, load_kg: 0 }
  first = first_route(day, 0)
  expect first.map(own => own.finish(0)) == slow_finish(day, crew, start, day.own_pickups(0))

  own = first else return
  now = rng.below(1500)
  order = own.pickups_ahead(now)
  planner = Planner(own, now)
  for id in day.own_pickups(1).filter(id => day.pickups[id].waste == crew.waste) {
    orders = List.filled_by(order.size + 1, gap => order[..gap] + [id] + order[gap..])
    best = orders.filter_map(longer => slow_finish(day, crew, own.next_free(now), longer)).min()
    expect planner.route_with(id).map(revised => revised.finish(now)) == best
    match planner.quote(id) {
      :price(price) => expect best == own.finish(now) + price.seconds
      :refusal(_) => expect best is none
    }
  }
}
