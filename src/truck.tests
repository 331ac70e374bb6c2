import ./planner { Price }
import ./samples { crew_until, crew_with_overtime, pickup_on, straight_road, urgent_on }

// Its own pickup, 0, leaves room for one of pickups 1 and 2 before the dump. Pickup 3 is glass.
fn truck_until(shift_end: Size) -> Truck {
  pickups = [
    pickup_on(0, kg: 900),
    pickup_on(1, truck: 1),
    pickup_on(1, truck: 1),
    pickup_on(1, truck: 1, waste: "glass"),
  ]

  Truck.of(straight_road([crew_until(shift_end)], pickups), 0, Timing {}) else panic("fits")
}

const first = Award { number: 1, pickup: 1, price: Price(180) }
const second = Award { number: 2, pickup: 2, price: Price(180) }

test "a call is answered with a quote for each pickup" {
  var truck = truck_until(9000)
  expect truck.receive(0, :call(Call { asked_at: 0, pickups: [1, 2, 3] })) == :bids(Bids {
    asked_at: 0,
    quotes: [(1, :price(Price(180))), (2, :price(Price(180))), (3, :refusal(:wrong_waste))],
  })
}

test "after a win, a bid that now needs a dump trip is only kept at a new price" {
  var truck = truck_until(9000)
  expect truck.receive(0, :award(first)) == :accepted(first)
  expect truck.receive(0, :award(second)) == :declined(second)

  repriced = Award { number: 3, pickup: 2, price: Price(280) }
  expect truck.receive(0, :award(repriced)) == :accepted(repriced)
  expect truck.route.finish(0) == 280 + 180 + 280
}

test "an award that doesn't fit is declined at any price" {
  var truck = truck_until(700)
  expect truck.receive(0, :award(first)) == :accepted(first)
  generous = Award { number: 2, pickup: each(2, 3), price: Price(9000) }
  expect truck.receive(0, :award(generous)) == :declined(generous)
}

test "a repeated award is accepted again, and collected once" {
  var truck = truck_until(9000)
  for now in [0, 1, 5000, 8000] {
    _ = truck.tick(now)
    expect truck.receive(now, :award(first)) == :accepted(first)
  }

  expect truck.logbook.collected.sorted() == [0, 1] and truck.logbook.promised.is_empty()
}

test "a late copy of a declined award is declined, though it would fit by now" {
  day = straight_road([crew_until(9000)], [pickup_on(4, truck: 1), pickup_on(5, truck: 1)])
  var truck = Truck.of(day, 0, Timing {}) else panic("fits")
  cheap = Award { number: 1, pickup: 0, price: Price(60) }
  expect truck.receive(0, :award(cheap)) == :declined(cheap)
  expect truck.receive(0, :award(Award { number: 2, pickup: 1, price: Price(900) }))
    is some(:accepted(_))
  expect truck.receive(0, :award(cheap)) == :declined(cheap)
  expect truck.receive(0, :award(Award { ..cheap, number: 3 })) is some(:accepted(_))
}

// Its own pickup, 0, has it parked at 280. Pickups 1 and 2 would each add 180 seconds to that, and
// only pickup 1 is urgent.
fn truck_with_overtime(shift_end: Size, overtime_until: Size) -> Truck {
  pickups = [pickup_on(0), urgent_on(1, truck: 1), pickup_on(1, truck: 1)]
  day = straight_road([crew_with_overtime(shift_end, overtime_until)], pickups)
  Truck.of(day, 0, Timing {}) else panic("fits")
}

const urgent = Award { number: 1, pickup: 1, price: Price(180, 60) }
const ordinary = Award { number: 2, pickup: 2, price: Price(9000, 9000) }

test "an urgent pickup has to fit the overtime to the second, and an ordinary one the shift" {
  until = each(459, 460)
  var truck = truck_with_overtime(400, until)
  expect truck.receive(0, :award(ordinary)) == :declined(ordinary)
  expect (truck.receive(0, :award(urgent)) == :accepted(urgent)) == (until == 460)
}

test "a crew that's going into overtime takes no ordinary pickup" {
  var truck = truck_with_overtime(400, 9000)
  expect truck.receive(0, :award(urgent)) == :accepted(urgent)
  expect truck.receive(0, :award(ordinary)) == :declined(ordinary)
}

test "a parked crew's bid counts its wait since the shift as overtime, but not in the price" {
  var truck = truck_with_overtime(400, 9000)
  (now, price) = each((0, Price(180, 60)), (300, Price(400, 300)), (1000, Price(400, 1000)))
  expect truck.receive(now, :call(Call { asked_at: now, pickups: [1] }))
    == :bids(Bids { asked_at: now, quotes: [(1, :price(price))] })
}

test "a crew that bid no overtime declines if it would add any, and one that bid some doesn't" {
  var truck = truck_with_overtime(1000, 9000)
  (now, overtime, is_taken) = each((600, 0, true), (601, 0, false), (700, 1, true))
  award = Award { number: 1, pickup: 1, price: Price(400, overtime) }
  expect (truck.receive(now, :award(award)) == :accepted(award)) == is_taken
}

test "news is repeated until that news is noted" {
  var truck = truck_until(9000)
  expect truck.tick(119) is none
  expect truck.tick(120) == Report { collected: [0], is_broken: false }
  expect truck.tick(129) is none

  truck.break_down(129)
  _ = truck.receive(129, :noted(1))
  for now in [129, 139] {
    expect truck.tick(now) == Report { collected: [0], is_broken: true }
  }

  _ = truck.receive(140, :noted(2))
  expect truck.tick(9000) is none
}

test "a broken truck collects nothing, bids nothing and declines everything" {
  var truck = truck_until(9000)
  truck.break_down(119)
  expect truck.tick(500) == Report { collected: [], is_broken: true }
  expect truck.receive(500, :call(Call { asked_at: 0, pickups: [1] })) is none
  expect truck.receive(500, :award(Award { ..first, price: Price(9000) })) is some(:declined(_))
}
