// Messages and starting points that the dispatcher's tests share.
import ./clock { Seconds, Time }
import ./dispatcher { Dispatcher }
import ./planner { Price, Quote }
import ./protocol { Award, Bids, Call, Report, Timing, ToDispatcher, ToTruck }
import ./roster { Crew, Pickup, PickupId, TruckId }
import ./samples { crew_until, pickup_on, straight_road }

pub fn call(asked_at: Size, pickups: [PickupId]) -> ToTruck { :call(Call { asked_at, pickups }) }

// Bids on pickups 0 and 1.
pub fn bids(asked_at: Size, first: Quote, second: Quote) -> ToDispatcher {
  :bids(Bids { asked_at, quotes: [(0, first), (1, second)] })
}

pub fn bid_on_first(asked_at: Size, seconds: Seconds) -> ToDispatcher {
  :bids(Bids { asked_at, quotes: [(0, :price(Price(seconds)))] })
}

pub fn bid_on_second(asked_at: Size, seconds: Seconds) -> ToDispatcher {
  :bids(Bids { asked_at, quotes: [(1, :price(Price(seconds)))] })
}

pub const breakdown = ToDispatcher.report(Report { collected: [], is_broken: true })

// Runs the dispatcher with nothing more heard, and returns when it sells the pickup.
pub fn time_of_sale(edit office: Dispatcher, from: Time, pickup: PickupId) -> Time? {
  for now in from..9000 {
    _ = office.tick(now)
    if office.ledger.statuses[pickup] is not :unserved { return now }
  }

  none
}

// Truck 0 has left pickups 0 and 1, and trucks 1 and 2 were called at time 0. Truck 3 takes glass.
pub fn after_call(second: Pickup = pickup_on(1), backup: TruckId? = none) -> Dispatcher {
  crew = crew_until(9000)
  crews = [Crew { ..crew, backup }, crew, crew, crew_until(9000, "glass")]
  var office = Dispatcher(straight_road(crews, [pickup_on(0), second]), Timing {})
  expect office.tick(0).is_empty()
  expect office.receive(0, 0, breakdown) == :noted(1)
  expect office.tick(0) == [(1, call(0, [0, 1])), (2, call(0, [0, 1]))]
  office
}

pub const won = Award { number: 1, pickup: 1, price: Price(100) }

// Both trucks have bid, and truck 2 was sent its award at time 3.
pub fn after_award() -> Dispatcher {
  var office = after_call()
  _ = office.receive(1, 1, bids(0, :price(Price(300)), :price(Price(400))))
  expect office.tick(1).is_empty() and office.ledger.unserved() == [0, 1]

  _ = office.receive(2, 2, bids(0, :price(Price(200)), :price(Price(100))))
  expect office.tick(2).is_empty()
  expect office.tick(3) == [(2, :award(won))]
  office
}
