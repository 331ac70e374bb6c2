// Describes the radio traffic, a line for each packet.
import ./planner { Price }
import ./protocol { Award, Bids, ToDispatcher, ToTruck }
import ./roster { Roster }
import ./simulation { Transmission }
import ./clock

pub fn line(day: Roster, sent: Transmission) -> Text {
  truck = day.crews[sent.packet.truck()].name
  content = match sent.packet {
    :to_truck(_, message) => "dispatcher > {truck}: {from_dispatcher(day, message)}"
    :from_truck(_, message) => "{truck} > dispatcher: {from_truck(day, message)}"
  }

  delays = sent.arrivals.map(time => "+{time - sent.sent_at}s")
  fate = if delays.is_empty() { "lost" } else { delays.join(", ") }
  "{clock.format(sent.sent_at)} {content} [{fate}]\n"
}

fn from_dispatcher(day: Roster, message: ToTruck) -> Text {
  match message {
    :call(call) => "bid on {streets(call.pickups.size)}"
    :award(award) => {
      overtime = if award.price.overtime > 0 { ", with {overtime_text(award.price)}" } else { "" }
      "{award_name(day, award)} at {clock.format_length(award.price.seconds)}{overtime}"
    }
    :noted(revision) => "noted report {revision}"
  }
}

fn from_truck(day: Roster, message: ToDispatcher) -> Text {
  match message {
    :bids(bids) => bid_summary(day, bids)
    :accepted(award) => "accepted {award_name(day, award)}"
    :declined(award) => "declined {award_name(day, award)}"
    :report(report) => {
      trouble = if report.is_broken { ", and broke down" } else { "" }
      "report {report.revision()}, collected {streets(report.collected.size)}{trouble}"
    }
  }
}

fn bid_summary(day: Roster, bids: Bids) -> Text {
  prices = bids.quotes.filter_map(((id, quote)) => {
    :price(price) = quote else return none
    some((price.seconds, id))
  })

  overtimes = bids.quotes.filter_map(((id, quote)) => {
    :price(price) = quote else return none
    if price.overtime == 0 { return none }
    some(", {overtime_text(price)} for {day.pickups[id].street.name}")
  })

  (lowest, id) = prices.min() else return "can't take {streets(bids.quotes.size)}"
  "bids on {prices.size} of {streets(bids.quotes.size)}, "
    + "from {clock.format_length(lowest)} for {day.pickups[id].street.name}"
    + overtimes.join("")
}

fn overtime_text(price: Price) -> Text { "{clock.format_length(price.overtime)} of overtime" }

fn award_name(day: Roster, award: Award) -> Text {
  "award {award.number} ({day.pickups[award.pickup].street.name})"
}

fn streets(count: Int) -> Text { count.with_noun("street", "streets") }
