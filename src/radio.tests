import ./samples { clear_radio }

test "packets are lost and repeated about as often as asked, and arrive when promised" {
  var air = Radio(Conditions { loss_percent: 30, repeat_percent: 50 }, [])
  fates = List.filled_by(1000, packet => air.transmit(0, packet, 0))
  expect 250 < fates.count(times => times.is_empty()) < 350
  expect 300 < fates.count(times => times.size == 2) < 400

  var heard = List.filled(1000, List<Time>())
  for now in 1..=5 {
    while air.next_arrival(now) is some(arrival) {
      heard[arrival.packet].push(now)
      expect arrival.is_last == (heard[arrival.packet] == fates[arrival.packet])
    }
  }

  expect heard == fates
}

test "an outage loses one truck's packets, whether they leave or land in it" {
  var air = Radio(clear_radio, [Outage { truck: 1, from: 10, until: 20 }])
  expect air.transmit(each(9, 10, 19), 0, 1).is_empty()
  expect air.transmit(8, 1, 1) == [9] and air.transmit(20, 2, 1) == [21]
  expect air.transmit(15, 3, 0) == [16]
}
