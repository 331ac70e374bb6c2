type Corner = Int where 0 <= it < 4
data Road { from: Corner, to: Corner, seconds: Seconds, is_one_way: Bool }

fn city_of(roads: [Road], site_count: Size = 4) -> City {
  streets = roads.map(road => Street {
    name: "",
    from: road.from,
    to: road.to,
    drive_seconds: road.seconds,
    is_one_way: road.is_one_way,
  })

  City(["a", "b", "c", "d"], site_count, streets)
}

test "a one-way street makes the way back longer" {
  city = city_of([
    Road { from: 0, to: 1, seconds: 10, is_one_way: true },
    Road { from: 1, to: 2, seconds: 20, is_one_way: false },
    Road { from: 0, to: 2, seconds: 40, is_one_way: false },
  ])

  expect city.drive(0, 1) == 10 and city.drive(1, 0) == 60
  expect city.drive(0, 3) is none and city.drive(3, 3) == 0
}

// Tries every way of up to `hops` roads.
fn slow_drive(roads: [Road], from: Int, to: Int, hops: Int) -> Int? {
  if from == to { return 0 }
  if hops == 0 { return none }
  roads
    .filter_map(road => {
      if road.from != from and (road.is_one_way or road.to != from) { return none }
      next = if road.from == from { road.to } else { road.from }
      some(road.seconds + (try slow_drive(roads, next, to, hops - 1)))
    })
    .filter(seconds => seconds <= 48 * 3600)
    .min()
}

test "a drive is the quickest of all the ways" (roads: List<Road>, from: Corner, to: Corner) {
  for site_count in max(from, to) + 1..=4 {
    expect city_of(roads, site_count).drive(from, to) == slow_drive(roads, from, to, 3)
  }
}
