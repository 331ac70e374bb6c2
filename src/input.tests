const valid = `{"streets": [`
  + `{"name": "Elm", "from": "a", "to": "b", "drive_seconds": 60, "one_way": true},`
  + `{"name": "Oak", "from": "a", "to": "b", "drive_seconds": 90}],`
  + `"dumps": [{"name": "Tip", "at": "b", "wastes": ["refuse", "glass"], "unloading_seconds": 300}],`
  + `"trucks": [{"name": "Ada", "waste": "refuse", "capacity_kg": 900, "depot": "a",`
  + `"shift": {"from": "22:00", "until": "26:00"},`
  + `"route": [{"street": "Elm", "kg": 100, "loading_seconds": 120}]},`
  + `{"name": "Bo", "waste": "glass", "capacity_kg": 500, "depot": "b",`
  + `"shift": {"from": "00:00", "until": "08:00"}, "breaks_down_at": "00:10",`
  + `"radio_outages": [{"from": "00:01", "until": "00:02"}],`
  + `"route": [{"street": "Elm", "kg": 50, "loading_seconds": 30}]}],`
  + `"radio": {"loss_percent": 10}, "timing": {"retry_seconds": 7}}`

test "a street can be on a route for each waste, and a shift can pass midnight" {
  scenario = parse(valid)
  elm = Street { name: "Elm", from: 0, to: 1, drive_seconds: 60, is_one_way: true }
  expect scenario.roster.pickups == [
    Pickup { street: elm, waste: "refuse", kg: 100, loading_seconds: 120, truck: 0 },
    Pickup { street: elm, waste: "glass", kg: 50, loading_seconds: 30, truck: 1 },
  ]

  expect scenario.roster.crews[0] == Crew {
    name: "Ada",
    waste: "refuse",
    capacity_kg: 900,
    depot: 0,
    shift_start: 79_200,
    shift_end: 93_600,
  }

  expect scenario.roster.dumps
    == [Dump { name: "Tip", at: 1, wastes: ["refuse", "glass"], unloading_seconds: 300 }]
  expect scenario.breakdowns == [Breakdown { truck: 1, at: 600 }]
  expect scenario.outages == [Outage { truck: 1, from: 60, until: 120 }]
  expect scenario.conditions == Conditions { loss_percent: 10 }
  expect scenario.timing == Timing { retry_seconds: 7 }
}

fn complaint(good: Str, bad: Str) -> Text {
  _ = parse(valid.replace(good, bad)) catch e { return e.message }
  "accepted"
}

test "a stop is urgent only if it says so" {
  is_urgent = each(false, true)
  scenario = parse(valid.replace(`"kg": 50`, "\"kg\": 50, \"urgent\": {is_urgent}"))
  expect scenario.roster.pickups.map(pickup => pickup.is_urgent) == [false, is_urgent]
}

test "names have to be known, and used once" {
  expect complaint(`"Oak"`, `"Elm"`) == "two streets are named Elm"
  expect complaint(`"Bo"`, `"Ada"`) == "two trucks are named Ada"
  expect complaint(`"street": "Elm"`, `"street": "Ash"`) == "there's no street named Ash"
  expect complaint(`"at": "b"`, `"at": "c"`) == "there's no junction named c"
  expect complaint(`"depot": "b"`, `"depot": "c"`) == "there's no junction named c"
  expect complaint(`"waste": "glass"`, `"waste": "refuse"`) == "Elm is listed twice for refuse"
  expect complaint(`"waste": "glass"`, `"waste": "tin"`) == "no dump takes tin, which Bo carries"
}

expect complaint(`"kg": 50`, `"kg": 500`) == "accepted"
expect complaint(`"kg": 50`, `"kg": 501`) == "Elm weighs more than Bo can carry"

test "overtime may end with the shift, but not before it" {
  (until, answer) = each(
    ("08:00", "accepted"),
    ("07:59", "Bo's overtime ends before its shift does"),
    ("48:00", `"trucks[1].overtime_until": must be a time from 00:00 to 47:59`),
  )

  expect complaint(`"depot": "b"`, "\"depot\": \"b\", \"overtime_until\": \"{until}\"") == answer
}

fn with_backup(scenario: Str, truck: Str, backup: Str) -> Text {
  name = "\"name\": \"{truck}\""
  scenario.replace(name, "{name}, \"backup\": \"{backup}\"")
}

test "a backup may be listed before or after its truck, and trucks may back each other" {
  one_waste = valid
    .replace(`"waste": "glass"`, `"waste": "refuse"`)
    .replace(`"Elm", "kg": 50`, `"Oak", "kg": 50`)
  backed = with_backup(one_waste, "Ada", "Bo")
  expect parse(backed).roster.crews.map(crew => crew.backup) == [some(1), none]
  expect parse(with_backup(backed, "Bo", "Ada")).roster.crews.map(crew => crew.backup)
    == [some(1), some(0)]
}

test "a backup has to be another truck of the same waste" {
  (backup, message) = each(
    ("Zed", "there's no truck named Zed"),
    ("Ada", "Ada can't be its own backup"),
    ("Bo", "Ada's backup doesn't carry refuse"),
  )

  expect complaint(valid, with_backup(valid, "Ada", backup)) == message
}

test "a bid has to last for a round trip on the radio" {
  expect complaint(`"retry_seconds": 7`, `"bid_life_seconds": 10`) == "accepted"
  expect complaint(`"retry_seconds": 7`, `"bid_life_seconds": 9`)
    == "bid_life_seconds must be at least 10, a round trip on the radio"
  expect complaint(`"loss_percent": 10`, `"max_delay_seconds": 301`)
    == "bid_life_seconds must be at least 602, a round trip on the radio"
}

test "a bad field is named" {
  expect complaint("26:00", "02:00") == `"trucks[0].shift": must end after it begins`
  expect complaint("00:10", "0:10")
    == `"trucks[1].breaks_down_at": must be a time from 00:00 to 47:59`
  expect complaint("Bo", each(" ", `B\n`, `B\u001b`)).contains("can't be blank or have control")
  expect complaint(`"kg": 50`, `"kg": -1`).contains("trucks[1].route[0].kg")
  expect complaint(`: 10}`, `: 101}`).contains("radio.loss_percent")
  expect complaint(`: 7}`, `: 0}`).contains("timing.retry_seconds")
  expect complaint("one_way", "oneway").contains("oneway")
}

test "damaged input is read or refused, and never crashes" (position: u16, new_byte: u8?) {
  var source = copy valid.bytes
  index = Int(position) % source.size
  if new_byte is some(byte) { source[index] = byte } else { source.truncate(index) }
  _ = parse(source) catch Invalid(_) { return }
}
