{
  "streets": [
    {"name": "High St", "from": "Depot", "to": "Cross", "drive_seconds": 120},
    {"name": "Mill Lane", "from": "Cross", "to": "Mill", "drive_seconds": 180},
    {"name": "Church Rd", "from": "Cross", "to": "Church", "drive_seconds": 120},
    {"name": "Brook Way", "from": "Church", "to": "Mill", "drive_seconds": 120, "one_way": true},
    {"name": "Farm Track", "from": "Church", "to": "Farm", "drive_seconds": 600},
    {"name": "Quarry Rd", "from": "Depot", "to": "Quarry", "drive_seconds": 300}
  ],
  "dumps": [{"name": "the tip", "at": "Quarry", "wastes": ["refuse"], "unloading_seconds": 300}],
  "trucks": [
    {
      "name": "Ada", "waste": "refuse", "capacity_kg": 2000, "depot": "Depot",
      "shift": {"from": "06:00", "until": "09:00"},
      "breaks_down_at": "06:15",
      "route": [
        {"street": "High St", "kg": 500, "loading_seconds": 600},
        {"street": "Farm Track", "kg": 900, "loading_seconds": 900, "urgent": true},
        {"street": "Brook Way", "kg": 400, "loading_seconds": 480}
      ]
    },
    {
      "name": "Bo", "waste": "refuse", "capacity_kg": 2000, "depot": "Depot",
      "shift": {"from": "06:00", "until": "07:45"},
      "overtime_until": "08:30",
      "radio_outages": [{"from": "06:10", "until": "06:20"}],
      "route": [
        {"street": "Church Rd", "kg": 800, "loading_seconds": 1200},
        {"street": "Mill Lane", "kg": 700, "loading_seconds": 900}
      ]
    }
  ]
}
