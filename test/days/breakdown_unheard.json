{
  "streets": [
    {"name": "High St", "from": "Depot", "to": "Cross", "drive_seconds": 60, "one_way": true},
    {"name": "Mill Lane", "from": "Cross", "to": "Mill", "drive_seconds": 60, "one_way": true},
    {"name": "Brook Way", "from": "Mill", "to": "Depot", "drive_seconds": 60, "one_way": true},
    {"name": "Clinic Rd", "from": "Mill", "to": "Clinic", "drive_seconds": 120, "one_way": true},
    {"name": "Market St", "from": "Clinic", "to": "Depot", "drive_seconds": 120, "one_way": true},
    {"name": "Moor Lane", "from": "Depot", "to": "Moor", "drive_seconds": 600, "one_way": true},
    {"name": "Moor Rd", "from": "Moor", "to": "Depot", "drive_seconds": 600, "one_way": true}
  ],
  "dumps": [{"name": "the tip", "at": "Depot", "wastes": ["refuse"], "unloading_seconds": 300}],
  "trucks": [
    {
      "name": "Ada", "waste": "refuse", "capacity_kg": 2000, "depot": "Depot",
      "shift": {"from": "06:00", "until": "07:00"},
      "breaks_down_at": "06:05",
      "route": [
        {"street": "Mill Lane", "kg": 100, "loading_seconds": 540}
      ]
    },
    {
      "name": "Bo", "waste": "refuse", "capacity_kg": 2000, "depot": "Depot",
      "shift": {"from": "06:00", "until": "08:00"},
      "route": [
        {"street": "High St", "kg": 100, "loading_seconds": 1740}
      ]
    }
  ],
  "radio": {"loss_percent": 0, "repeat_percent": 0, "max_delay_seconds": 1}
}
