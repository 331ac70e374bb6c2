{
  "streets": [
    {"name": "High St", "from": "Depot", "to": "Cross", "drive_seconds": 60},
    {"name": "Mill Lane", "from": "Cross", "to": "Mill", "drive_seconds": 60},
    {"name": "Church Rd", "from": "Cross", "to": "Church", "drive_seconds": 60, "one_way": true},
    {"name": "Brook Way", "from": "Mill", "to": "Depot", "drive_seconds": 60},
    {"name": "Back Lane", "from": "Church", "to": "Depot", "drive_seconds": 120},
    {"name": "Moor Rd", "from": "Depot", "to": "Moor", "drive_seconds": 1800},
    {"name": "Moor Lane", "from": "Moor", "to": "Farm", "drive_seconds": 60},
    {"name": "Farm Track", "from": "Farm", "to": "Moor", "drive_seconds": 60}
  ],
  "dumps": [
    {"name": "the tip", "at": "Depot", "wastes": ["refuse"], "unloading_seconds": 300},
    {"name": "the pit", "at": "Moor", "wastes": ["refuse"], "unloading_seconds": 300}
  ],
  "trucks": [
    {
      "name": "Ada", "waste": "refuse", "capacity_kg": 2000, "depot": "Moor",
      "shift": {"from": "06:00", "until": "12:00"},
      "breaks_down_at": "06:05",
      "route": [{"street": "Farm Track", "kg": 100, "loading_seconds": 540}]
    },
    {
      "name": "Bo", "waste": "refuse", "capacity_kg": 2000, "depot": "Depot",
      "shift": {"from": "06:00", "until": "12:00"},
      "radio_outages": [{"from": "06:04", "until": "06:10"}, {"from": "06:20", "until": "06:21"}],
      "route": [{"street": "High St", "kg": 100, "loading_seconds": 1740}]
    },
    {
      "name": "Cy", "waste": "refuse", "capacity_kg": 2000, "depot": "Moor",
      "shift": {"from": "06:00", "until": "12:00"},
      "route": [{"street": "Moor Lane", "kg": 100, "loading_seconds": 5340}]
    },
    {
      "name": "Di", "waste": "refuse", "capacity_kg": 2000, "depot": "Depot",
      "shift": {"from": "07:00", "until": "12:00"},
      "breaks_down_at": "06:20",
      "route": [{"street": "Church Rd", "kg": 100, "loading_seconds": 540}]
    }
  ],
  "radio": {"loss_percent": 0, "repeat_percent": 0, "max_delay_seconds": 1},
  "timing": {"patience_seconds": 120}
}
