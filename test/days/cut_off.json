{
  "streets": [
    {"name": "High St", "from": "Depot", "to": "Cross", "drive_seconds": 60, "one_way": true},
    {"name": "Mill Lane", "from": "Cross", "to": "Mill", "drive_seconds": 60, "one_way": true},
    {"name": "Brook Way", "from": "Mill", "to": "Depot", "drive_seconds": 60, "one_way": true},
    {"name": "Clinic Rd", "from": "Mill", "to": "Clinic", "drive_seconds": 120, "one_way": true},
    {"name": "Market St", "from": "Clinic", "to": "Depot", "drive_seconds": 120, "one_way": true},
    {"name": "Moor Lane", "from": "Depot", "to": "Moor", "drive_seconds": 600, "one_way": true},
    {"name": "Moor Rd", "from": "Moor", "to": "Depot", "drive_seconds": 600, "one_way": true},
    {"name": "Isle Rd", "from": "Isle", "to": "Point", "drive_seconds": 60, "one_way": false},
    {"name": "Hill Rd", "from": "Hill", "to": "Depot", "drive_seconds": 60, "one_way": true}
  ],
  "dumps": [{"name": "the tip", "at": "Depot", "wastes": ["refuse"], "unloading_seconds": 300}],
  "trucks": [
    {
      "name": "Ada", "waste": "refuse", "capacity_kg": 2000, "depot": "Depot",
      "shift": {"from": "06:00", "until": "07:00"},
      "breaks_down_at": "06:05",
      "route": [
        {"street": "Mill Lane", "kg": 100, "loading_seconds": 540}
      ]
    },
    {
      "name": "Bo", "waste": "refuse", "capacity_kg": 2000, "depot": "Isle",
      "shift": {"from": "06:00", "until": "12:00"},
      "route": []
    },
    {
      "name": "Cy", "waste": "refuse", "capacity_kg": 2000, "depot": "Depot",
      "shift": {"from": "06:00", "until": "06:45"},
      "route": [
        {"street": "Moor Lane", "kg": 100, "loading_seconds": 1200}
      ]
    },
    {
      "name": "Di", "waste": "refuse", "capacity_kg": 2000, "depot": "Hill",
      "shift": {"from": "06:00", "until": "12:00"},
      "route": []
    },
    {
      "name": "Ed", "waste": "refuse", "capacity_kg": 99, "depot": "Isle",
      "shift": {"from": "06:00", "until": "12:00"},
      "route": []
    }
  ],
  "radio": {"loss_percent": 0, "repeat_percent": 0, "max_delay_seconds": 1}
}
