{
  "streets": [
    {"name": "Side St", "from": "Depot", "to": "Depot", "drive_seconds": 60, "one_way": true},
    {"name": "The Green", "from": "Depot", "to": "Depot", "drive_seconds": 60, "one_way": true},
    {"name": "Block 1", "from": "Depot", "to": "J1", "drive_seconds": 5, "one_way": true},
    {"name": "Block 2", "from": "J1", "to": "J2", "drive_seconds": 5, "one_way": false},
    {"name": "Block 3", "from": "J2", "to": "J3", "drive_seconds": 5, "one_way": false},
    {"name": "Block 4", "from": "J3", "to": "J4", "drive_seconds": 5, "one_way": false},
    {"name": "Back Lane", "from": "J1", "to": "Depot", "drive_seconds": 5, "one_way": true}
  ],
  "dumps": [
    {"name": "the tip", "at": "Depot", "wastes": ["refuse"], "unloading_seconds": 300},
    {"name": "the pit", "at": "J4", "wastes": ["refuse"], "unloading_seconds": 300}
  ],
  "trucks": [
    {
      "name": "Ada", "waste": "refuse", "capacity_kg": 2000, "depot": "Depot",
      "shift": {"from": "06:00", "until": "07:00"},
      "breaks_down_at": "06:05",
      "backup": "Cy",
      "route": [
        {"street": "Side St", "kg": 100, "loading_seconds": 540}
      ]
    },
    {
      "name": "Bo", "waste": "refuse", "capacity_kg": 2000, "depot": "Depot",
      "shift": {"from": "06:00", "until": "08:00"},
      "route": [
        {"street": "The Green", "kg": 100, "loading_seconds": 1740}
      ]
    },
    {
      "name": "Cy", "waste": "refuse", "capacity_kg": 2000, "depot": "J4",
      "shift": {"from": "06:00", "until": "08:00"},
      "route": [
        {"street": "Block 1", "kg": 100, "loading_seconds": 279},
        {"street": "Block 2", "kg": 100, "loading_seconds": 0},
        {"street": "Block 3", "kg": 100, "loading_seconds": 0},
        {"street": "Block 4", "kg": 100, "loading_seconds": 1481}
      ]
    }
  ],
  "radio": {"loss_percent": 0, "repeat_percent": 0, "max_delay_seconds": 1}
}
