{
  "streets": [
    {"name": "Ash St 1", "from": "A1", "to": "A2", "drive_seconds": 90},
    {"name": "Ash St 2", "from": "A2", "to": "A3", "drive_seconds": 120},
    {"name": "Ash St 3", "from": "A3", "to": "A4", "drive_seconds": 90},
    {"name": "Birch St 1", "from": "B1", "to": "B2", "drive_seconds": 150, "one_way": true},
    {"name": "Birch St 2", "from": "B2", "to": "B3", "drive_seconds": 120, "one_way": true},
    {"name": "Birch St 3", "from": "B3", "to": "B4", "drive_seconds": 120, "one_way": true},
    {"name": "Cedar St 1", "from": "C1", "to": "C2", "drive_seconds": 90},
    {"name": "Cedar St 2", "from": "C2", "to": "C3", "drive_seconds": 90},
    {"name": "Cedar St 3", "from": "C3", "to": "C4", "drive_seconds": 90},
    {"name": "First Ave 1", "from": "A1", "to": "B1", "drive_seconds": 90},
    {"name": "First Ave 2", "from": "B1", "to": "C1", "drive_seconds": 120},
    {"name": "Second Ave 1", "from": "A2", "to": "B2", "drive_seconds": 150},
    {"name": "Second Ave 2", "from": "B2", "to": "C2", "drive_seconds": 120},
    {"name": "Third Ave 1", "from": "A3", "to": "B3", "drive_seconds": 90},
    {"name": "Third Ave 2", "from": "B3", "to": "C3", "drive_seconds": 90},
    {"name": "Fourth Ave 1", "from": "A4", "to": "B4", "drive_seconds": 150},
    {"name": "Fourth Ave 2", "from": "B4", "to": "C4", "drive_seconds": 150},
    {"name": "Landfill Rd", "from": "C4", "to": "Landfill", "drive_seconds": 420}
  ],
  "dumps": [
    {"name": "the landfill", "at": "Landfill", "wastes": ["refuse"], "unloading_seconds": 480},
    {"name": "the glass yard", "at": "C1", "wastes": ["glass"], "unloading_seconds": 300}
  ],
  "trucks": [
    {
      "name": "Ada", "waste": "refuse", "capacity_kg": 5000, "depot": "A1",
      "shift": {"from": "06:00", "until": "09:00"},
      "breaks_down_at": "06:20",
      "route": [
        {"street": "First Ave 1", "kg": 650, "loading_seconds": 600},
        {"street": "Birch St 1", "kg": 500, "loading_seconds": 840},
        {"street": "Birch St 2", "kg": 450, "loading_seconds": 600},
        {"street": "Birch St 3", "kg": 550, "loading_seconds": 480},
        {"street": "Fourth Ave 2", "kg": 900, "loading_seconds": 840},
        {"street": "Third Ave 2", "kg": 600, "loading_seconds": 840}
      ]
    },
    {
      "name": "Bo", "waste": "refuse", "capacity_kg": 3500, "depot": "A1",
      "shift": {"from": "06:00", "until": "08:30"},
      "route": [
        {"street": "Ash St 1", "kg": 600, "loading_seconds": 540},
        {"street": "Ash St 2", "kg": 500, "loading_seconds": 600},
        {"street": "Ash St 3", "kg": 600, "loading_seconds": 780},
        {"street": "Fourth Ave 1", "kg": 650, "loading_seconds": 480}
      ]
    },
    {
      "name": "Cy", "waste": "refuse", "capacity_kg": 4000, "depot": "A1",
      "shift": {"from": "06:00", "until": "08:30"},
      "breaks_down_at": "06:55",
      "route": [
        {"street": "First Ave 2", "kg": 850, "loading_seconds": 600},
        {"street": "Cedar St 1", "kg": 900, "loading_seconds": 660},
        {"street": "Cedar St 2", "kg": 800, "loading_seconds": 540},
        {"street": "Cedar St 3", "kg": 500, "loading_seconds": 540}
      ]
    },
    {
      "name": "Dee", "waste": "refuse", "capacity_kg": 3000, "depot": "A1",
      "shift": {"from": "06:00", "until": "08:00"},
      "radio_outages": [{"from": "06:21", "until": "06:50"}],
      "route": [
        {"street": "Second Ave 1", "kg": 750, "loading_seconds": 600},
        {"street": "Second Ave 2", "kg": 450, "loading_seconds": 840},
        {"street": "Third Ave 1", "kg": 800, "loading_seconds": 840}
      ]
    },
    {
      "name": "Eve", "waste": "glass", "capacity_kg": 2000, "depot": "A1",
      "shift": {"from": "06:00", "until": "09:00"},
      "route": [
        {"street": "Ash St 1", "kg": 250, "loading_seconds": 480},
        {"street": "Birch St 2", "kg": 250, "loading_seconds": 720},
        {"street": "Cedar St 3", "kg": 250, "loading_seconds": 840}
      ]
    }
  ],
  "radio": {"seed": 1, "loss_percent": 35, "repeat_percent": 10, "max_delay_seconds": 12}
}
