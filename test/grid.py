"""Makes scenarios on a square grid of streets: python3 grid.py SIDE TRUCKS BREAKDOWNS"""
import json
import random
import sys


def grid_streets(side, rng):
    """Lists the blocks row by row, back and forth, so that neighbors in the list are close."""
    streets = []
    for y in range(side):
        for x in range(side) if y % 2 == 0 else reversed(range(side)):
            for kind, to_x, to_y in ("St", x + 1, y), ("Ave", x, y + 1):
                if to_x < side and to_y < side:
                    streets.append({
                        "name": f"{kind} {x}/{y}",
                        "from": f"{x}/{y}",
                        "to": f"{to_x}/{to_y}",
                        "drive_seconds": rng.randint(10, 20),
                        "one_way": kind == "St" and y % 4 == 1,
                    })
    return streets


def scenario(side, truck_count, breakdowns):
    rng = random.Random(1)
    streets = grid_streets(side, rng)
    middle = side // 2
    trucks = []
    for n in range(truck_count):
        own = streets[n * len(streets) // truck_count:(n + 1) * len(streets) // truck_count]
        trucks.append({
            "name": f"T{n}",
            "waste": "refuse",
            "capacity_kg": 8000,
            "depot": f"{middle}/{middle}",
            "shift": {"from": "06:00", "until": "15:00"},
            "radio_outages": [{"from": "06:40", "until": "08:00"}] if n % 5 == 1 else [],
            "route": [
                {"street": s["name"], "kg": rng.randint(40, 120), "loading_seconds": rng.randint(40, 90)}
                for s in own
            ],
        })
    for n, truck in enumerate(rng.sample(trucks, breakdowns)):
        truck["breaks_down_at"] = f"{6 + n % 6:02}:30"
    dumps = [
        {"name": f"dump {x}", "at": f"{x}/{middle}", "wastes": ["refuse"], "unloading_seconds": 600}
        for x in (0, side - 1)
    ]
    return {"streets": streets, "dumps": dumps, "trucks": trucks}


if __name__ == "__main__":
    json.dump(scenario(*map(int, sys.argv[1:])), sys.stdout)
