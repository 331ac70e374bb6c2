#!/usr/bin/env python3
"""Checks the built program's printed report against its input, up to the size of a city.

It drives each printed route again with its own arithmetic, and shares no code with the program.
"""
import collections
import heapq
import json
import os
import pathlib
import random
import re
import subprocess

import grid

# A report has some of these, in this order.
TITLES_AFTER_ROUTES = [
    "The dispatcher's list",
    "What the dispatcher hasn't heard",
    "Urgent streets",
    "Overtime",
    "Unserved so far",
    "Left for tomorrow",
]


def seconds(clock):
    return sum(int(part) * unit for part, unit in zip(clock.split(":"), (3600, 60, 1)))


def clock_at(minute):
    return f"{minute // 60:02}:{minute % 60:02}"


def passes(street):
    forward = (street["from"], street["to"])
    return [forward] if street.get("one_way") else [forward, forward[::-1]]


def is_broken(rows):
    return rows[-1][-1] == "broke down"


class Town:
    def __init__(self, scenario):
        self.streets = {street["name"]: street for street in scenario["streets"]}
        self.dumps = {dump["name"]: dump for dump in scenario["dumps"]}
        self.pickups = {
            (pickup["street"], truck["waste"]): pickup
            for truck in scenario["trucks"]
            for pickup in truck["route"]
        }
        self.exits = collections.defaultdict(list)
        for street in scenario["streets"]:
            for start, end in passes(street):
                self.exits[start].append((end, street["drive_seconds"]))

    def drive(self, start, goal):
        queue, seen = [(0, start)], set()
        while True:
            time, at = heapq.heappop(queue)
            if at == goal:
                return time
            if at not in seen:
                seen.add(at)
                for end, length in self.exits[at]:
                    heapq.heappush(queue, (time + length, end))

    def has_taken_urgent(self, truck, rows):
        own = {stop["street"] for stop in truck["route"]}
        names = [match[1] for row in rows if (match := re.match(r"collect (.*) \(", row[-1]))]
        return any(
            name not in own and self.pickups[name, truck["waste"]].get("urgent") for name in names
        )

    def replay(self, truck, rows, now):
        """Checks one truck's route, and yields the pickups that it collects."""
        at, time, load = truck["depot"], seconds(truck["shift"]["from"]), 0
        limit = truck["shift"]["until"]
        # A broken truck may have been kept late by an urgent street that it never reached.
        if self.has_taken_urgent(truck, rows) or is_broken(rows):
            limit = truck.get("overtime_until", limit)
        for row in rows:
            if row == [f"{truck.get('breaks_down_at')}:00", "broke down"]:
                return
            clock, progress, printed_load, task = row
            if match := re.match(r"collect (.*) \((.*) to (.*)\)", task):
                name, start, end = match.groups()
                street, pickup = self.streets[name], self.pickups[name, truck["waste"]]
                assert (start, end) in passes(street), row
                work = street["drive_seconds"] + pickup["loading_seconds"]
                load += pickup["kg"]
                yield name, truck["waste"]
            elif task == "park at the depot":
                start, end, work = truck["depot"], truck["depot"], 0
            else:
                dump = self.dumps[task.removeprefix("unload at ")]
                assert truck["waste"] in dump["wastes"], row
                start, end, work, load = dump["at"], dump["at"], dump["unloading_seconds"], 0
            assert seconds(clock) >= time + self.drive(at, start) + work, row
            at, time = end, seconds(clock)
            assert progress == ("done" if time <= now else "planned"), row
            assert printed_load == f"{load} kg", row
            assert load <= truck["capacity_kg"] and time <= seconds(limit), row
        assert at == truck["depot"] and load == 0, truck["name"]


# A truck's entry in the scenario, its printed rows, and the pickups that those collect, in order.
Route = collections.namedtuple("Route", "truck rows pickups")


class Report:
    """Runs the program, finds its sections by their titles, and replays every truck's route."""

    def __init__(self, scenario, *options):
        output = subprocess.check_output(
            [os.environ["PROGRAM"], "-", *options], input=json.dumps(scenario), text=True
        )
        self.summary, *sections = output.split("\n\n")
        self.now = seconds(self.summary.split()[1].rstrip(":"))
        self.sections = {}
        for title, *lines in map(str.splitlines, sections):
            assert title not in self.sections, title
            self.sections[title] = [
                re.split(r"  +", line.strip()) for line in lines if line != "  none"
            ]

        titles = [*map(route_title, scenario["trucks"]), *TITLES_AFTER_ROUTES]
        assert list(self.sections) == [title for title in titles if title in self.sections]
        assert ("Unserved so far" in self.sections) != ("Left for tomorrow" in self.sections)

        self.town = Town(scenario)
        self.routes = []
        for truck in scenario["trucks"]:
            rows = self.sections[route_title(truck)]
            self.routes.append(Route(truck, rows, list(self.town.replay(truck, rows, self.now))))


def route_title(truck):
    title = "Route of {name} ({waste}, up to {capacity_kg} kg, until {shift[until]}:00)"
    return title.format(**truck)


def check_whole_day(scenario, *options):
    """Checks a day by whose end the dispatcher has heard everything, and returns what's left."""
    report = Report(scenario, *options)
    ledger, left = report.sections["The dispatcher's list"], report.sections["Left for tomorrow"]
    assert len(report.sections) == len([*report.routes, ledger, left])

    statuses = dict.fromkeys(report.town.pickups, "unserved")
    for truck, _, pickups in report.routes:
        for pickup in pickups:
            assert statuses[pickup] == "unserved", f"{pickup} was collected twice"
            statuses[pickup] = f"collected by {truck['name']}"

    unserved = [list(pickup) for pickup, status in statuses.items() if status == "unserved"]
    assert ledger == [[*pickup, status] for pickup, status in statuses.items()]
    assert [row[:2] for row in left] == unserved
    assert report.summary.endswith(
        f": {len(statuses) - len(unserved)} collected, 0 assigned, 0 awaiting confirmation, "
        f"{len(unserved)} unserved"
    )
    return unserved


def check_left(scenario, *options):
    """Checks that what's left for tomorrow is what no route collects, whatever was heard."""
    report = Report(scenario, *options)
    collected = {pickup for route in report.routes for pickup in route.pickups}
    left = [tuple(row[:2]) for row in report.sections["Left for tomorrow"]]
    assert left == [pickup for pickup in report.town.pickups if pickup not in collected], options


def with_dead_radios(scenario, rng):
    """The scenario with two radios that fail for good, at or soon after a breakdown."""
    trucks = [dict(truck) for truck in scenario["trucks"]]
    breakdowns = [seconds(truck["breaks_down_at"]) for truck in trucks if "breaks_down_at" in truck]
    for truck in rng.sample(trucks, 2):
        minute = rng.choice(breakdowns) // 60 + rng.randrange(4)
        truck["radio_outages"] = [{"from": clock_at(minute), "until": "47:59"}]
    return {**scenario, "trucks": trucks}


def check_list(ledger, drivers, done, broken):
    """Checks the dispatcher's list against the routes, allowing for news that it hasn't heard."""
    awaited = []
    for street, waste, status in ledger:
        driver = drivers.get((street, waste))
        if status == "unserved":
            assert driver is None, street
            continue
        kind, name = re.split(" by | to | confirmation from ", status, maxsplit=1)
        if kind == "collected":
            assert driver == name and (street, waste) in done, street
        elif kind == "assigned":
            assert driver == name or (driver is None and name in broken), street
        else:
            assert driver in (name, None) and name not in awaited, street
            awaited.append(name)


def check_unfolding(scenario, times, *options):
    """Stops one day at each time, and checks each report by itself and against the one before."""
    trucks = scenario["trucks"]
    orders = [[(stop["street"], truck["waste"]) for stop in truck["route"]] for truck in trucks]
    begun = [[] for _ in trucks]
    for until in times:
        report = Report(scenario, "--until", until, *options)
        drivers, done, broken = {}, set(), set()
        for n, (truck, rows, order) in enumerate(report.routes):
            for pickup in order:
                assert pickup not in drivers, f"{pickup} is driven to twice"
                drivers[pickup] = truck["name"]
            past = [row for row in rows if row[1] == "done"]
            done.update(order[:sum(row[3].startswith("collect ") for row in past)])

            if is_broken(rows):
                broken.add(truck["name"])
                begun[n] = [row for row in begun[n] if row[0] <= rows[-1][0]]
            else:
                assert [pickup for pickup in order if pickup in orders[n]] == orders[n], until
            legs = [[row[0], *row[2:]] for row in rows]
            assert legs[:len(begun[n])] == begun[n], until

            # Only a crew that has parked ever waits between legs.
            is_under_way = past and seconds(past[-1][0]) < report.now and "park" not in past[-1][3]
            orders[n], begun[n] = order, legs[:len(past) + bool(is_under_way)]

        ledger = report.sections["The dispatcher's list"]
        assert [tuple(row[:2]) for row in ledger] == list(report.town.pickups)
        check_list(ledger, drivers, done, broken)


def with_urgency(scenario, rng, share):
    """The scenario with a share of urgent stops, and overtime for most of the crews."""
    trucks = []
    for truck in scenario["trucks"]:
        route = [{**stop, "urgent": rng.random() < share} for stop in truck["route"]]
        truck = {**truck, "route": route}
        if not trucks or rng.random() < 0.8:
            shift_end = seconds(truck["shift"]["until"]) // 60
            truck["overtime_until"] = clock_at(shift_end + rng.randrange(90))
        trucks.append(truck)
    return {**scenario, "trucks": trucks}


def check_urgent(scenario, *options):
    """Checks the urgent streets and the overtime against the routes, and returns the overtime."""
    report = Report(scenario, *options)
    visits, overtime = {}, []
    for truck, rows, pickups in report.routes:
        legs = [row for row in rows if row[-1] != "broke down"]
        stops = [row for row in legs if row[-1].startswith("collect ")]
        for pickup, (clock, progress, *_) in zip(pickups, stops):
            when = f"at {clock}" if progress == "done" else f"for {clock}"
            visits[pickup] = f"{progress} by {truck['name']} {when}"
        if legs and (late := seconds(legs[-1][0]) - seconds(truck["shift"]["until"])) > 0:
            overtime.append([truck["name"], f"{late // 60}m{late % 60:02}s"])

    assert report.sections["Urgent streets"] == [
        [*pickup, visits.get(pickup, "on nobody's route")]
        for pickup, stop in report.town.pickups.items()
        if stop["urgent"]
    ], options
    assert report.sections["Overtime"] == overtime, options
    return overtime


def long_road():
    """Ada's backup works its way from her one street, while Bo is idle beside it."""
    blocks = [
        {"name": f"Block {n}", "from": f"J{n}", "to": f"J{n + 1}", "drive_seconds": 10}
        for n in range(90)
    ]
    side = {"name": "Side St", "from": "J0", "to": "End", "drive_seconds": 60}
    shift = {"from": "06:00", "until": "07:30"}
    crew = {"waste": "refuse", "capacity_kg": 8000, "depot": "J0", "shift": shift}
    side_route = [{"street": "Side St", "kg": 100, "loading_seconds": 900}]
    road_route = [{"street": block["name"], "kg": 20, "loading_seconds": 10} for block in blocks]
    return {
        "streets": [*blocks, side],
        "dumps": [
            {"name": f"dump {at}", "at": at, "wastes": ["refuse"], "unloading_seconds": 300}
            for at in ("J0", "J90")
        ],
        "trucks": [
            {**crew, "name": "Ada", "route": side_route, "backup": "Cy", "breaks_down_at": "06:15"},
            {**crew, "name": "Bo", "route": [], "shift": {**shift, "until": "06:45"}},
            {**crew, "name": "Cy", "route": road_route, "depot": "J90"},
        ],
        "radio": {"loss_percent": 0, "max_delay_seconds": 30},
    }


example = json.loads((pathlib.Path(__file__).parent / "../examples/town.json").read_text())
for seed in range(30):
    check_whole_day(example, "--seed", str(seed))

for seed in range(40):
    loss = [0, 30, 90, 100][seed % 4]
    patchy = with_dead_radios(example, random.Random(seed))
    check_left(patchy, "--seed", str(seed), "--loss", str(loss))

morning = [clock_at(minute) for minute in range(6 * 60, 10 * 60, 4)]
for seed, loss in enumerate([0, 30, 60, 90]):
    check_unfolding(example, morning, "--seed", str(seed), "--loss", str(loss))

overtime = []
for seed in range(40):
    day = with_urgency(example, random.Random(seed), share=0.5)
    for until in [], ["--until", morning[seed]]:
        overtime += check_urgent(day, "--seed", str(seed), *until)
assert overtime

for seed in range(1, 21):
    assert check_whole_day(long_road(), "--seed", str(seed)) == [], seed

# This city has 9,660 streets, and its 49 other trucks have time for all that the broken one left.
assert check_whole_day(grid.scenario(side=70, truck_count=50, breakdowns=1)) == []
