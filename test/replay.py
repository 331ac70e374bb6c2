#!/usr/bin/env python3
"""Checks the built program's printed report against its input, up to the size of a city.

It drives each printed route again with its own arithmetic, and shares no code with the program.
"""
import collections
import heapq
import json
import os
import pathlib
import re
import subprocess

import grid


def seconds(clock):
    return sum(int(part) * unit for part, unit in zip(clock.split(":"), (3600, 60, 1)))


def passes(street):
    forward = (street["from"], street["to"])
    return [forward] if street.get("one_way") else [forward, forward[::-1]]


class Town:
    def __init__(self, scenario):
        self.streets = {street["name"]: street for street in scenario["streets"]}
        self.dumps = {dump["name"]: dump for dump in scenario["dumps"]}
        self.pickups = {
            (pickup["street"], truck["waste"]): pickup
            for truck in scenario["trucks"]
            for pickup in truck["route"]
        }
        self.exits = collections.defaultdict(list)
        for street in scenario["streets"]:
            for start, end in passes(street):
                self.exits[start].append((end, street["drive_seconds"]))

    def drive(self, start, goal):
        queue, seen = [(0, start)], set()
        while True:
            time, at = heapq.heappop(queue)
            if at == goal:
                return time
            if at not in seen:
                seen.add(at)
                for end, length in self.exits[at]:
                    heapq.heappush(queue, (time + length, end))

    def replay(self, truck, rows):
        """Checks one truck's route, and yields the pickups that it collects."""
        at, time, load = truck["depot"], seconds(truck["shift"]["from"]), 0
        for row in rows:
            if row == [f"{truck.get('breaks_down_at')}:00", "broke down"]:
                return
            clock, progress, printed_load, task = row
            if match := re.match(r"collect (.*) \((.*) to (.*)\)", task):
                name, start, end = match.groups()
                street, pickup = self.streets[name], self.pickups[name, truck["waste"]]
                assert (start, end) in passes(street), row
                work = street["drive_seconds"] + pickup["loading_seconds"]
                load += pickup["kg"]
                yield name, truck["waste"]
            elif task == "park at the depot":
                start, end, work = truck["depot"], truck["depot"], 0
            else:
                dump = self.dumps[task.removeprefix("unload at ")]
                assert truck["waste"] in dump["wastes"], row
                start, end, work, load = dump["at"], dump["at"], dump["unloading_seconds"], 0
            assert seconds(clock) >= time + self.drive(at, start) + work, row
            at, time = end, seconds(clock)
            assert progress == "done" and printed_load == f"{load} kg", row
            assert load <= truck["capacity_kg"] and time <= seconds(truck["shift"]["until"]), row
        assert at == truck["depot"] and load == 0, truck["name"]


def check(scenario, *options):
    output = subprocess.check_output(
        [os.environ["PROGRAM"], "-", *options], input=json.dumps(scenario), text=True
    )
    summary, *sections = output.split("\n\n")
    *routes, ledger, left = [
        [re.split(r"  +", line.strip()) for line in section.splitlines()[1:] if line != "  none"]
        for section in sections
    ]
    assert len(routes) == len(scenario["trucks"])

    town = Town(scenario)
    statuses = dict.fromkeys(town.pickups, "unserved")
    for truck, rows in zip(scenario["trucks"], routes):
        for pickup in town.replay(truck, rows):
            assert statuses[pickup] == "unserved", f"{pickup} was collected twice"
            statuses[pickup] = f"collected by {truck['name']}"

    unserved = [list(pickup) for pickup, status in statuses.items() if status == "unserved"]
    assert ledger == [[*pickup, status] for pickup, status in statuses.items()]
    assert [row[:2] for row in left] == unserved
    assert summary.endswith(
        f": {len(statuses) - len(unserved)} collected, 0 assigned, 0 awaiting confirmation, "
        f"{len(unserved)} unserved"
    )
    return unserved


example = json.loads((pathlib.Path(__file__).parent / "../examples/town.json").read_text())
for seed in range(30):
    check(example, "--seed", str(seed))

# This city has 9,660 streets, and its 49 other trucks have time for all that the broken one left.
assert check(grid.scenario(side=70, truck_count=50, breakdowns=1)) == []
