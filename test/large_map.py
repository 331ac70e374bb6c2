#!/usr/bin/env python3
"""Checks that one district's day takes seconds, however large the map around it."""
import json
import os
import random
import subprocess

import grid

JUNCTIONS = 50_000
district = grid.scenario(side=20, truck_count=4, breakdowns=1)


def report(streets):
    scenario = json.dumps({**district, "streets": streets})
    return subprocess.check_output(
        [os.environ["PROGRAM"], "-"], input=scenario, text=True, timeout=40
    )


def street(start, end, seconds):
    return {"name": f"{start} to {end}", "from": start, "to": end, "drive_seconds": seconds}


def bypass(start, end, blocks):
    """A road that takes 5 seconds, however many blocks it has."""
    junctions = [start, *(f"bypass {n}" for n in range(1, blocks)), end]
    return [street(a, b, 5 if a == start else 0) for a, b in zip(junctions, junctions[1:])]


def suburb(entrance, rng):
    """Streets that branch out from one junction, which needn't be in the district."""
    junctions = [entrance, *(f"suburb {n}" for n in range(JUNCTIONS))]
    return [
        street(junctions[rng.randrange(n)], junctions[n], rng.randrange(90))
        for n in range(1, len(junctions))
    ]


alone = report(district["streets"])

# No crew stops on the bypass, but they all may drive along it. The rest makes no drive quicker.
rng = random.Random(1)
ends = "10/10", f"0/{rng.randrange(20)}"
short = bypass(*ends, blocks=1)
expected = report(district["streets"] + short)
assert expected != alone
for extra in (
    bypass(*ends, blocks=JUNCTIONS),
    short + suburb(rng.choice(district["streets"])["to"], rng),
    short + suburb("an island", rng),
):
    streets = district["streets"] + extra
    rng.shuffle(streets)
    assert report(streets) == expected, extra[-1]

own = {block["name"] for block in district["streets"]}
city = [
    {**block, "drive_seconds": 60}
    for block in grid.grid_streets(224, random.Random(1))
    if block["name"] not in own
]
assert report(district["streets"] + city) == alone
