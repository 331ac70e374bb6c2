#!/usr/bin/env python3
"""Checks that one district's day takes seconds, however large the map around it."""
import json
import os
import random
import subprocess

import grid

JUNCTIONS = 50_000


def report(district, streets):
    scenario = json.dumps({**district, "streets": streets})
    return subprocess.check_output(
        [os.environ["PROGRAM"], "-"], input=scenario, text=True, timeout=40
    )


def street(start, end, seconds):
    return {"name": f"{start} to {end}", "from": start, "to": end, "drive_seconds": seconds}


def bypass(start, end, blocks):
    """A road that takes 5 seconds, however many blocks it has."""
    junctions = [start, *(f"bypass {n}" for n in range(1, blocks)), end]
    return [street(a, b, 5 if a == start else 0) for a, b in zip(junctions, junctions[1:])]


def suburb(entrance, rng):
    """Streets that branch out from one junction, which needn't be in the district."""
    junctions = [entrance, *(f"suburb {n}" for n in range(JUNCTIONS))]
    return [
        street(junctions[rng.randrange(n)], junctions[n], rng.randrange(90))
        for n in range(1, len(junctions))
    ]


def check_shapes(district, rng):
    """No crew stops on the bypass, but all may drive along it. The rest makes no drive quicker."""
    own = district["streets"]
    ends = district["trucks"][0]["depot"], rng.choice(district["dumps"])["at"]
    short = bypass(*ends, blocks=1)
    expected = report(district, own + short)
    assert expected != report(district, own)
    for extra in (
        bypass(*ends, blocks=JUNCTIONS),
        short + suburb(rng.choice(own)["to"], rng),
        short + suburb("an island", rng),
    ):
        streets = own + extra
        rng.shuffle(streets)
        assert report(district, streets) == expected, extra[-1]


def check_city(district, rng):
    """The district is a corner of a grid of 50,176 junctions."""
    own = district["streets"]
    names = {block["name"] for block in own}
    city = [
        {**block, "drive_seconds": 60}
        for block in grid.grid_streets(224, rng)
        if block["name"] not in names
    ]
    assert report(district, own + city) == report(district, own)


check_shapes(grid.scenario(side=8, truck_count=4, breakdowns=1), random.Random(1))
check_city(grid.scenario(side=20, truck_count=4, breakdowns=1), random.Random(1))
