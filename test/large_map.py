#!/usr/bin/env python3
"""Checks that one district's day takes seconds, however large the map around it."""
import json
import os
import random
import subprocess

import grid


def report(scenario):
    return subprocess.check_output(
        [os.environ["PROGRAM"], "-"], input=json.dumps(scenario), text=True, timeout=40
    )


district = grid.scenario(side=20, truck_count=4, breakdowns=1)
own = {street["name"] for street in district["streets"]}
city = [
    {**street, "drive_seconds": 60}
    for street in grid.grid_streets(224, random.Random(1))
    if street["name"] not in own
]
assert report({**district, "streets": district["streets"] + city}) == report(district)
