#!/usr/bin/env python3
"""Runs the built program on very large events, and checks the rules on what it prints."""
import json
import os
import random
import subprocess
import time

RATES = [300, 800, 1500, 2500, 5000, 6000, 15000]
GROUPS = 100_000


def event(seed, edge_count, plan_count, most_viewers, core_kbps_each):
    """Each group crosses the core, a region and an edge. Some edges can't admit everyone."""
    rng = random.Random(seed)
    groups, audience = [], {}
    for number in range(GROUPS):
        edge = rng.randrange(edge_count)
        group = {
            "name": f"group-{number}",
            "viewers": rng.randint(1, most_viewers),
            "links": ["core", f"region-{edge % 50}", f"edge-{edge}"],
            "plan": f"plan-{rng.randrange(plan_count)}",
            "device_limit": f"q{rng.choice(RATES[2:])}",
        }
        groups.append(group)
        for link in group["links"]:
            audience[link] = audience.get(link, 0) + group["viewers"]

    kbps_each = {"core": (core_kbps_each,) * 2, "region": (2000, 5000), "edge": (100, 8000)}
    return {
        "qualities": [{"name": f"q{kbps}", "kbps": kbps} for kbps in RATES],
        "plans": [{"name": f"plan-{n}", "weight": n + 1} for n in range(plan_count)],
        "links": [
            {"name": name, "capacity_kbps": viewers * rng.randint(*kbps_each[name.split("-")[0]])}
            for name, viewers in audience.items()
        ],
        "groups": groups,
    }


def check_rules(scenario, allocation):
    pairs = list(zip(scenario["groups"], allocation["groups"], strict=True))
    capacity = {link["name"]: link["capacity_kbps"] for link in scenario["links"]}
    spare, spare_at_minimum = dict(capacity), dict(capacity)
    for group, share in pairs:
        admitted = sum(ceiling["viewers"] for ceiling in share["ceilings"])
        assert admitted + share["refused"] == group["viewers"], share
        for link in group["links"]:
            spare[link] -= sum(each["viewers"] * each["kbps"] for each in share["ceilings"])
            spare_at_minimum[link] -= admitted * RATES[0]

    for link in allocation["links"]:
        assert link["spare_kbps"] == spare[link["name"]] >= 0, link

    for group, share in pairs:
        if share["refused"]:
            assert spare_at_minimum[share["limited_by"]] < RATES[0], share

        top = int(group["device_limit"][1:])
        rates = [0] * (share["refused"] > 0) + [ceiling["kbps"] for ceiling in share["ceilings"]]
        assert max(rates) <= top, share
        steps = [min(r for r in RATES if r > kbps) - kbps for kbps in rates if kbps < top]
        assert all(min(spare[link] for link in group["links"]) < step for step in steps), share
        if steps:
            assert share["limited_by"] in group["links"], share
            assert spare[share["limited_by"]] < steps[0], share
        else:
            assert share["limited_by"] is None, share


def run(title, scenario):
    text = json.dumps(scenario).encode()
    start = time.monotonic()
    printed = subprocess.check_output([os.environ["PROGRAM"], "--json"], input=text, timeout=120)
    print(f"{title}: {time.monotonic() - start:.1f} s")
    check_rules(scenario, json.loads(printed))


run("100 million viewers", event(1, 10_000, 3, 2000, 2500))
run("a plan for nearly every group", event(2, 10_000, GROUPS, 2000, 2500))
run("huge groups, most with an edge to themselves", event(3, GROUPS, 1, 10**10, 280))
