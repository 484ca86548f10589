#!/usr/bin/env python3
"""Runs the built program on very large events, and checks the rules on what it prints."""
import heapq
import json
import math
import os
import random
import subprocess
import time

RATES = [300, 800, 1500, 2500, 5000, 6000, 15000]
STEPS = [kbps - below for below, kbps in zip([0] + RATES, RATES)]
GROUPS = 100_000


def event(seed, edge_count, plan_count, sizes, core_kbps_each):
    """Each group crosses the core, a region and an edge. Some edges can't admit everyone."""
    rng = random.Random(seed)
    groups, audience = [], {}
    for number in range(GROUPS):
        edge = rng.randrange(edge_count)
        group = {
            "name": f"group-{number}",
            "viewers": rng.randint(*sizes),
            "links": ["core", f"region-{edge % 50}", f"edge-{edge}"],
            "plan": f"plan-{rng.randrange(plan_count)}",
            "device_limit": f"q{rng.choice(RATES[2:])}",
        }
        groups.append(group)
        for link in group["links"]:
            audience[link] = audience.get(link, 0) + group["viewers"]

    kbps_each = {"core": (core_kbps_each,) * 2, "region": (2000, 5000), "edge": (100, 8000)}
    return {
        "qualities": [{"name": f"q{kbps}", "kbps": kbps} for kbps in RATES],
        "plans": [{"name": f"plan-{n}", "weight": n + 1} for n in range(plan_count)],
        "links": [
            {"name": name, "capacity_kbps": viewers * rng.randint(*kbps_each[name.split("-")[0]])}
            for name, viewers in audience.items()
        ],
        "groups": groups,
    }


def with_headroom(scenario):
    """Every link keeps some of its capacity free, and an edge may keep nearly all of it."""
    rng = random.Random(0)
    for link in scenario["links"]:
        link["headroom_percent"] = rng.randint(1, 99 if link["name"].startswith("edge") else 30)

    return scenario


def usable(link):
    return link["capacity_kbps"] * (100 - link.get("headroom_percent", 0)) // 100


def check_rules(scenario, allocation):
    pairs = list(zip(scenario["groups"], allocation["groups"], strict=True))
    capacity = {link["name"]: usable(link) for link in scenario["links"]}
    spare, spare_at_minimum = dict(capacity), dict(capacity)
    for group, share in pairs:
        admitted = sum(ceiling["viewers"] for ceiling in share["ceilings"])
        assert admitted + share["refused"] == group["viewers"], share
        for link in group["links"]:
            spare[link] -= sum(each["viewers"] * each["kbps"] for each in share["ceilings"])
            spare_at_minimum[link] -= admitted * RATES[0]

    for link in allocation["links"]:
        assert link["spare_kbps"] == spare[link["name"]] >= 0, link

    for group, share in pairs:
        if share["refused"]:
            assert spare_at_minimum[share["limited_by"]] < RATES[0], share

        top = int(group["device_limit"][1:])
        rates = [0] * (share["refused"] > 0) + [ceiling["kbps"] for ceiling in share["ceilings"]]
        assert max(rates) <= top, share
        steps = [min(r for r in RATES if r > kbps) - kbps for kbps in rates if kbps < top]
        assert all(min(spare[link] for link in group["links"]) < step for step in steps), share
        if steps:
            assert share["limited_by"] in group["links"], share
            assert spare[share["limited_by"]] < steps[0], share
        else:
            assert share["limited_by"] is None, share


def fraction(above, below):
    """Sorts as the exact fraction does, since two that differ do so by more than 1 in 2^126."""
    return (above << 128) // below


def check_turns(scenario, allocation):
    """Checks who went first: each viewer who was held back found a link full of earlier moves.

    A move is one viewer going up one step. Its place in the queue is (turn, share served, group).
    Only one allocation that's within capacity passes this, so it's as strict as a model would be.
    """
    weights = {plan["name"]: plan["weight"] for plan in scenario["plans"]}
    made = {link["name"]: [] for link in scenario["links"]}
    held_back = []
    for at, (group, share) in enumerate(zip(scenario["groups"], allocation["groups"])):
        at_rate = {ceiling["kbps"]: ceiling["viewers"] for ceiling in share["ceilings"]}
        waiting, served = group["viewers"], group["viewers"] - share["refused"]
        for kbps, step in zip(RATES, STEPS):
            if waiting == 0 or kbps > int(group["device_limit"][1:]):
                break

            turn = 0 if kbps == RATES[0] else fraction(kbps, weights[group["plan"]])
            if served < waiting:
                is_worst_off = waiting == group["viewers"]
                place = (turn, fraction(served, waiting), at)
                held_back.append((place, step, group, share if is_worst_off else None))
            if served > 0:
                last = (-turn, -fraction(served - 1, waiting), -at, served - 1, waiting, step)
                for link in group["links"]:
                    made[link].append(last)

            waiting, served = served, served - at_rate.get(kbps, 0)

    room_until = {
        link["name"]: last_room(made[link["name"]], link["spare_kbps"])
        for link in allocation["links"]
    }
    assert len(held_back) > GROUPS // 2, "the event isn't congested enough to test who goes first"
    for place, step, group, share in held_back:
        full = [link for link in group["links"] if room_until[link][step] < place]
        assert full, f"{group} lost a step of {step} kbps to a viewer who came later"
        assert share is None or share["limited_by"] == full[0], (share, full)


def last_room(moves, spare):
    """For each size of step, the place of the move that left a link with no room for it.

    It takes moves back, latest first. `moves` has each group's last one, with its place negated.
    """
    heapq.heapify(moves)
    places, place = {}, (math.inf,)
    for step in sorted(STEPS):
        while spare < step and moves:
            turn, share, at, viewer, waiting, cost = heapq.heappop(moves)
            place, spare = (-turn, -share, -at), spare + cost
            if viewer > 0:
                before = (turn, -fraction(viewer - 1, waiting), at, viewer - 1, waiting, cost)
                heapq.heappush(moves, before)

        places[step] = place if spare >= step else (-math.inf,)

    return places


def check_needs(scenario):
    """Orders just what's needed, and then a kilobit less of the core, which everyone crosses."""
    rng = random.Random(0)
    for each in scenario["plans"] + scenario["groups"][::3]:
        each["target"] = f"q{rng.choice(RATES[:5])}"

    needs = ask("  its needs", scenario, "--needs")["links"]
    for link, need in zip(scenario["links"], needs, strict=True):
        link["capacity_kbps"] = need["needed_kbps"]
    assert missed_goals(scenario, ask("  with what's needed", scenario)) == []

    for link, need in zip(scenario["links"], needs):
        link["capacity_kbps"] = need["needed_kbps"] - 1 if link["name"] == "core" else 2**63 - 1
    assert needs[0]["name"] == "core"
    assert missed_goals(scenario, ask("  a kilobit short", scenario)) == [(needs[0]["set_by"], 1)]
    check_admit_figures(scenario, needs)


def check_admit_figures(scenario, needs):
    """Orders just enough to admit everyone, and then a kilobit less of the core."""
    for link, need in zip(scenario["links"], needs, strict=True):
        link["capacity_kbps"] = need["admit_kbps"]
    assert refused(ask("  with the admit figures", scenario)) == 0

    scenario["links"][0]["capacity_kbps"] -= 1
    assert refused(ask("  a kilobit short", scenario)) == 1


def refused(allocation):
    return sum(share["refused"] for share in allocation["groups"])


def missed_goals(scenario, allocation):
    """The groups that have viewers refused or below their goal, and how many."""
    targets = {plan["name"]: plan["target"] for plan in scenario["plans"]}
    missed = []
    for group, share in zip(scenario["groups"], allocation["groups"], strict=True):
        target = group.get("target", targets[group["plan"]])
        goal = min(int(target[1:]), int(group["device_limit"][1:]))
        happy = sum(each["viewers"] for each in share["ceilings"] if each["kbps"] >= goal)
        if happy < group["viewers"]:
            missed.append((group["name"], group["viewers"] - happy))

    return missed


def ask(title, scenario, *options):
    text = json.dumps(scenario).encode()
    start = time.monotonic()
    command = [os.environ["PROGRAM"], "--json", *options]
    printed = subprocess.check_output(command, input=text, timeout=120)
    print(f"{title}: {time.monotonic() - start:.1f} s")
    return json.loads(printed)


def run(title, scenario):
    allocation = ask(title, scenario)
    check_rules(scenario, allocation)
    check_turns(scenario, allocation)
    check_needs(scenario)


run("100 million viewers", event(1, 10_000, 3, (1, 2000), 2500))
run("a plan for nearly every group", event(2, 10_000, GROUPS, (1, 2000), 2500))
run("huge groups, most with an edge to themselves", event(3, GROUPS, 1, (1, 10**10), 280))
run("groups of nearly one size", event(4, 10_000, 3, (10**10, 10**10 + 5), 1500))
run("headroom on every link", with_headroom(event(5, 10_000, 3, (1, 2000), 1500)))
