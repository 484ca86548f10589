#!/bin/sh
# Uses the library as its callers do: from a project of their own, which adds it as a package.
set -eu

library=$(cd "$(dirname "$0")/.." && pwd)
caller=$(mktemp -d)
trap 'rm -rf "$caller"' EXIT
cd "$caller"

# Runs src/main.stet, and compares all that it prints. Its exit code has to be $2, or else 0.
expect_output() {
  code=0
  printed=$(stet run src/main.stet) || code=$?
  [ "$code" = "${2:-0}" ] || { echo "expected exit code ${2:-0}, but got $code"; exit 1; }
  [ "$printed" = "$1" ] || { echo "expected '$1', but got '$printed'"; exit 1; }
}

# Prints README.md's Stet example of that number, counting from 1.
readme_example() {
  awk -v wanted="$1" '
    /^```/ { shown = $0 == "```stet" && ++count == wanted; next }
    shown
  ' "$library/README.md"
}

mkdir src
head -n 1 "$library/package.stet" > package.stet
stet add "$library" streaming/shares

# README.md's examples work as they're written.
readme_example 1 > src/main.stet
expect_output '7 at sd
3 at hd'

readme_example 2 > src/main.stet
expect_output '180 kbps used'

# Read that way, a misspelled limit is an error that the caller catches, and there's no allocation.
readme_example 2 | sed 's/"headroom_percent"/"headroom"/' > src/main.stet
error="line 3: the name at column 51 isn't allowed here. Did you mean headroom_percent?"
expect_output "can't read the scenario: \"links[0]\": $error" 1

# A caller can name each type that goes in or comes out, tell the mistakes apart, and rest a claim
# of their own on the library's.
cat > src/main.stet <<'END'
import streaming/shares {
  Allocation, Ceiling, Group, HeadroomPercent, Kbps, Kind, Link, LinkLoad, LinkNeed, Mistake, Needs,
  Plan, PlanShortfall, Quality, Rate, Scenario, Share, Viewers, Weight, allocate, needs_of,
}

fn event(viewers: Viewers, kbps: Rate, weight: Weight, capacity_kbps: Kbps) -> Scenario {
  Scenario {
    qualities: [Quality { name: "sd", kbps }],
    plans: [Plan { name: "basic", weight, target: "sd" }],
    links: [Link { name: "core", capacity_kbps }],
    groups: [Group { name: "town", viewers, links: ["core"], plan: "basic" }],
  }
}

fn with_headroom(take scenario: Scenario, headroom_percent: HeadroomPercent) -> Scenario {
  for edit link in scenario.links { link.headroom_percent = headroom_percent }
  scenario
}

fn allocate_safely(scenario: Scenario) -> Allocation {
  claim if succeeds {
    result.links.size == scenario.links.size
      and every at, link in scenario.links { result.links[at].used_kbps <= link.capacity_kbps }
  }

  allocate(scenario)
}

fn missing_kind(mistake: Mistake) -> Kind? {
  if mistake is :unknown_name(_, kind, _) { kind } else { none }
}

fn main() {
  scenario = event(3, 10, 1, 25)
  allocation = allocate_safely(scenario)
  share: Share = allocation.groups[0]
  ceiling: Ceiling = share.ceilings[0]
  load: LinkLoad = allocation.links[0]
  Console.print("{share.refused} refused, {ceiling.viewers} admitted, {load.spare_kbps} spare")
  needs: Needs = needs_of(scenario)
  need: LinkNeed = needs.links[0]
  shortfall: PlanShortfall = needs.plans[0]
  Console.print("{need.short_kbps} short, for {shortfall.refused} of {shortfall.viewers}")
  careful = allocate_safely(with_headroom(scenario, 30)).links[0]
  Console.print("with headroom, {careful.used_kbps} used and {careful.spare_kbps} spare")
  _ = allocate(Scenario { ..scenario, plans: [] }) catch mistake {
    Console.print("{missing_kind(mistake)?.name else "-"}: {mistake}")
  }
}
END

expect_output "1 refused, 2 admitted, 5 spare
5 short, for 1 of 3
with headroom, 10 used and 7 spare
plan: group 'town': there is no plan named 'basic'"

# The library's proofs are made again in the caller's project, and have to hold there too.
stet prove
