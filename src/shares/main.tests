// These tests run the real main on a simulated machine.
import server/scenarios { CommandResult, run_command, start_command }
import ./inputs { Input, example, example_with_targets, small, town }

const most = "9223372036854775807"
const too_large = "shares: link 'core': a figure would pass 9,223,372,036,854,775,807\n"

fn with_tool(scene: fn()) {
  scenarios.run(main, autostart: false, files: [("final.json", example.text)], scene)
}

fn run(arguments: Str, input: Input) -> CommandResult { run_command(arguments, input: input.text) }

// Allocating

// Worked by hand: 84.5 Gbps of the core goes on earlier turns. Then city-tv's step to 4k ties with
// city-web's to 1080p, and the 15.5 Gbps that's left raises 14.1% of each.
const example_tables = """
  group        refused  limited by  ceilings
  city-tv            0  core        6,873 at 1080p, 1,127 at 4k
  city-web           0  core        10,308 at 720p, 1,692 at 1080p
  city-phones        0  -           5,000 at 720p
  island           500  island      2,500 at 360p

  link      used kbps  spare kbps
  core    100,000,000           0
  city     98,000,000  22,000,000
  island    2,000,000           0

  """

test "the example, from a file or from standard input" with scenarios {
  with_tool(() => {
    expected = CommandResult { stdout: example_tables }
    expect run_command("final.json") == expected
    expect run("", example) == expected
    expect run("-", example) == expected
  })
}

test "targets are accepted, and change nothing" with scenarios {
  with_tool(() => {
    expect run("", example_with_targets) == CommandResult { stdout: example_tables }
  })
}

test "a null target or device limit is the same as none, so the plan's target counts"
    with scenarios {
  var nulls = example_with_targets.set("groups.city-phones.target", "null")
  for group in ["city-tv", "city-web", "island"] {
    nulls = nulls.set("groups.{group}.target", "null").set("groups.{group}.device_limit", "null")
  }

  with_tool(() => {
    expect run("", nulls) == CommandResult { stdout: example_tables }
    expect run("--needs", nulls) == CommandResult { stdout: example_needs }
  })
}

test "with one quality and nothing else, the answers are empty" with scenarios {
  input = small(plans: "", links: "", groups: "")
  with_tool(() => {
    for (arguments, stdout) in [
      ("--json", "\{\"groups\":[],\"links\":[]}\n"),
      ("--needs --json", "\{\"links\":[],\"plans\":[]}\n"),
      ("", "group  refused  limited by  ceilings\n\nlink  used kbps  spare kbps\n"),
      (
        "--needs",
        "link  admit kbps  needed kbps  short kbps  set by\n\nplan  viewers  refused  below goal\n",
      ),
    ] {
      expect run(arguments, input) == CommandResult { stdout }
    }
  })
}

test "--json prints the same fields as the library returns" with scenarios {
  stdout = `{"groups":[{"name":"far","refused":1,`
    + `"ceilings":[{"quality":"sd","kbps":10,"viewers":2}],"limited_by":"core"},`
    + `{"name":"idle","refused":0,"ceilings":[],"limited_by":null}],`
    + `"links":[{"name":"core","used_kbps":20,"spare_kbps":5}]}`
    + "\n"
  with_tool(() => { expect run("--json", small()) == CommandResult { stdout } })
}

test "the largest numbers are read and printed exactly" with scenarios {
  input = small().set("groups.far.viewers", most).set("links.core.capacity_kbps", most)
  with_tool(() => {
    as_json = run("--json", input).stdout
    expect as_json.contains(`"refused":8301034833169298227,`)
    expect as_json.contains(`"viewers":922337203685477580}`)
    expect as_json.contains(`"used_kbps":9223372036854775800,"spare_kbps":7}`)
    as_tables = run("", input).stdout
    expect as_tables.contains(
      "8,301,034,833,169,298,227  core        922,337,203,685,477,580 at sd"
    )
    expect as_tables.contains("core  9,223,372,036,854,775,800           7")
  })
}

// Keeping headroom free

const tables_with_headroom = """
  group        refused  limited by  ceilings
  city-tv            0  core        7,600 at 1080p, 400 at 4k
  city-web           0  core        11,400 at 720p, 600 at 1080p
  city-phones        0  -           5,000 at 720p
  island           500  island      2,500 at 360p

  link     used kbps  spare kbps
  core    90,000,000           0
  city    88,000,000  32,000,000
  island   2,000,000           0

  """

test "the example with 10% headroom on core, and with 0% on every link" with scenarios {
  zeros = example
    .set("links.core.headroom_percent", "0")
    .set("links.city.headroom_percent", "0")
    .set("links.island.headroom_percent", "0")
  with_tool(() => {
    expect run("", example.set("links.core.headroom_percent", "10"))
      == CommandResult { stdout: tables_with_headroom }
    expect run("", zeros) == CommandResult { stdout: example_tables }
  })
}

test "--json has the same fields with headroom, which isn't spare" with scenarios {
  input = town().set("links.core.capacity_kbps", "9999").set("links.core.headroom_percent", "10")
  stdout = `{"groups":[{"name":"town","refused":2,`
    + `"ceilings":[{"quality":"sd","kbps":1000,"viewers":8}],"limited_by":"core"}],`
    + `"links":[{"name":"core","used_kbps":8000,"spare_kbps":999}]}`
    + "\n"
  with_tool(() => { expect run("--json", input) == CommandResult { stdout } })
}

// Needs

const example_needs = """
  link    admit kbps  needed kbps  short kbps  set by
  core    22,400,000   90,000,000           0  city-web
  city    20,000,000   82,500,000           0  city-web
  island   2,400,000    7,500,000   5,500,000  island

  plan     viewers  refused  below goal
  basic     15,000      500       2,500
  premium   13,000        0           0

  """

const needs_once_ordered = """
  link    admit kbps  needed kbps  short kbps  set by
  core    22,400,000   90,000,000           0  city-web
  city    20,000,000   82,500,000           0  city-web
  island   2,400,000    7,500,000           0  island

  plan     viewers  refused  below goal
  basic     15,000        0           0
  premium   13,000        0           0

  """

test "--needs says what to order, and with that nobody misses their goal" with scenarios {
  ordered = example_with_targets
    .set("links.core.capacity_kbps", "90000000")
    .set("links.city.capacity_kbps", "82500000")
    .set("links.island.capacity_kbps", "7500000")
  with_tool(() => {
    expect run("--needs", example_with_targets) == CommandResult { stdout: example_needs }
    expect run("--needs", ordered) == CommandResult { stdout: needs_once_ordered }
  })
}

test "--needs --json, where there are no targets" with scenarios {
  stdout = `{"links":[{"name":"core","admit_kbps":22400000,"needed_kbps":22400000,`
    + `"short_kbps":0,"set_by":"city-web"},`
    + `{"name":"city","admit_kbps":20000000,"needed_kbps":20000000,`
    + `"short_kbps":0,"set_by":"city-web"},`
    + `{"name":"island","admit_kbps":2400000,"needed_kbps":2400000,`
    + `"short_kbps":400000,"set_by":"island"}],`
    + `"plans":[{"name":"basic","viewers":15000,"refused":500,"below_goal":0},`
    + `{"name":"premium","viewers":13000,"refused":0,"below_goal":0}]}`
    + "\n"
  with_tool(() => {
    expect run_command("--needs --json final.json") == CommandResult { stdout }
  })
}

test "a link that no viewer crosses has its need set by nobody" with scenarios {
  input = small().set("groups.far.links", "[]")
  with_tool(() => {
    expect run("--needs", input).stdout.contains("core           0            0           0  -\n")
    expect run("--needs --json", input).stdout
      .contains(`{"name":"core","admit_kbps":0,"needed_kbps":0,"short_kbps":0,"set_by":null}`)
  })
}

test "a need that's too large is rejected with 1, but only if it's asked for" with scenarios {
  input = small().set("groups.far.viewers", "922337203685477581")
  with_tool(() => {
    expect run("--needs", input) == CommandResult { exit_code: 1, stderr: too_large }
    expect run("", input).stdout.contains("2 at sd")
  })
}

// Needs that include headroom

const needs_with_headroom_on_core = """
  link    admit kbps  needed kbps  short kbps  set by
  core    24,888,889  100,000,000           0  city-web
  city    20,000,000   82,500,000           0  city-web
  island   2,400,000    7,500,000   5,500,000  island

  plan     viewers  refused  below goal
  basic     15,000      500       2,500
  premium   13,000        0           0

  """

test "--needs includes a link's headroom, and none of that is padding" with scenarios {
  input = example_with_targets.set("links.core.headroom_percent", "10")
  ordered = input.set("links.island.capacity_kbps", "7500000")
  with_tool(() => {
    expect run("--needs", input) == CommandResult { stdout: needs_with_headroom_on_core }
    expect run("--needs", ordered).stdout.contains("basic     15,000        0           0\n")
    short = run("--needs", ordered.set("links.core.capacity_kbps", "99999999")).stdout
    expect short.contains("core    24,888,889  100,000,000           1  city-web\n")
    expect short.contains("basic     15,000        0           1\n")
  })
}

const needs_with_headroom_on_island = """
  link    admit kbps  needed kbps  short kbps  set by
  core    22,400,000   90,000,000           0  city-web
  city    20,000,000   82,500,000           0  city-web
  island   2,666,667    8,333,334   6,333,334  island

  plan     viewers  refused  below goal
  basic     15,000      750       2,250
  premium   13,000        0           0

  """

test "a link with headroom admits everyone at its admit figure, and not below it" with scenarios {
  input = example_with_targets.set("links.island.headroom_percent", "10")
  with_tool(() => {
    expect run("--needs", input) == CommandResult { stdout: needs_with_headroom_on_island }
    enough = run("--needs", input.set("links.island.capacity_kbps", "2666667")).stdout
    expect enough.contains("island   2,666,667 ") and enough.contains("basic     15,000        0 ")
    short = run("--needs", input.set("links.island.capacity_kbps", "2666666")).stdout
    expect short.contains("island   2,666,667 ") and short.contains("basic     15,000        1 ")
  })
}

test "each link's admit figure includes its own headroom, or is 0 with no viewers" with scenarios {
  input = town()
    .set("plans.basic.target", `"hd"`)
    .set("links.core.capacity_kbps", "20000")
    .add("links", `{"name": "edge", "capacity_kbps": 24000, "headroom_percent": 50}`)
    .add("links", `{"name": "idle", "capacity_kbps": 5000, "headroom_percent": 30}`)
    .set("groups.town.viewers", "5")
    .set("groups.town.links", `["core", "edge"]`)
  stdout = `{"links":[`
    + `{"name":"core","admit_kbps":5000,"needed_kbps":10000,"short_kbps":0,"set_by":"town"},`
    + `{"name":"edge","admit_kbps":10000,"needed_kbps":20000,"short_kbps":0,"set_by":"town"},`
    + `{"name":"idle","admit_kbps":0,"needed_kbps":0,"short_kbps":0,"set_by":null}],`
    + `"plans":[{"name":"basic","viewers":5,"refused":0,"below_goal":0}]}`
    + "\n"
  with_tool(() => {
    expect run("--needs --json", input) == CommandResult { stdout }
  })
}

test "an admit figure may be the largest number, and one more viewer is rejected" with scenarios {
  input = small(links: `{"name": "core", "capacity_kbps": 0, "headroom_percent": 1}`)
    .set("qualities.sd.kbps", "1")
  with_tool(() => {
    expect run("--needs --json", input.set("groups.far.viewers", "9131138316486228048")).stdout
      .contains(`"admit_kbps":9223372036854775807,`)
    expect run("--needs", input.set("groups.far.viewers", "9131138316486228049"))
      == CommandResult { exit_code: 1, stderr: too_large }
  })
}

// The warnings in README.md

test "lowering the target of the group that sets a need may save almost nothing" with scenarios {
  lowered = example_with_targets.set("groups.city-web.target", `"360p"`)
  with_tool(() => {
    needs = run("--needs", lowered).stdout
    expect needs.contains("core    22,400,000   89,994,900           0  island\n")
    expect needs.contains("city    20,000,000   42,100,000           0  city-tv\n")
    expect run("--needs", lowered.set("groups.island.target", `"360p"`)).stdout
      .contains("core    22,400,000   44,500,000           0  city-tv\n")
  })
}

test "one kilobit in a rate can make turns tie, and swing a need" with scenarios {
  tied = example_with_targets.set("plans.basic.target", `"1080p"`)
  with_tool(() => {
    expect run("--needs", tied).stdout.contains("core    22,400,000  207,500,000 ")
    expect run("--needs", tied.set("qualities.4k.kbps", "15001")).stdout
      .contains("core    22,400,000  127,500,000 ")
  })
}

test "a quality that's nobody's target can raise a need, and cost a goal" with scenarios {
  input = example_with_targets.add("qualities", `{"name": "1440p", "kbps": 7000}`)
  with_tool(() => {
    expect run("--needs", input).stdout.contains("core    22,400,000  106,000,000 ")
    expect run("", input).stdout
      .contains("city-web           0  core        295 at 360p, 11,705 at 720p\n")
  })
}

// Mistakes

fn expect_rejected(input: Input, message: Str) {
  for arguments in ["", "--needs"] {
    expect run(arguments, input) == CommandResult { exit_code: 1, stderr: "shares: {message}\n" }
  }
}

fn expect_field_rejected(path: Str, value: Str, message: Str) {
  expect_rejected(small().set(path, value), message)
}

test "a scenario with a mistake is rejected with 1, and the message says where" with scenarios {
  with_tool(() => {
    expect_field_rejected(
      "groups.far.links",
      `["cor"]`,
      "group 'far': there is no link named 'cor'",
    )
    expect_field_rejected(
      "groups.far.links",
      `["core", "core"]`,
      "group 'far': the link 'core' is listed twice",
    )
    expect_field_rejected("groups.idle.name", `"far"`, "more than one group is named 'far'")
    expect_rejected(small(qualities: ""), "there has to be at least one quality")
    expect_rejected(
      small().add("qualities", `{"name": "hd", "kbps": 10}`),
      "the qualities 'sd' and 'hd' have the same rate",
    )
  })
}

test "a target that's not a quality is rejected with 1" with scenarios {
  unknown = "the target '8k' isn't one of the qualities"
  with_tool(() => {
    expect_field_rejected("plans.basic.target", `"8k"`, "plan 'basic': {unknown}")
    expect_field_rejected("groups.far.target", `"8k"`, "group 'far': {unknown}")
  })
}

test "of several mistakes, the next is reported as each is mended" with scenarios {
  var input = example_with_targets
    .set("groups.city-tv.target", `"2k"`)
    .set("plans.premium.target", `"5k"`)
    .set("groups.city-web.links", `["core", "cty"]`)
    .set("groups.city-web.plan", `"gold"`)
    .set("groups.city-web.device_limit", `"8k"`)
  with_tool(() => {
    expect_rejected(input, "group 'city-web': there is no link named 'cty'")
    input = input.set("groups.city-web.links", `["core", "city"]`)
    expect_rejected(input, "group 'city-web': there is no plan named 'gold'")
    input = input.set("groups.city-web.plan", `"basic"`)
    expect_rejected(input, "group 'city-web': there is no quality named '8k'")
    input = input.set("groups.city-web.device_limit", `"4k"`)
    expect_rejected(input, "plan 'premium': the target '5k' isn't one of the qualities")
    input = input.set("plans.premium.target", `"720p"`)
    expect_rejected(input, "group 'city-tv': the target '2k' isn't one of the qualities")
    input = input.set("groups.city-tv.target", `"720p"`)
    expect run("", input) == CommandResult { stdout: example_tables }
  })
}

test "a number that's out of range is rejected with 1" with scenarios {
  with_tool(() => {
    for (value, why) in [
      ("-1", "must be at least 0"),
      ("25.5", "must be a whole number"),
      ("9223372036854775808", "is out of range"),
    ] {
      expect_field_rejected("links.core.capacity_kbps", value, `"links[0].capacity_kbps": ` + why)
    }

    expect_field_rejected("qualities.sd.kbps", "0", `"qualities[0].kbps": must be at least 1`)
    expect_field_rejected("plans.basic.weight", "0", `"plans[0].weight": must be at least 1`)
    expect_field_rejected("groups.far.viewers", "-3", `"groups[0].viewers": must be at least 0`)
  })
}

test "a headroom that's not 0 to 99 is rejected with 1, even on an unused link" with scenarios {
  input = small().add("links", `{"name": "idle", "capacity_kbps": 5}`)
  with_tool(() => {
    for (value, why) in [
      ("100", "must be 0 to 99"),
      ("-1", "must be 0 to 99"),
      ("2.5", "must be a whole number"),
      (`"10%"`, "must be a whole number"),
      ("null", "is null"),
    ] {
      expect_rejected(
        input.set("links.core.headroom_percent", value),
        `"links[0].headroom_percent": ` + why,
      )
      expect_rejected(
        input.set("links.idle.headroom_percent", value),
        `"links[1].headroom_percent": ` + why,
      )
    }
  })
}

// If any of these were accepted, a group could silently escape its links or its device limit.
test "a field that's unknown, missing or given twice is rejected with 1" with scenarios {
  with_tool(() => {
    for (fields, message) in [
      (
        `"device": "sd", "links": ["core"]`,
        `"groups[0]": line 3: the name at column 43 isn't allowed here. Did you mean device_limit?`,
      ),
      (`"device_limit": "sd"`, `"groups[0].links": is needed`),
      (`"links": null`, `"groups[0].links": is null`),
      (`"links": ["core"], "links": []`, `"groups[0].links": appears twice`),
      (
        `"device_limit": "sd", "device_limit": null, "links": ["core"]`,
        `"groups[0].device_limit": appears twice`,
      ),
    ] {
      group = `{"name": "far", "viewers": 3, ` + fields + `, "plan": "basic"}`
      expect_rejected(small(groups: group), message)
    }
  })
}

// The terminal, files and options

test "a name can't send control characters to the terminal" with scenarios {
  clear_screen = `"\u001b[2J"`
  renamed = small().set("groups.far.name", clear_screen)
  with_tool(() => {
    printed = run("", renamed)
    expect printed.exit_code == 0 and not printed.stdout.has(27)
    needs = run("--needs", renamed)
    expect needs.exit_code == 0 and not needs.stdout.has(27)
    rejected = run("", small().set("groups.far.links", "[{clear_screen}]"))
    expect rejected.exit_code == 1 and not rejected.stderr.has(27)
  })
}

test "a missing file or a wrong option exits with 2" with scenarios {
  with_tool(() => {
    expect run_command("x")
      == CommandResult { exit_code: 2, stderr: "shares: \"x\": no such file or folder\n" }
    expect run_command("--yaml").exit_code == 2
    expect run_command("--help").stdout.contains("usage")
  })
}

test "a reader that goes away ends the tool with 141" with scenarios {
  with_tool(() => {
    process = start_command("final.json")
    process.close_output()
    expect process.wait_for_exit(1m) == 141
  })
}
