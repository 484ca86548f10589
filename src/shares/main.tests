// These tests run the real main on a simulated machine.
import server/scenarios { CommandResult, run_command, start_command }

const example: Str = embed "../../examples/final.json"
const with_targets: Str = embed "../../examples/targets.json"

fn with_tool(scene: fn()) {
  scenarios.run(main, autostart: false, files: [("final.json", example)], scene)
}

// Worked by hand: 84.5 Gbps of the core goes on earlier turns. Then city-tv's step to 4k ties with
// city-web's to 1080p, and the 15.5 Gbps that's left raises 14.1% of each.
const example_tables = """
  group        refused  limited by  ceilings
  city-tv            0  core        6,873 at 1080p, 1,127 at 4k
  city-web           0  core        10,308 at 720p, 1,692 at 1080p
  city-phones        0  -           5,000 at 720p
  island           500  island      2,500 at 360p

  link      used kbps  spare kbps
  core    100,000,000           0
  city     98,000,000  22,000,000
  island    2,000,000           0

  """

test "the example, from a file or from standard input" with scenarios {
  with_tool(() => {
    expected = CommandResult { stdout: example_tables }
    expect run_command("final.json") == expected
    expect run_command("", input: example) == expected
    expect run_command("-", input: example) == expected
  })
}

const tiny = """
  \{"qualities": [\{"name": "sd", "kbps": 10}], "plans": [\{"name": "basic", "weight": 1}],
   "links": [\{"name": "core", "capacity_kbps": 25}],
   "groups": [\{"name": "far", "viewers": 3, "links": ["core"], "plan": "basic"},
              \{"name": "idle", "viewers": 0, "links": [], "plan": "basic"}]}
  """

test "--json prints the same fields as the library returns" with scenarios {
  stdout = `{"groups":[{"name":"far","refused":1,`
    + `"ceilings":[{"quality":"sd","kbps":10,"viewers":2}],"limited_by":"core"},`
    + `{"name":"idle","refused":0,"ceilings":[],"limited_by":null}],`
    + `"links":[{"name":"core","used_kbps":20,"spare_kbps":5}]}`
    + "\n"
  with_tool(() => {
    expect run_command("--json", input: tiny) == CommandResult { stdout }
  })
}

fn expect_rejected(good: Str, bad: Str, message: Str) {
  for arguments in ["", "--needs"] {
    expect run_command(arguments, input: tiny.replace(good, bad))
      == CommandResult { exit_code: 1, stderr: "shares: {message}\n" }
  }
}

test "a scenario with a mistake is rejected with 1, and the message says where" with scenarios {
  with_tool(() => {
    expect_rejected(`["core"]`, `["cor"]`, "group 'far': there is no link named 'cor'")
    expect_rejected(`["core"]`, `["core", "core"]`, "group 'far': the link 'core' is listed twice")
    expect_rejected("idle", "far", "more than one group is named 'far'")
    expect_rejected(`{"name": "sd", "kbps": 10}`, "", "there has to be at least one quality")
    expect_rejected(
      `10}`,
      `10}, {"name": "hd", "kbps": 10}`,
      "the qualities 'sd' and 'hd' have the same rate",
    )
  })
}

test "a target is accepted, unless it's not a quality" with scenarios {
  with_tool(() => {
    expect run_command("", input: with_targets) == CommandResult { stdout: example_tables }
    unknown = "the target '8k' isn't one of the qualities"
    expect_rejected(`"weight"`, `"target": "8k", "weight"`, "plan 'basic': {unknown}")
    expect_rejected("3,", `3, "target": "8k",`, "group 'far': {unknown}")
  })
}

test "a number that's out of range, or an unknown field, is rejected with 1" with scenarios {
  with_tool(() => {
    expect_rejected("25", "-1", `"links[0].capacity_kbps": must be at least 0`)
    expect_rejected("25", "25.5", `"links[0].capacity_kbps": must be a whole number`)
    expect_rejected("25", "9223372036854775808", `"links[0].capacity_kbps": is out of range`)
    expect_rejected("10", "0", `"qualities[0].kbps": must be at least 1`)
    expect_rejected(`"weight": 1`, `"weight": 0`, `"plans[0].weight": must be at least 1`)
    expect_rejected("3,", "-3,", `"groups[0].viewers": must be at least 0`)
    expect_rejected(
      "3,",
      `3, "device": "sd",`,
      `"groups[0]": line 3: the name at column 43 isn't allowed here. Did you mean device_limit?`,
    )
  })
}

// If either were accepted, a group could silently escape its links or its device limit.
test "a missing route, or a field that's given twice, is rejected with 1" with scenarios {
  with_tool(() => {
    expect_rejected(`"links": ["core"], `, "", `"groups[0].links": is needed`)
    expect_rejected(`["core"]`, "null", `"groups[0].links": is null`)
    expect_rejected(`["core"]`, `["core"], "links": []`, `"groups[0].links": appears twice`)
    expect_rejected(
      "3,",
      `3, "device_limit": "sd", "device_limit": null,`,
      `"groups[0].device_limit": appears twice`,
    )
  })
}

test "the largest numbers are read and printed exactly" with scenarios {
  most = "9223372036854775807"
  input = tiny.replace("3,", "{most},").replace("25", most)
  with_tool(() => {
    as_json = run_command("--json", input: input).stdout
    expect as_json.contains(`"refused":8301034833169298227,`)
    expect as_json.contains(`"viewers":922337203685477580}`)
    expect as_json.contains(`"used_kbps":9223372036854775800,"spare_kbps":7}`)
    as_tables = run_command("", input: input).stdout
    expect as_tables.contains(
      "8,301,034,833,169,298,227  core        922,337,203,685,477,580 at sd"
    )
    expect as_tables.contains("core  9,223,372,036,854,775,800           7")
  })
}

test "a name can't send control characters to the terminal" with scenarios {
  with_tool(() => {
    printed = run_command("", input: tiny.replace("far", `\u001b[2J`))
    expect printed.exit_code == 0 and not printed.stdout.has(27)
    needs = run_command("--needs", input: tiny.replace("far", `\u001b[2J`))
    expect needs.exit_code == 0 and not needs.stdout.has(27)
    rejected = run_command("", input: tiny.replace(`["core"]`, `["\u001b[2J"]`))
    expect rejected.exit_code == 1 and not rejected.stderr.has(27)
  })
}

test "a missing file or a wrong option exits with 2" with scenarios {
  with_tool(() => {
    expect run_command("x")
      == CommandResult { exit_code: 2, stderr: "shares: \"x\": no such file or folder\n" }
    expect run_command("--yaml").exit_code == 2
    expect run_command("--help").stdout.contains("usage")
  })
}

test "a reader that goes away ends the tool with 141" with scenarios {
  with_tool(() => {
    process = start_command("final.json")
    process.close_output()
    expect process.wait_for_exit(1m) == 141
  })
}

const example_needs = """
  link    admit kbps  needed kbps  short kbps  set by
  core    22,400,000   90,000,000           0  city-web
  city    20,000,000   82,500,000           0  city-web
  island   2,400,000    7,500,000   5,500,000  island

  plan     viewers  refused  below goal
  basic     15,000      500       2,500
  premium   13,000        0           0

  """

test "--needs says what to order, and with that nobody misses their goal" with scenarios {
  ordered = with_targets
    .replace("100000000}", "90000000}")
    .replace("120000000}", "82500000}")
    .replace(" 2000000}", " 7500000}")
  with_tool(() => {
    expect run_command("--needs", input: with_targets) == CommandResult { stdout: example_needs }
    expect run_command("--needs", input: ordered).stdout
      == example_needs
        .replace("   5,500,000", "           0")
        .replace("500       2,500", "  0           0")
  })
}

test "--needs --json, where there are no targets" with scenarios {
  stdout = `{"links":[{"name":"core","admit_kbps":22400000,"needed_kbps":22400000,`
    + `"short_kbps":0,"set_by":"city-web"},`
    + `{"name":"city","admit_kbps":20000000,"needed_kbps":20000000,`
    + `"short_kbps":0,"set_by":"city-web"},`
    + `{"name":"island","admit_kbps":2400000,"needed_kbps":2400000,`
    + `"short_kbps":400000,"set_by":"island"}],`
    + `"plans":[{"name":"basic","viewers":15000,"refused":500,"below_goal":0},`
    + `{"name":"premium","viewers":13000,"refused":0,"below_goal":0}]}`
    + "\n"
  with_tool(() => {
    expect run_command("--needs --json final.json") == CommandResult { stdout }
  })
}

test "a link that no viewer crosses has its need set by nobody" with scenarios {
  input = tiny.replace(`["core"]`, "[]")
  with_tool(() => {
    expect run_command("--needs", input: input).stdout
      .contains("core           0            0           0  -\n")
    expect run_command("--needs --json", input: input).stdout
      .contains(`{"name":"core","admit_kbps":0,"needed_kbps":0,"short_kbps":0,"set_by":null}`)
  })
}

test "a need that's too large is rejected with 1, but only if it's asked for" with scenarios {
  input = tiny.replace("3,", "922337203685477581,")
  stderr = "shares: link 'core': a figure would pass 9,223,372,036,854,775,807\n"
  with_tool(() => {
    expect run_command("--needs", input: input) == CommandResult { exit_code: 1, stderr }
    expect run_command("", input: input).stdout.contains("2 at sd")
  })
}

fn with_headroom_on_core(scenario: Str) -> Text {
  scenario.replace(`"name": "core",`, `"name": "core", "headroom_percent": 10,`)
}

const tables_with_headroom = """
  group        refused  limited by  ceilings
  city-tv            0  core        7,600 at 1080p, 400 at 4k
  city-web           0  core        11,400 at 720p, 600 at 1080p
  city-phones        0  -           5,000 at 720p
  island           500  island      2,500 at 360p

  link     used kbps  spare kbps
  core    90,000,000           0
  city    88,000,000  32,000,000
  island   2,000,000           0

  """

test "the example with 10% headroom on core, and with 0% on every link" with scenarios {
  with_tool(() => {
    expect run_command("", input: with_headroom_on_core(example))
      == CommandResult { stdout: tables_with_headroom }
    zeros = example.replace(`"capacity_kbps"`, `"headroom_percent": 0, "capacity_kbps"`)
    expect run_command("", input: zeros) == CommandResult { stdout: example_tables }
  })
}

const town_on_core = """
  \{"qualities": [\{"name": "sd", "kbps": 1000}, \{"name": "hd", "kbps": 2000},
                 \{"name": "uhd", "kbps": 4000}],
   "plans": [\{"name": "basic", "weight": 1}],
   "links": [\{"name": "core", "capacity_kbps": 9999}],
   "groups": [\{"name": "town", "viewers": 10, "links": ["core"], "plan": "basic"}]}
  """

test "--json has the same fields with headroom, which isn't spare" with scenarios {
  stdout = `{"groups":[{"name":"town","refused":2,`
    + `"ceilings":[{"quality":"sd","kbps":1000,"viewers":8}],"limited_by":"core"}],`
    + `"links":[{"name":"core","used_kbps":8000,"spare_kbps":999}]}`
    + "\n"
  with_tool(() => {
    expect run_command("--json", input: with_headroom_on_core(town_on_core))
      == CommandResult { stdout }
  })
}

fn expect_headroom_rejected(percent: Str, why: Str) {
  field = `"headroom_percent": ` + percent
  expect_rejected("25}", "25, {field}}", `"links[0].headroom_percent": ` + why)
  unused = `{"name": "idle", "capacity_kbps": 5, `
  expect_rejected("25}", "25}, {unused}{field}}", `"links[1].headroom_percent": ` + why)
}

test "a headroom that's not 0 to 99 is rejected with 1, even on an unused link" with scenarios {
  with_tool(() => {
    expect_headroom_rejected("100", "must be 0 to 99")
    expect_headroom_rejected("-1", "must be 0 to 99")
    expect_headroom_rejected("2.5", "must be a whole number")
    expect_headroom_rejected(`"10%"`, "must be a whole number")
    expect_headroom_rejected("null", "is null")
  })
}

test "--needs includes a link's headroom, and none of that is padding" with scenarios {
  input = with_headroom_on_core(with_targets)
  ordered = input.replace(" 2000000}", " 7500000}")
  with_tool(() => {
    stdout = example_needs.replace("22,400,000   90,000,000", "24,888,889  100,000,000")
    expect run_command("--needs", input: input) == CommandResult { stdout }
    expect run_command("--needs", input: ordered).stdout
      .contains("basic     15,000        0           0\n")
    short = run_command("--needs", input: ordered.replace("100000000}", "99999999}")).stdout
    expect short.contains("core    24,888,889  100,000,000           1  city-web\n")
    expect short.contains("basic     15,000        0           1\n")
  })
}

fn with_island_at(capacity_kbps: Int) -> Text {
  with_targets.replace(" 2000000}", " {capacity_kbps}, " + `"headroom_percent": 10}`)
}

const needs_with_headroom = """
  link    admit kbps  needed kbps  short kbps  set by
  core    22,400,000   90,000,000           0  city-web
  city    20,000,000   82,500,000           0  city-web
  island   2,666,667    8,333,334   6,333,334  island

  plan     viewers  refused  below goal
  basic     15,000      750       2,250
  premium   13,000        0           0

  """

test "a link with headroom admits everyone at its admit figure, and not below it" with scenarios {
  with_tool(() => {
    expect run_command("--needs", input: with_island_at(2_000_000))
      == CommandResult { stdout: needs_with_headroom }
    enough = run_command("--needs", input: with_island_at(2_666_667)).stdout
    expect enough.contains("island   2,666,667 ") and enough.contains("basic     15,000        0 ")
    short = run_command("--needs", input: with_island_at(2_666_666)).stdout
    expect short.contains("island   2,666,667 ") and short.contains("basic     15,000        1 ")
  })
}

const town_on_two_links = """
  \{"qualities": [\{"name": "sd", "kbps": 1000}, \{"name": "hd", "kbps": 2000},
                 \{"name": "uhd", "kbps": 4000}],
   "plans": [\{"name": "basic", "weight": 1, "target": "hd"}],
   "links": [\{"name": "core", "capacity_kbps": 20000},
             \{"name": "edge", "capacity_kbps": 24000, "headroom_percent": 50},
             \{"name": "idle", "capacity_kbps": 5000, "headroom_percent": 30}],
   "groups": [\{"name": "town", "viewers": 5, "links": ["core", "edge"], "plan": "basic"}]}
  """

test "each link's admit figure includes its own headroom, or is 0 with no viewers" with scenarios {
  stdout = `{"links":[`
    + `{"name":"core","admit_kbps":5000,"needed_kbps":10000,"short_kbps":0,"set_by":"town"},`
    + `{"name":"edge","admit_kbps":10000,"needed_kbps":20000,"short_kbps":0,"set_by":"town"},`
    + `{"name":"idle","admit_kbps":0,"needed_kbps":0,"short_kbps":0,"set_by":null}],`
    + `"plans":[{"name":"basic","viewers":5,"refused":0,"below_goal":0}]}`
    + "\n"
  with_tool(() => {
    expect run_command("--needs --json", input: town_on_two_links) == CommandResult { stdout }
  })
}

const largest_town = """
  \{"qualities": [\{"name": "sd", "kbps": 1}], "plans": [\{"name": "basic", "weight": 1}],
   "links": [\{"name": "core", "capacity_kbps": 0, "headroom_percent": 1}],
   "groups": [\{"name": "town", "viewers": 9131138316486228048,
               "links": ["core"], "plan": "basic"}]}
  """

test "an admit figure may be the largest number, and one more viewer is rejected" with scenarios {
  stderr = "shares: link 'core': a figure would pass 9,223,372,036,854,775,807\n"
  with_tool(() => {
    expect run_command("--needs --json", input: largest_town).stdout
      .contains(`"admit_kbps":9223372036854775807,`)
    expect run_command("--needs", input: largest_town.replace("228048", "228049"))
      == CommandResult { exit_code: 1, stderr }
  })
}

test "one kilobit in a rate can make turns tie, and swing a need" with scenarios {
  tied = with_targets.replace(`1, "target": "720p"`, `1, "target": "1080p"`)
  with_tool(() => {
    expect run_command("--needs", input: tied).stdout.contains("core    22,400,000  207,500,000 ")
    expect run_command("--needs", input: tied.replace("15000}", "15001}")).stdout
      .contains("core    22,400,000  127,500,000 ")
  })
}

test "a quality that's nobody's target can raise a need, and cost a goal" with scenarios {
  input = with_targets.replace("15000}", `15000}, {"name": "1440p", "kbps": 7000}`)
  with_tool(() => {
    expect run_command("--needs", input: input).stdout.contains("core    22,400,000  106,000,000 ")
    expect run_command("", input: input).stdout
      .contains("city-web           0  core        295 at 360p, 11,705 at 720p\n")
  })
}
