// These tests run the real main on a simulated machine.
import server/scenarios { CommandResult, run_command, start_command }
import ./manifest { Feature }
import ./samples {
  component, engine_app, feature, messenger, one_team, renamed_messenger, shared_ui, team,
}

const small = `
  {
    "limit": 100,
    "teams": [{"name": "maps", "allowance": 60}, {"name": "chat", "allowance": 40}],
    "components": [{"name": "ui", "size": 70}, {"name": "video", "size": 90, "needs": ["ui"]}],
    "features": [
      {"name": "inbox", "team": "chat", "priority": 5, "needs": ["ui"]},
      {"name": "tour", "team": "maps", "priority": 1, "needs": ["video"]}
    ]
  }
  `

const small_plan = `
  {"limit":100,"size":70,"included":["inbox"],"components":["ui"],
  "deferred":[{"name":"tour","team":"maps","added_bytes":90,"reason":"over_limit"}],
  "teams":[{"name":"maps","allowance":60,"charge":0},{"name":"chat","allowance":40,"charge":70}],
  "loans":[{"lender":"maps","borrower":"chat","bytes":30}]}
  `

fn with_tool(scene: fn()) {
  scenarios.run(main, autostart: false, files: [("app.json", small)], scene)
}

// Runs the command with a manifest on standard input, and any `previous` plan in a file.
fn run_on(manifest: Str, previous: Str? = none) -> CommandResult {
  options = if previous is none { "" } else { "--previous last.json" }
  var result = CommandResult {}
  scenarios.run(main, autostart: false, files: [("last.json", previous else "")], () => {
    result = run_command(options, input: manifest)
  })

  result
}

fn printed(plan: Str) -> CommandResult {
  CommandResult { stdout: json.pretty(plan.replace("\n", "")) + "\n" }
}

fn refusal(exit_code: u8, message: Str) -> CommandResult {
  CommandResult { exit_code, stderr: "size-budget: {message}\n" }
}

// --- Plans, which exit with 0 ---

test "it prints the plan for a file or for standard input" with scenarios {
  with_tool(() => {
    expected = printed(small_plan)
    expect run_command("app.json") == expected
    expect run_command(each("", "-"), input: small) == expected
  })
}

test "it prints a loan with no lender, and the largest numbers exactly" with scenarios {
  most = "{Int.max_value()}"
  input = `
    {"limit": MOST, "teams": [{"name": "t", "allowance": 0}],
    "components": [{"name": "c", "size": MOST}],
    "features": [{"name": "f", "team": "t", "priority": MOST, "needs": ["c"]}]}
    `.replace("MOST", most)

  plan = `
    {"limit":MOST,"size":MOST,"included":["f"],"components":["c"],"deferred":[],
    "teams":[{"name":"t","allowance":0,"charge":MOST}],
    "loans":[{"lender":null,"borrower":"t","bytes":MOST}]}
    `.replace("MOST", most)

  expect run_on(input) == printed(plan)
}

test "it says when a feature waits for a lender" with scenarios {
  input = `
    {"limit": 100, "teams": [{"name": "maps", "allowance": 100}, {"name": "chat", "allowance": 0}],
    "components": [{"name": "ui", "size": 70}, {"name": "video", "size": 40}],
    "features": [{"name": "map", "team": "maps", "priority": 9, "needs": ["ui"]},
    {"name": "inbox", "team": "chat", "priority": 5, "needs": ["ui"]},
    {"name": "tour", "team": "maps", "priority": 1, "needs": ["video"]}]}
    `

  plan = `
    {"limit":100,"size":70,"included":["map"],"components":["ui"],
    "deferred":[{"name":"inbox","team":"chat","added_bytes":0,"reason":"lender_first"},
    {"name":"tour","team":"maps","added_bytes":40,"reason":"over_limit"}],
    "teams":[{"name":"maps","allowance":100,"charge":70},{"name":"chat","allowance":0,"charge":0}],
    "loans":[]}
    `

  expect run_on(input) == printed(plan)
}

test "a plan that includes nothing exits with 0" with scenarios {
  plan = `
    {"limit":100,"size":0,"included":[],"components":[],
    "deferred":[{"name":"map","team":"a","added_bytes":76,"reason":"lender_first"},
    {"name":"mail","team":"b","added_bytes":76,"reason":"lender_first"}],
    "teams":[{"name":"a","allowance":50,"charge":0},{"name":"b","allowance":50,"charge":0}],
    "loans":[]}
    `

  expect run_on(json.encode(shared_ui(51))) == printed(plan)
}

test "with a previous plan, it reads only `included`, and ends with the changes" with scenarios {
  previous = `{"limit": "?", "included": ["shell", "fax", "inbox", "stickers"], "by": [1.5, null]}`
  plan = `
    {"limit":100,"size":96,"included":["shell","inbox","stickers"],
    "components":["ui","shell","inbox","stickers"],
    "deferred":[{"name":"search","team":"core","added_bytes":30,"reason":"over_limit"}],
    "teams":[{"name":"core","allowance":50,"charge":46},{"name":"chat","allowance":50,"charge":50}],
    "loans":[],"changes":{"added":[],"dropped":[],"removed":["fax"]}}
    `

  expect run_on(json.encode(messenger()), previous) == printed(plan)
}

test "it reads a former name in the previous plan as today's, and prints no new field"
    with scenarios {
  plan = `
    {"limit":100,"size":96,"included":["inbox","home","stickers"],
    "components":["ui","shell","inbox","stickers"],
    "deferred":[{"name":"search","team":"core","added_bytes":30,"reason":"over_limit"}],
    "teams":[{"name":"core","allowance":50,"charge":45},{"name":"chat","allowance":50,"charge":51}],
    "loans":[{"lender":"core","borrower":"chat","bytes":1}],
    "changes":{"added":[],"dropped":[],"removed":["fax"]}}
    `

  previous = `{"included": ["inbox", "shell", "fax", "stickers", "launcher"]}`
  expect run_on(json.encode(renamed_messenger()), previous) == printed(plan)
}

// --- Bad manifests, which exit with 1 ---

test "a bad manifest exits with 1, and says what's wrong" with scenarios {
  expect run_on(small.replace("70", "-70"))
    == refusal(1, `"components[0].size": must be at least 0`)
  expect run_on(small.replace(`90, "needs"`, `90, "need"`))
    == refusal(1, `"components[1]": line 4: need isn't allowed here. Did you mean needs?`)
  expect run_on(small.replace(`, "needs": ["video"]`, ""))
    == refusal(1, `"features[1].needs": is needed`)
  expect run_on(small.replace(`["video"]`, `["video"], "needs": []`))
    == refusal(1, `"features[1].needs": appears twice`)
  expect run_on(small.replace("tour", "inbox")) == refusal(1, `two features are named "inbox"`)
  expect run_on(small.replace(`"team": "maps"`, `"team": "map"`))
    == refusal(1, `feature "tour" belongs to the unknown team "map"`)
  expect run_on(small.replace(`["video"]`, `["film"]`))
    == refusal(1, `feature "tour" needs the unknown component "film"`)
  expect run_on(small.replace("100", "99"))
    == refusal(1, "the teams' allowances add up to more than the limit")
}

test "a number that's negative, fractional or too large is refused" with scenarios {
  expect run_on(small.replace("100", "-1")) == refusal(1, `"limit": must be at least 0`)
  expect run_on(small.replace("40", "-40"))
    == refusal(1, `"teams[1].allowance": must be at least 0`)
  expect run_on(small.replace(": 5", ": -5"))
    == refusal(1, `"features[0].priority": must be at least 0`)
  expect run_on(small.replace("70", "70.5"))
    == refusal(1, `"components[0].size": must be a whole number`)
  expect run_on(small.replace("100", "9223372036854775808"))
    == refusal(1, `"limit": is out of range`)
  expect run_on(small.replace("70", "9223372036854775807"))
    == refusal(1, "the components' sizes add up to more than 9223372036854775807 bytes")
}

test "a whole number is refused if it has a point or an exponent" with scenarios {
  expect run_on(small.replace("100", "100.0"))
    == refusal(1, `"limit": must be a whole number, without a point`)
  expect run_on(small.replace("100", "1e2")) == refusal(1, `"limit": can't have an exponent`)
}

test "a feature's `required` is true or false, and nothing else" with scenarios {
  input = json.encode(messenger("shell"))
  expect run_on(input.replace("true", each(`"yes"`, `"true"`, "1")))
    == refusal(1, `"features[0].required": must be true or false`)
  expect run_on(input.replace("true", "null")) == refusal(1, `"features[0].required": is null`)
}

test "a feature's `formerly` is a list of names, and nothing else" with scenarios {
  (formerly, message) = each(
    (`"shell"`, `"features[0].formerly": must be a list`),
    ("null", `"features[0].formerly": is null`),
    (`["shell", 1]`, `"features[0].formerly[1]": must be a string`),
  )

  input = json.encode(renamed_messenger()).replace(`["launcher","shell"]`, formerly)
  expect run_on(input) == refusal(1, message)
}

test "a former name that two features give exits with 1, and is named" with scenarios {
  var manifest = renamed_messenger()
  manifest.features[1].formerly = ["shell"]
  previous = each(none, some(`{"included": ["inbox"]}`))
  expect run_on(json.encode(manifest), previous)
    == refusal(1, `two features were formerly named "shell"`)
}

// One team has the whole limit, which has room for only one of "classic" and "search".
fn two_searches(formerly: Str) -> Manifest {
  one_team(
    100,
    [component("classic", 60), component("search", 60)],
    [
      Feature { ..feature("classic", "app", 9, "classic"), formerly: [formerly] },
      feature("search", "app", 1, "search"),
    ],
  )
}

test "a name that one feature has and another had exits with 1, and is named" with scenarios {
  message = `a feature is named "search", which another lists as a former name`
  previous = each(none, some(`{"included": ["search"]}`))
  expect run_on(json.encode(two_searches("search")), previous) == refusal(1, message)
}

test "a feature may list its own name as a former one" with scenarios {
  expect run_on(json.encode(two_searches("classic"))).exit_code == 0
}

test "an unknown team is reported before a reused name" with scenarios {
  var manifest = engine_app()
  manifest.features[0].formerly = ["mail"]
  manifest.features[3].team = "e"
  message = `feature "shop" belongs to the unknown team "e"`
  expect run_on(json.encode(manifest)) == refusal(1, message)
}

// --- Bad previous plans, which exit with 1 ---

test "a bad previous plan exits with 1, even if no start would stand" with scenarios {
  (previous, message) = each(
    (`{}`, `is bad: "included": is needed`),
    (`{"included": ["inbox", "inbox"]}`, `includes "inbox" twice`),
    (`{"included": null}`, `is bad: "included": is null`),
    (`{"included": "inbox"}`, `is bad: "included": must be a list`),
    (`{"included": [1]}`, `is bad: "included[0]": must be a string`),
    (`["inbox"]`, "is bad: must be an object"),
    (`{"included": [,]}`, "is bad: must be JSON, but has a syntax error at byte 14"),
  )

  expect run_on(json.encode(messenger(each("", "shell search inbox"))), previous)
    == refusal(1, "the previous plan {message}")
}

test "the same former name twice in the previous plan exits with 1" with scenarios {
  expect run_on(json.encode(renamed_messenger()), `{"included": ["shell", "shell"]}`)
    == refusal(1, `the previous plan includes "shell" twice`)
}

// --- Wrong options and unreadable files, which exit with 2 ---

test "a missing file or a wrong option exits with 2" with scenarios {
  with_tool(() => {
    expect run_command("x") == refusal(2, `"x": no such file or folder`)
    expect run_command("--fast").exit_code == 2
  })
}

test "a previous plan that can't be read exits with 2" with scenarios {
  expected = refusal(2, `can't read the previous plan: "x": no such file or folder`)
  with_tool(() => {
    expect run_command("app.json --previous x") == expected
    expect run_command("--previous x", input: "\{}") == expected
  })
}

test "the previous plan can't be standard input, which exits with 2" with scenarios {
  with_tool(() => {
    result = run_command("app.json --previous -", input: `{"included": []}`)
    expect result.exit_code == 2 and result.stdout.is_empty()
    expect result.stderr.starts_with("size-budget: --previous: ")
  })
}

// --- Lost output, which exits with 3 ---

test "output that's lost exits with 3" with scenarios {
  with_tool(() => {
    process = start_command("app.json")
    process.close_output()
    expect process.wait_for_exit(1m) == 3
  })
}

test "help that's lost exits with 3 too" with scenarios {
  with_tool(() => {
    process = start_command("--help")
    process.close_output()
    expect process.wait_for_exit(1m) == 3
  })
}

// --- Required features with no way in, which exit with 4 ---

test "required features that are over the limit exit with 4" with scenarios {
  expect run_on(json.encode(messenger("shell search inbox")))
    == refusal(4, "the required features take 106 bytes, and the limit is 100")
}

test "required features that can't borrow exit with 4, and say who is over" with scenarios {
  input = `
    {"limit": 100, "teams": [{"name": "z", "allowance": 9}, {"name": "even", "allowance": 10},
    {"name": "a", "allowance": 0}, {"name": "lender", "allowance": 81}],
    "components": [{"name": "ui", "size": 30}, {"name": "own", "size": 81}],
    "features": [{"name": "1", "team": "a", "priority": 0, "needs": ["ui"], "required": true},
    {"name": "2", "team": "even", "priority": 0, "needs": ["ui"], "required": true},
    {"name": "3", "team": "z", "priority": 0, "needs": ["ui"], "required": true},
    {"name": "4", "team": "lender", "priority": 0, "needs": ["own"], "required": false}]}
    `

  lead = "the required features can't borrow enough: "
  expect run_on(json.encode(messenger("shell", shell: 60))) == refusal(
    4,
    lead + `team "core" is 21 bytes over its allowance; in the way: "inbox", "stickers"`,
  )
  expect run_on(input) == refusal(
    4,
    lead
      + `team "z" is 1 byte over its allowance, team "a" is 10 bytes over its allowance`
      + `; in the way: "4"`,
  )
}

test "the features in the way end with the one that passes the limit" with scenarios {
  manifest = Manifest {
    limit: 100,
    teams: [team("a", 50), team("b", 50)],
    components: [
      component("sign-in", 70),
      component("tips", 5),
      component("chat", 20),
      component("mail", 20),
    ],
    features: [
      Feature { ..feature("sign-in", "a", 1, "sign-in"), required: true },
      feature("tips", "b", 0, "tips"),
      feature("chat", "b", 2, "chat"),
      feature("mail", "b", 9, "mail"),
    ],
  }

  message = `the required features can't borrow enough: team "a" is 20 bytes over its allowance`
    + `; in the way: "mail", "chat"`
  previous = each(none, some(`{"included": ["tips", "chat"]}`))
  expect run_on(json.encode(manifest), previous) == refusal(4, message)
}

test "a higher limit that stops a release names the feature in the way" with scenarios {
  manifest = Manifest {
    limit: 100,
    teams: [team("a", 10), team("b", 90)],
    components: [component("ui", 50), component("sign-in", 50), component("video", 60)],
    features: [
      Feature { ..feature("sign-in", "a", 1, "ui sign-in"), required: true },
      feature("video", "b", 1, "ui video"),
    ],
  }

  expect size_budget.plan(manifest).included == ["sign-in"]
  message = `the required features can't borrow enough: team "a" is 90 bytes over its allowance`
  expect run_on(json.encode(Manifest { ..manifest, limit: 110 }))
    == refusal(4, message + `; in the way: "video"`)
}

test "making a shipped feature required can exit with 4, even given the plan that has it"
    with scenarios {
  // Once "map" goes in first, a pays the odd byte of "ui", and so "video" fits in b's allowance.
  var manifest = Manifest {
    limit: 100,
    teams: [team("a", 20), team("b", 80)],
    components: [
      component("ui", 41),
      component("mail", 20),
      component("map", 11),
      component("video", 40),
    ],
    features: [
      feature("mail", "b", 1, "ui mail"),
      feature("map", "a", 1, "ui map"),
      feature("video", "b", 1, "ui video"),
    ],
  }

  last = size_budget.plan(manifest)
  expect last.included == ["mail", "map"] and last.size == 72
  expect last.teams.map(each => each.charge) == [31, 41]

  manifest.features[1].required = true
  message = `the required features can't borrow enough: team "a" is 32 bytes over its allowance`
    + `; in the way: "mail", "video"`
  expect run_on(json.encode(manifest), json.encode(last)) == refusal(4, message)
}
