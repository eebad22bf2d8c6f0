// These tests run the real main on a simulated machine.
import server/scenarios { CommandResult, run_command }

const small = `
  {
    "limit": 100,
    "teams": [{"name": "maps", "allowance": 60}, {"name": "chat", "allowance": 40}],
    "components": [{"name": "ui", "size": 70}, {"name": "video", "size": 90, "needs": ["ui"]}],
    "features": [
      {"name": "inbox", "team": "chat", "priority": 5, "needs": ["ui"]},
      {"name": "tour", "team": "maps", "priority": 1, "needs": ["video"]}
    ]
  }
  `

fn with_tool(scene: fn()) {
  scenarios.run(main, autostart: false, files: [("app.json", small)], scene)
}

fn expect_refusal(input: Str, message: Str) {
  expect run_command("", input: input)
    == CommandResult { exit_code: 1, stderr: "size-budget: {message}\n" }
}

test "a manifest is read from a file or from standard input" with scenarios {
  with_tool(() => {
    expect run_command("app.json") == CommandResult {}
    expect run_command(each("", "-"), input: small) == CommandResult {}
  })
}

test "a bad manifest exits with 1, and says what's wrong" with scenarios {
  with_tool(() => {
    expect_refusal(small.replace("70", "-70"), `"components[0].size": must be at least 0`)
    expect_refusal(
      small.replace(`90, "needs"`, `90, "need"`),
      `"components[1]": line 4: need isn't allowed here. Did you mean needs?`,
    )
    expect_refusal(small.replace("tour", "inbox"), `two features are named "inbox"`)
    expect_refusal(
      small.replace(`"team": "maps"`, `"team": "map"`),
      `feature "tour" belongs to the unknown team "map"`,
    )
    expect_refusal(
      small.replace(`["video"]`, `["film"]`),
      `feature "tour" needs the unknown component "film"`,
    )
    expect_refusal(
      small.replace("100", "99"),
      "the teams' allowances add up to more than the limit",
    )
  })
}

test "a missing file or a wrong option exits with 2" with scenarios {
  with_tool(() => {
    expect run_command("x")
      == CommandResult { exit_code: 2, stderr: "size-budget: \"x\": no such file or folder\n" }
    expect run_command("--fast").exit_code == 2
  })
}
