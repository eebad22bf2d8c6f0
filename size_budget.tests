import ./src/samples {
  component, engine_app, feature, messenger, names, one_team, renamed_messenger, shared_ui, shipped,
  team,
}

// --- Input ---

test "an empty manifest gives an empty plan" {
  result = plan(Manifest { limit: 0, teams: [], components: [], features: [] })
  expect result.size == 0 and result.included.is_empty() and result.teams.is_empty()
}

test "names are compared exactly, and each kind has its own" {
  result = plan(Manifest {
    limit: 3,
    teams: [team("a", 2), team("A", 1)],
    components: [component("a", 1), component("A", 2), component("", 4)],
    features: [feature("a", "A", 1, "a"), feature("A", "a", 1, "A")],
  })

  expect result.included == ["a", "A"] and result.components == ["a", "A"]
  expect result.teams.map(each => (each.name, each.charge)) == [("a", 2), ("A", 1)]
}

// --- Ranking ---

fn plan_alone(limit: ByteCount, components: [Component], features: [Feature]) -> Plan {
  plan(one_team(limit, components, features))
}

test "value per byte decides, and not priority alone" {
  result = plan_alone(
    100,
    [component("a", 100), component("b", 50), component("c", 50)],
    [feature("big", "app", 9, "a"), feature("good", "app", 5, "b"), feature("best", "app", 6, "c")],
  )
  expect result.included == ["best", "good"] and result.size == 100
  expect result.deferred.map(each => (each.name, each.added_bytes)) == [("big", 100)]
}

test "a feature moves up once what it shares is in the package" {
  result = plan_alone(
    100,
    [component("ui", 60), component("a", 10, "ui"), component("b", 40)],
    [
      feature("first", "app", 60, "ui"),
      feature("rival", "app", 20, "b"),
      feature("rider", "app", 6, "a"),
    ],
  )
  expect result.included == ["first", "rider"] and result.components == ["ui", "a"]
}

test "a feature that's too large doesn't hold up a smaller one" {
  result = plan_alone(
    10,
    [component("a", 11), component("b", 10)],
    [feature("large", "app", 99, "a"), feature("small", "app", 1, "b")],
  )
  expect result.included == ["small"]
}

test "a tie goes to the higher priority, and then to the first one listed" {
  result = plan_alone(
    99,
    [component("a", 10), component("b", 20), component("c", 20)],
    [feature("low", "app", 1, "a"), feature("z", "app", 2, "b"), feature("y", "app", 2, "c")],
  )
  expect result.included == ["z", "y", "low"]
}

test "a free feature goes first, and one with no value goes last" {
  result = plan_alone(
    1,
    [component("a", 1)],
    [feature("idle", "app", 0, ""), feature("paid", "app", 99, "a"), feature("free", "app", 1, "")],
  )
  expect result.included == ["free", "paid", "idle"]
}

test "values that a float can't tell apart are compared exactly" {
  size = (1 << 62) - 1
  result = plan_alone(
    size,
    [component("a", size), component("b", size - 1)],
    [
      feature("worse", "app", Int.max_value(), "a"),
      feature("better", "app", Int.max_value() - 1, "b"),
    ],
  )
  expect result.included == ["better"]
}

// --- Allowances and loans ---

// Plans for "maps" and "chat", whose allowances add up to the limit of 100.
fn plan_pair(maps_allowance: ByteCount, components: [Component], features: [Feature]) -> Plan {
  teams = [team("maps", maps_allowance), team("chat", 100 - maps_allowance)]
  plan(Manifest { limit: 100, teams, components, features })
}

test "a team's allowance is safe from another team's better features" {
  result = plan(Manifest {
    limit: 100,
    teams: [team("maps", 50), team("chat", 50)],
    components: [component("a", 50), component("b", 50), component("c", 50)],
    features: [
      feature("map", "maps", 99, "a"),
      feature("route", "maps", 98, "b"),
      feature("inbox", "chat", 1, "c"),
    ],
  })

  expect result.included == ["map", "inbox"]
  expect result.teams.map(each => each.charge) == [50, 50]
}

test "unused allowance is lent, even if its owner has a feature that's too large for it" {
  result = plan_pair(
    60,
    [component("a", 61), component("b", 70)],
    [feature("map", "maps", 1, "a"), feature("calls", "chat", 9, "b")],
  )
  expect result.included == ["calls"]
  expect result.loans == [Loan { lender: "maps", borrower: "chat", bytes: 30 }]
  expect result.deferred[0].reason == :over_limit
}

test "the part of the limit that's in no allowance is lent too" {
  result = plan(Manifest {
    limit: 100,
    teams: [team("maps", 10), team("chat", 0)],
    components: [component("a", 95)],
    features: [feature("calls", "chat", 1, "a")],
  })

  expect result.loans == [
    Loan { lender: none, borrower: "chat", bytes: 90 },
    Loan { lender: "maps", borrower: "chat", bytes: 5 },
  ]
}

test "two teams share a library that neither could afford alone" {
  result = plan_pair(
    50,
    [component("ui", 100)],
    [feature("map", "maps", 1, "ui"), feature("inbox", "chat", 2, "ui")],
  )
  expect result.included == ["inbox", "map"] and result.loans.is_empty()
}

test "a lender's feature that comes to fit goes before the next borrower" {
  result = plan_pair(
    70,
    [component("ui", 60), component("tiles", 40, "ui"), component("emoji", 40)],
    [
      feature("inbox", "chat", 90, "ui"),
      feature("emoji", "chat", 50, "emoji"),
      feature("map", "maps", 1, "tiles"),
    ],
  )
  expect result.included == ["inbox", "map"] and result.loans.is_empty()
}

test "a feature that's larger than the whole limit doesn't hold up a loan" {
  // With "inbox" in, "map" would cost its team 45 + 15. But no package can hold its 105 bytes.
  result = plan_pair(
    60,
    [component("ui", 90), component("tiles", 15, "ui")],
    [feature("inbox", "chat", 9, "ui"), feature("map", "maps", 1, "tiles")],
  )
  expect result.included == ["inbox"]
  expect result.loans == [Loan { lender: "maps", borrower: "chat", bytes: 50 }]
}

// --- Refused loans ---

test "a loan is refused if it would leave out a lender's feature that fits" {
  // With "inbox" in, "map" would cost its team 30 + 40, but the package would be 101 bytes. By
  // itself it's just the size of the limit.
  result = plan_pair(
    70,
    [component("ui", 60), component("mail", 1, "ui"), component("tiles", 40, "ui")],
    [feature("inbox", "chat", 9, "mail"), feature("map", "maps", 1, "tiles")],
  )
  expect result.included == ["map"]
  expect result.deferred.map(each => each.reason) == [:over_limit]
}

test "a feature that adds no bytes still needs allowance for its share" {
  result = plan_pair(
    100,
    [component("ui", 100), component("tiles", 50)],
    [
      feature("menu", "maps", 9, "ui"),
      feature("map", "maps", 1, "tiles"),
      feature("inbox", "chat", 9, "ui"),
    ],
  )
  expect result.included == ["menu"]
  expect result.deferred[1]
    == Deferred { name: "inbox", team: "chat", added_bytes: 0, reason: :lender_first }
}

test "a refused loan is tried again after another" {
  // At first, sharing "ui" would make "route" fit. Once "pins" is in, it no longer would.
  result = plan_pair(
    90,
    [component("pins", 40), component("ui", 60), component("roads", 50)],
    [
      feature("inbox", "chat", 6, "ui"),
      feature("route", "maps", 3, "roads"),
      feature("pins", "maps", 2, "pins"),
      feature("map", "maps", 8, "ui"),
    ],
  )
  expect result.included == ["map", "pins", "inbox"]
}

test "a refused loan is tried again before a worse feature's" {
  // Once "pins" is in, "inbox" could borrow, and outranks "share".
  result = plan_pair(
    90,
    [component("pins", 40), component("ui", 60), component("roads", 50)],
    [
      feature("inbox", "chat", 6, "ui"),
      feature("route", "maps", 3, "roads"),
      feature("pins", "maps", 2, "pins"),
      feature("map", "maps", 8, "ui"),
      feature("share", "chat", 1, "pins"),
    ],
  )
  expect result.included == ["map", "pins", "inbox", "share"]
}

test "a feature whose loan was refused earlier doesn't lose the last room to a worse one" {
  // At first, sharing "ui" would make "route" fit. Once "pins" is in, it no longer would.
  result = plan(Manifest {
    limit: 110,
    teams: [team("maps", 90), team("chat", 5)],
    components: [
      component("ui", 60),
      component("roads", 55),
      component("pins", 40),
      component("mail", 10, "ui"),
      component("emoji", 10),
    ],
    features: [
      feature("map", "maps", 80, "ui"),
      feature("route", "maps", 30, "roads"),
      feature("pins", "maps", 20, "pins"),
      feature("inbox", "chat", 90, "mail"),
      feature("emoji", "chat", 1, "emoji"),
    ],
  })

  expect result.included == ["map", "pins", "inbox"]
}

test "one odd byte can make two features refuse each other's loans, and leave the package empty" {
  expect plan(shared_ui(50)).included == ["map", "mail"]

  empty = plan(shared_ui(51))
  expect empty.included.is_empty()
    and empty.deferred == [
      Deferred { name: "map", team: "a", added_bytes: 76, reason: :lender_first },
      Deferred { name: "mail", team: "b", added_bytes: 76, reason: :lender_first },
    ]

  result = plan(shared_ui(52))
  expect result.included == ["map"]
  expect result.loans == [Loan { lender: "b", borrower: "a", bytes: 27 }]
}

// --- The group ---

test "teams join together before another borrows their allowances" {
  result = plan(engine_app())
  expect result.included == ["mail", "chat", "shop"] and result.size == 90
  expect result.teams.map(each => each.charge) == [0, 30, 30, 30] and result.loans.is_empty()
  expect result.deferred
    == [Deferred { name: "map", team: "a", added_bytes: 11, reason: :over_limit }]

  changes = Changes { added: result.included, dropped: [], removed: ["fax"] }
  expect plan(engine_app(), shipped("fax")) == Plan { ..result, changes }
}

fn expect_only_map(result: Plan) {
  expect result.included == ["map"] and result.size == 71
  expect result.deferred.map(each => each.reason) == [:lender_first, :lender_first, :lender_first]
}

test "leaving one member out of a group can put the others over their allowances" {
  expect_only_map(plan(engine_app(shop: 11)))
}

test "none of a group goes in if the package would pass the limit" {
  var manifest = engine_app()
  manifest.features[0].required = true
  expect_only_map(plan(manifest))
}

test "no group is tried after a start that has a feature of the previous plan" {
  expect_only_map(plan(engine_app(), shipped("map")))
}

// The engine app, in which d's best feature is "cart".
fn with_cart(cart: ByteCount) -> Manifest {
  var manifest = engine_app()
  manifest.components.push(component("cart", cart))
  manifest.features.push(feature("cart", "d", 9, "engine cart"))
  manifest
}

test "a member that's left out of a group isn't replaced by its team's next best" {
  result = plan(with_cart(11))
  expect result.included == ["cart", "mail", "chat"] and result.size == 91
  expect result.teams.map(each => each.charge) == [0, 30, 30, 31]
  expect result.loans == [Loan { lender: "a", borrower: "d", bytes: 1 }]
}

test "a group is tried if the previous plan's only feature is left out of the start" {
  result = plan(with_cart(41), shipped("cart"))
  expect result.included == ["mail", "chat", "shop"] and result.size == 90
  expect result.loans.is_empty()
  expect result.changes == Changes { added: result.included, dropped: ["cart"], removed: [] }
}

// --- The start: required features ---

test "a required feature goes in first, whatever its value per byte" {
  expect plan(messenger()).included == ["search", "inbox", "stickers"]

  result = plan(messenger("shell"))
  expect result.included == ["shell", "inbox", "stickers"] and result.size == 96
  expect result.teams.map(each => each.charge) == [46, 50] and result.loans.is_empty()
  expect result.deferred
    == [Deferred { name: "search", team: "core", added_bytes: 30, reason: :over_limit }]
}

test "required features go in in the manifest's order" {
  expect plan(messenger("stickers shell")).included == ["shell", "stickers", "inbox"]
}

test "a required feature may borrow" {
  result = plan(messenger("shell", shell: 60, stickers: 30))
  expect result.included == ["shell", "inbox"] and result.size == 96
  expect result.teams.map(each => each.charge) == [66, 30]
  expect result.loans == [Loan { lender: "chat", borrower: "core", bytes: 16 }]
}

test "there's no plan if a required feature would push out a lender's own" {
  expect plan(messenger("shell", shell: 60)) fails :required_over_allowances(
    [Overrun { team: "core", bytes: 21 }],
    ["inbox", "stickers"],
  )
}

test "there's no plan if the required features are over the limit" {
  expect plan(messenger("shell search inbox")) fails :required_over_limit(106, 100)
  expect plan(messenger("shell", shell: 90)) fails :required_over_limit(101, 100)
  expect plan(messenger("shell", shell: 89)) fails :required_over_allowances(
    [Overrun { team: "core", bytes: 50 }],
    ["inbox"],
  )
}

// --- The start: features that shipped ---

test "what shipped last time is kept, and a name that's gone is skipped" {
  result = plan(messenger(), shipped("shell fax inbox stickers"))
  changes = Changes { added: [], dropped: [], removed: ["fax"] }
  expect result == Plan { ..plan(messenger("shell")), changes }
}

test "a feature that's required and shipped before takes its place among the required" {
  result = plan(messenger("shell"), shipped("stickers inbox shell"))
  expect result.included == ["shell", "stickers", "inbox"]
}

test "a plan with a loan stays the same when it's the previous one" {
  manifest = messenger("shell", shell: 60, stickers: 30)
  changes = Changes { added: [], dropped: [], removed: [] }
  expect plan(manifest, shipped("shell inbox")) == Plan { ..plan(manifest), changes }
}

test "a name that's repeated in the previous plan is refused, before any start is tried" {
  manifest = messenger(each("", "shell search inbox"))
  expect plan(manifest, shipped("inbox inbox")) fails :repeated_in_previous("inbox")
  expect plan(manifest, shipped("fax shell fax")) fails :repeated_in_previous("fax")
}

// One team has the whole limit, which has room for only one of "mail" and "news".
fn media(video: ByteCount) -> Manifest {
  one_team(
    100,
    [component("video", video), component("mail", 60), component("news", 60)],
    [
      feature("video", "app", 1, "video"),
      feature("mail", "app", 1, "mail"),
      feature("news", "app", 2, "news"),
    ],
  )
}

test "a feature that has outgrown the limit costs no other its place" {
  result = plan(media(video: 101), shipped("video mail"))
  expect result.included == ["mail"]
  expect result.changes == Changes { added: [], dropped: ["video"], removed: [] }
}

test "a feature is left out of the start just if the required ones leave no room for it" {
  (video, kept, dropped) = each((91, "mail", "video"), (90, "video", "mail"))
  var manifest = media(video)
  manifest.components.push(component("sign-in", 10))
  manifest.features.push(Feature { ..feature("sign-in", "app", 1, "sign-in"), required: true })
  result = plan(manifest, shipped("video mail"))
  expect result.included == ["sign-in", kept]
  expect result.changes == Changes { added: ["sign-in"], dropped: [dropped], removed: [] }
}

test "the start loses its last feature if a lender's own would have no room" {
  result = plan(messenger(), shipped("search shell"))
  expect result.included == ["search", "inbox", "stickers"] and result.size == 86
  expect result.teams.map(each => each.charge) == [36, 50]
  expect result.changes == Changes { added: ["inbox", "stickers"], dropped: ["shell"], removed: [] }
}

test "features that were taken off compete like any other, and a required one stays" {
  result = plan(messenger("shell"), shipped("search inbox stickers"))
  changes = Changes { added: ["shell"], dropped: ["search"], removed: [] }
  expect result == Plan { ..plan(messenger("shell")), changes }
}

test "a lender's feature that never ships can still push out a shipped one" {
  // "tour" fits in b's allowance only while "map" pays for half of the engine.
  manifest = Manifest {
    limit: 100,
    teams: [team("a", 20), team("b", 80)],
    components: [
      component("engine", 50),
      component("mail", 30),
      component("map", 10),
      component("tour", 25),
    ],
    features: [
      feature("mail", "b", 5, "mail"),
      feature("map", "a", 9, "engine map"),
      feature("tour", "b", each(1, 0), "engine tour"),
    ],
  }

  result = plan(manifest, shipped("mail map"))
  expect result.included == ["mail"] and result.size == 30
  expect result.changes == Changes { added: [], dropped: ["map"], removed: [] }
  expect result.deferred == [
    Deferred { name: "map", team: "a", added_bytes: 60, reason: :lender_first },
    Deferred { name: "tour", team: "b", added_bytes: 75, reason: :over_limit },
  ]
}

test "a start can stand though the required features alone don't" {
  // With "stickers" in, "inbox" no longer fits in its team's allowance.
  manifest = messenger("shell", shell: 65, stickers: 21)
  expect plan(manifest) fails :required_over_allowances(
    [Overrun { team: "core", bytes: 26 }],
    ["inbox"],
  )
  expect plan(manifest, shipped("stickers")).included == ["shell", "stickers"]
}

test "one odd byte can decide whether a start stands" {
  // If "map" is first, maps pays the odd byte of "ui", so "calls" fits, and there's no room for it.
  manifest = Manifest {
    limit: 31,
    teams: [team("core", 0), team("maps", 11), team("chat", 20)],
    components: [component("login", 10), component("ui", 11), component("calls", 15)],
    features: [
      Feature { ..feature("login", "core", 1, "login"), required: true },
      feature("map", "maps", 5, "ui"),
      feature("inbox", "chat", 9, "ui"),
      feature("calls", "chat", 1, "calls"),
    ],
  }

  expect plan(manifest, shipped("map")).included == ["login", "inbox", "map"]
}

// --- Changes ---

test "a plan has changes only if there was a previous one, even an empty one" {
  expect plan(messenger("shell")).changes is none
  expect plan(messenger(), shipped("")).changes
    == Changes { added: ["search", "inbox", "stickers"], dropped: [], removed: [] }
}

test "dropped and removed features are in the previous plan's order" {
  result = plan(messenger(shell: 90, stickers: 90), shipped("telex stickers fax shell"))
  expect result.changes == Changes {
    added: ["search", "inbox"],
    dropped: ["stickers", "shell"],
    removed: ["telex", "fax"],
  }
}

// --- Former names ---

test "without a previous plan, former names don't matter" {
  result = plan(renamed_messenger(each("launcher shell", "shell shell", "home", "")))
  expect result.included == ["search", "inbox", "stickers"] and result.size == 86
  expect result.deferred
    == [Deferred { name: "home", team: "core", added_bytes: 40, reason: :over_limit }]
  expect result.changes is none
}

test "a renamed feature keeps its place, and is neither added nor removed" {
  manifest = renamed_messenger(each("launcher shell", "shell shell", "home shell"))
  result = plan(manifest, shipped("shell inbox stickers"))
  expect result.included == ["home", "inbox", "stickers"] and result.size == 96
  expect result.teams.map(each => each.charge) == [46, 50] and result.loans.is_empty()
  expect result.deferred.map(each => each.name) == ["search"]
  expect result.changes == Changes { added: [], dropped: [], removed: [] }
}

test "a renamed feature that's deferred is dropped once, under today's name" {
  result = plan(renamed_messenger(), shipped(each("search shell", "search shell home launcher")))
  expect result.included == ["search", "inbox", "stickers"]
  expect result.changes == Changes { added: ["inbox", "stickers"], dropped: ["home"], removed: [] }
}

test "a renamed feature that's required comes earlier" {
  var manifest = renamed_messenger()
  manifest.features[0].required = true
  result = plan(manifest, shipped("inbox launcher"))
  expect result.included == ["home", "inbox", "stickers"]
  expect result.changes == Changes { added: ["stickers"], dropped: [], removed: [] }
}

test "several names that lead to one feature count once, at the earliest" {
  result = plan(
    renamed_messenger(),
    shipped(
      each(
        "inbox shell fax stickers launcher",
        "inbox shell fax stickers home",
        "inbox home fax stickers shell",
      )
    ),
  )
  expect result.included == ["inbox", "home", "stickers"] and result.size == 96
  expect result.teams.map(each => each.charge) == [45, 51]
  expect result.loans == [Loan { lender: "core", borrower: "chat", bytes: 1 }]
  expect result.changes == Changes { added: [], dropped: [], removed: ["fax"] }
}

test "the very same former name twice in the previous plan is refused" {
  expect plan(
    renamed_messenger(),
    shipped(each("shell shell", "shell home shell")),
  ) fails :repeated_in_previous("shell")
}

test "two features can't give the same former name, even if no start would stand" {
  var manifest = renamed_messenger()
  manifest.features[each(1, 3)].formerly = ["find", "shell"]
  if each(false, true) {
    for edit listed in manifest.features { listed.required = true }
  }

  expect plan(manifest) fails :shared_former_name("shell")
  expect plan(manifest, shipped(each("", "shell"))) fails :shared_former_name("shell")
}

test "one feature can't have a name that another lists, even if no start would stand" {
  var manifest = renamed_messenger(each("search", "shell search"))
  manifest.features[1].formerly = names(each("", "home"))
  if each(false, true) {
    for edit listed in manifest.features { listed.required = true }
  }

  expect plan(manifest) fails :reused_name("search")
  expect plan(manifest, shipped(each("", "home", "search"))) fails :reused_name("search")
}

test "a name can be reused once the rename has shipped, and the name is out of `formerly`" {
  first = plan(renamed_messenger("shell"), shipped("shell inbox stickers"))
  var manifest = renamed_messenger("")
  manifest.features.push(feature("shell", "core", 1, ""))
  expect plan(manifest, PreviousPlan { included: first.included }).changes
    == Changes { added: ["shell"], dropped: [], removed: [] }
}
