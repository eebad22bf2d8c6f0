import ./samples { component, feature, team }

fn valid() -> Manifest {
  Manifest {
    limit: 100,
    teams: [team("maps", 60), team("chat", 40)],
    components: [
      component("ui", 10, "text"),
      component("text", 20, "fonts"),
      component("fonts", 5),
    ],
    features: [feature("inbox", "chat", 3, "ui")],
  }
}

test "a feature needs what its components need" {
  expect Catalog(valid()).features == [Feature { team: 1, priority: 3, needs: [0, 1, 2] }]
}

test "a component is needed once, even if it's repeated or in a cycle" {
  var manifest = valid()
  manifest.components[2].needs = ["text", "fonts"]
  manifest.features[0].needs = ["fonts", "text", "fonts"]
  expect Catalog(manifest).features[0].needs == [2, 1]
}

test "a feature is found by today's name, and by no other" {
  var manifest = valid()
  manifest.features.push(feature("map", "maps", 1, ""))
  manifest.features[1].formerly = ["atlas"]
  catalog = Catalog(manifest)
  expect catalog.find_feature("inbox") == 0 and catalog.find_feature("map") == 1
  expect catalog.find_feature(each("atlas", "ui", "maps")) is none
}

test "a repeated name is refused" {
  var teams = valid(), components = valid(), features = valid()
  teams.teams.push(team("maps", 0))
  components.components.push(component("ui", 1))
  features.features.push(feature("inbox", "maps", 1, ""))
  expect Catalog(teams) fails :repeated_name(:team, "maps")
  expect Catalog(components) fails :repeated_name(:component, "ui")
  expect Catalog(features) fails :repeated_name(:feature, "inbox")
}

test "an unknown name is refused, even in a component that nothing needs" {
  expect Catalog(Manifest {
    ..valid(),
    features: [feature("pay", "shop", 1, "")],
  }) fails :unknown_team("pay", "shop")

  expect Catalog(Manifest {
    ..valid(),
    features: [feature("pay", "chat", 1, "ui tls")],
  }) fails :unknown_component(:feature, "pay", "tls")

  expect Catalog(Manifest {
    ..valid(),
    components: [component("ui", 1), component("a", 1, "b")],
  }) fails :unknown_component(:component, "a", "b")
}

test "totals that are too large are refused, and don't overflow" {
  most = Int.max_value()
  expect Catalog(Manifest { ..valid(), limit: 99 }) fails :allowances_over_limit
  expect Catalog(Manifest {
    ..valid(),
    limit: most,
    teams: [team("chat", most), team("maps", 1)],
  }) fails :allowances_over_limit

  expect Catalog(Manifest {
    ..valid(),
    components: [component("ui", most), component("text", 1)],
  }) fails :sizes_too_large
}
