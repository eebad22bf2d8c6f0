// Short ways to write a manifest in a test.

import ./manifest { ByteCount, Component, Feature, Manifest, PreviousPlan, Priority, Team }

pub fn team(name: Str, allowance: ByteCount) -> Team { Team { name, allowance } }

// `needs` is a list of names with spaces between them.
pub fn component(name: Str, size: ByteCount, needs: Str = "") -> Component {
  Component { name, size, needs: names(needs) }
}

pub fn feature(name: Str, owner: Str, priority: Priority, needs: Str) -> Feature {
  Feature { name, team: owner, priority, needs: names(needs) }
}

pub fn shipped(features: Str) -> PreviousPlan { PreviousPlan { included: names(features) } }

pub fn names(words: Str) -> List<Text> { words.words().map(word => copy word) }

// A manifest for one team, "app", that has the whole limit.
pub fn one_team(limit: ByteCount, components: [Component], features: [Feature]) -> Manifest {
  Manifest { limit, teams: [team("app", limit)], components, features }
}

// The manifest that the cases about a start begin from. `required` is a list of names too.
pub fn messenger(required: Str = "", shell: ByteCount = 40, stickers: ByteCount = 20) -> Manifest {
  features = [
    feature("shell", "core", 1, "ui shell"),
    feature("search", "core", 30, "ui search"),
    feature("inbox", "chat", 20, "ui inbox"),
    feature("stickers", "chat", 5, "ui stickers"),
  ]

  Manifest {
    limit: 100,
    teams: [team("core", 50), team("chat", 50)],
    components: [
      component("ui", 11),
      component("shell", shell),
      component("search", 30),
      component("inbox", 25),
      component("stickers", stickers),
    ],
    features: features.map(each => Feature { ..each, required: names(required).has(each.name) }),
  }
}

// The manifest that the cases about former names begin from, in which "shell" has become "home".
pub fn renamed_messenger(formerly: Str = "launcher shell") -> Manifest {
  var manifest = messenger()
  manifest.features[0].name = "home"
  manifest.features[0].formerly = names(formerly)
  manifest
}

// Every feature needs an engine that no team can afford alone.
pub fn engine_app(shop: ByteCount = 10) -> Manifest {
  Manifest {
    limit: 100,
    teams: [team("a", 10), team("b", 30), team("c", 30), team("d", 30)],
    components: [
      component("engine", 60),
      component("map", 11),
      component("mail", 10),
      component("chat", 10),
      component("shop", shop),
    ],
    features: [
      feature("map", "a", 2, "engine map"),
      feature("mail", "b", 1, "engine mail"),
      feature("chat", "c", 1, "engine chat"),
      feature("shop", "d", 1, "engine shop"),
    ],
  }
}

// Two teams have one feature each, and both need a "ui" of this size.
pub fn shared_ui(ui: ByteCount) -> Manifest {
  Manifest {
    limit: 100,
    teams: [team("a", 50), team("b", 50)],
    components: [component("ui", ui), component("map", 25), component("mail", 25)],
    features: [feature("map", "a", 1, "ui map"), feature("mail", "b", 1, "ui mail")],
  }
}
