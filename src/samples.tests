// Short ways to write a manifest in a test.

import ./manifest { ByteCount, Component, Feature, Priority, Team }

pub fn team(name: Str, allowance: ByteCount) -> Team { Team { name, allowance } }

// `needs` is a list of names with spaces between them.
pub fn component(name: Str, size: ByteCount, needs: Str = "") -> Component {
  Component { name, size, needs: names(needs) }
}

pub fn feature(name: Str, owner: Str, priority: Priority, needs: Str) -> Feature {
  Feature { name, team: owner, priority, needs: names(needs) }
}

fn names(words: Str) -> List<Text> { words.words().map(word => copy word) }
