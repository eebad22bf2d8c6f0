// A slow and plain planner, written from the rules. It keeps only the list of included features,
// works out everything else from the manifest each time, and calls none of the library's code.

import ./manifest { Feature, Manifest, Overrun, Problem }
import ./previous { Changes }

// The components that these features need, directly or not, in the manifest's order.
pub fn needed_by(manifest: Manifest, features: [Feature]) -> List<Text> {
  var names = Set.of(features.flat_map(feature => feature.needs))
  for _ in manifest.components {
    for component in manifest.components {
      if names.has(component.name) { names.extend(component.needs) }
    }
  }

  manifest.components.map(component => component.name).filter(name => names.has(name))
}

pub fn size(manifest: Manifest, features: [Feature]) -> Int {
  names = needed_by(manifest, features)
  manifest.components.sum(component => if names.has(component.name) { component.size } else { 0 })
}

// Deals out each component's bytes like cards, to its teams in the order that they came.
pub fn charge(manifest: Manifest, features: [Feature], team: Str) -> Int {
  needs = features.map(feature => needed_by(manifest, [feature]))
  var total = 0
  for component in manifest.components {
    var payers = List<Text>()
    for at, feature in features {
      if needs[at].has(component.name) { payers.push_unique(feature.team) }
    }

    if payers.is_empty() { continue }
    for byte in 0..component.size {
      if payers[byte % payers.size] == team { total += 1 }
    }
  }

  total
}

pub fn fits(manifest: Manifest, included: [Feature], feature: Feature) -> Bool {
  team = manifest.teams.first_where(team => team.name == feature.team) else panic("no such team")
  size(manifest, [feature]) <= manifest.limit
    and charge(manifest, included + [feature], team.name) <= team.allowance
}

// The waiting features, best first.
fn queue(manifest: Manifest, included: [Feature]) -> List<Feature> {
  manifest.features.filter(feature => not included.has(feature)).sorted_by(feature => {
    added = size(manifest, included + [feature]) - size(manifest, included)
    value = if feature.priority == 0 { 0.0 } else { F64(feature.priority) / F64(added) }
    (-value, -feature.priority)
  })
}

pub fn with_all_that_fit(manifest: Manifest, take included: List<Feature>) -> List<Feature> {
  loop {
    waiting = queue(manifest, included)
    next = waiting.first_where(feature => fits(manifest, included, feature)) else return included
    included.push(next)
  }
}

pub fn required(manifest: Manifest) -> List<Feature> {
  manifest.features.filter(feature => feature.required)
}

// The former names that another feature has today.
pub fn reused_names(manifest: Manifest) -> List<Text> {
  manifest.features.flat_map(
    feature => feature.formerly.filter(
      name => manifest.features.any(other => other != feature and other.name == name)
    )
  )
}

// The feature that a name in a previous plan leads to.
pub fn feature_for(manifest: Manifest, name: Str) -> Feature? {
  manifest.features.first_where(feature => feature.name == name or feature.formerly.has(name))
}

// The features that a previous plan's names lead to, each at its earliest place.
pub fn shipped_before(manifest: Manifest, previous: [Text]) -> List<Feature> {
  var features = List<Feature>()
  for name in previous {
    if feature_for(manifest, name) is some(feature) { features.push_unique(feature) }
  }

  features
}

// How a plan that includes the features named `now` differs from the previous one.
pub fn changes(manifest: Manifest, previous: [Text], now: [Text]) -> Changes {
  before = shipped_before(manifest, previous).map(feature => feature.name)
  Changes {
    added: now.filter(name => not before.has(name)),
    dropped: before.filter(name => not now.has(name)),
    removed: previous.filter(name => feature_for(manifest, name) is none),
  }
}

pub fn whole_start(manifest: Manifest, previous: [Text]) -> List<Feature> {
  var start = required(manifest)
  for feature in shipped_before(manifest, previous) {
    if size(manifest, required(manifest) + [feature]) <= manifest.limit {
      start.push_unique(feature)
    }
  }

  start
}

pub fn stands(manifest: Manifest, start: [Feature]) -> Bool {
  size(manifest, with_all_that_fit(manifest, start)) <= manifest.limit
}

// Each team's best waiting feature, without those whose teams can't afford to go in with the rest.
pub fn group(manifest: Manifest, included: [Feature]) -> List<Feature> {
  var members = List<Feature>()
  for feature in queue(manifest, included) {
    is_first = members.all(member => member.team != feature.team)
    if is_first and size(manifest, [feature]) <= manifest.limit { members.push(feature) }
  }

  loop {
    over = manifest.teams
      .filter(team => charge(manifest, included + members, team.name) > team.allowance)
      .map(team => team.name)
    if members.all(member => not over.has(member.team)) { return members }
    members.retain(member => not over.has(member.team))
  }
}

// Returns none if no start stands.
pub fn choose(manifest: Manifest, previous: [Text] = []) -> List<Feature>? {
  var start = whole_start(manifest, previous)
  while not stands(manifest, start) {
    last = try start.pop()
    if last.required { return none }
  }

  var included = with_all_that_fit(manifest, start)
  if start.all(feature => feature.required) {
    joined = with_all_that_fit(manifest, included + group(manifest, included))
    if size(manifest, joined) <= manifest.limit { included = joined }
  }

  loop {
    trials = queue(manifest, included).map(next => with_all_that_fit(manifest, included + [next]))
    included =
      trials.first_where(trial => size(manifest, trial) <= manifest.limit) else return included
  }
}

pub fn why_no_start(manifest: Manifest) -> Problem {
  bytes = size(manifest, required(manifest))
  if bytes > manifest.limit { return :required_over_limit(bytes, manifest.limit) }
  var overruns = List<Overrun>()
  for team in manifest.teams {
    over = charge(manifest, required(manifest), team.name) - team.allowance
    if over > 0 { overruns.push(Overrun { team: team.name, bytes: over }) }
  }

  var in_the_way = List<Text>()
  tried = with_all_that_fit(manifest, required(manifest))
  for at in required(manifest).size..tried.size {
    if size(manifest, tried[..at]) <= manifest.limit { in_the_way.push(tried[at].name) }
  }

  :required_over_allowances(overruns, in_the_way)
}

// Pairs each byte that a team is short of with a spare one, both in the order that teams are
// listed. The unassigned bytes come first. Each loan is a lender, a borrower and a number of bytes.
pub fn loans(manifest: Manifest, included: [Feature]) -> List<(Text?, Text, Int)> {
  var spare = List<Text?>(), short = List<Text>()
  for _ in manifest.teams.sum(team => team.allowance)..manifest.limit { spare.push(none) }
  for team in manifest.teams {
    used = charge(manifest, included, team.name)
    for _ in used..team.allowance { spare.push(team.name) }
    for _ in team.allowance..used { short.push(team.name) }
  }

  var bytes = Map<(Text?, Text), Int>()
  for at, borrower in short { bytes.increment((spare[at], borrower)) }
  bytes.map((pair, count) => (pair.0, pair.1, count))
}
