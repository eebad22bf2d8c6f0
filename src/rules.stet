// The rules, in terms of the manifest alone. Claims use these, and none of it runs. They mustn't
// share a helper with the planner, or one slip would change both.

part proofs/rules, proofs/renaming

import ./manifest { Component, Feature, Manifest, Overrun, Problem }

// Whether a manifest has to be accepted.
pub spec fn is_valid(manifest: Manifest) -> Bool {
  manifest.teams.all_distinct(team => team.name)
    and manifest.components.all_distinct(component => component.name)
    and manifest.features.all_distinct(feature => feature.name)
    and shares_no_former_name(manifest.features)
    and reuses_no_name(manifest.features)
    and manifest.teams.sum(team => team.allowance) <= manifest.limit
    and manifest.components.sum(component => component.size) <= Int.max_value()
    and manifest.components.all(component => are_components(manifest, component.needs))
    and manifest.features.all(feature => are_components(manifest, feature.needs))
    and manifest.features.all(feature => manifest.teams.any(team => team.name == feature.team))
}

pub spec fn shares_no_former_name(features: [Feature]) -> Bool {
  every later, feature in features {
    every earlier in 0..later {
      feature.formerly.all(name => not features[earlier].formerly.has(name))
    }
  }
}

pub spec fn reuses_no_name(features: [Feature]) -> Bool {
  every feature in features {
    features.all(other => other.name == feature.name or not other.formerly.has(feature.name))
  }
}

pub spec fn are_components(manifest: Manifest, names: [Text]) -> Bool {
  every name in names { manifest.components.any(component => component.name == name) }
}

// What a name in an earlier plan stands for.
pub spec fn name_today(manifest: Manifest, name: Text) -> Text {
  at = manifest.features.find_where(feature => feature.formerly.has(name)) else return name
  manifest.features[at].name
}

// What each of these names stands for, in order. Where several stand for one, the earliest counts.
pub spec fn names_today(manifest: Manifest, names: [Text]) -> [Text] {
  claim result.all_distinct(name => name)
  claim names.all(name => result.has(name_today(manifest, name)))
  claim result.all(today => names.any(name => name_today(manifest, name) == today))

  last = names.last() else return []
  before = names_today(manifest, names[..names.size - 1])
  today = name_today(manifest, last)
  if before.has(today) { before } else { before + [today] }
}

// Whether these names have a feature's own, or a former one of its.
pub spec fn mentions(names: [Text], feature: Feature) -> Bool {
  names.has(feature.name) or feature.formerly.any(name => names.has(name))
}

// From here on, a team, a component or a feature is given by its position in the manifest.

pub spec fn team_of(manifest: Manifest, feature: Int) -> Int {
  wanted = manifest.features.get(feature) else return -1
  manifest.teams.find_where(team => team.name == wanted.team) else -1
}

// Whether a feature needs a component, directly or not. The shortest chain of needs that leads to a
// component has no repeats, so there's no call to follow a longer one.
pub spec fn needs(manifest: Manifest, feature: Int, component: Int) -> Bool {
  opaque

  wanted = manifest.features.get(feature) else return false
  leads_to(manifest.components, wanted.needs, component, manifest.components.size)
}

// Whether the `target` is named, or is needed by one that is, through a chain of at most `steps`.
pub spec fn leads_to(components: [Component], names: [Text], target: Int, steps: Int) -> Bool {
  decreases max(steps, 0)

  component = components.get(target) else return false
  if names.has(component.name) { return true }
  steps > 0 and any at, other in components {
    other.needs.has(component.name) and leads_to(components, names, at, steps - 1)
  }
}

// `chosen` is always a list of features, in the order that they were admitted.

pub spec fn chosen_from(manifest: Manifest, names: [Text]) -> [Int] {
  names.map(name => manifest.features.find_where(feature => feature.name == name) else -1)
}

// The other features, in the manifest's order.
pub spec fn waiting(manifest: Manifest, chosen: [Int]) -> [Int] {
  claim result.all(feature => 0 <= feature < manifest.features.size)
  claim every feature in 0..manifest.features.size { result.has(feature) != chosen.has(feature) }
  claim every later, feature in result { result[..later].all(earlier => earlier < feature) }

  range_list(0, manifest.features.size).filter(feature => not chosen.has(feature))
}

pub spec fn is_shipped(manifest: Manifest, chosen: [Int], component: Int) -> Bool {
  chosen.any(feature => needs(manifest, feature, component))
}

// The teams that use a component, in the order that they came to need it.
pub spec fn payers(manifest: Manifest, chosen: [Int], component: Int) -> [Int] {
  claim every team in result {
    any feature in chosen {
      team_of(manifest, feature) == team and needs(manifest, feature, component)
    }
  }

  claim every feature in chosen {
    if needs(manifest, feature, component) { result.has(team_of(manifest, feature)) }
  }

  last = chosen.last() else return []
  before = payers(manifest, chosen[..chosen.size - 1], component)
  team = team_of(manifest, last)
  if needs(manifest, last, component) and not before.has(team) { before + [team] } else { before }
}

// The package's size, with each component counted once.
pub spec fn size(manifest: Manifest, chosen: [Int]) -> Int {
  opaque

  range_list(0, manifest.components.size).sum(at => shipped_bytes(manifest, chosen, at))
}

pub spec fn shipped_bytes(manifest: Manifest, chosen: [Int], component: Int) -> Int {
  listed = manifest.components.get(component) else return 0
  if is_shipped(manifest, chosen, component) { listed.size } else { 0 }
}

pub spec fn charge(manifest: Manifest, chosen: [Int], team: Int) -> Int {
  opaque

  range_list(0, manifest.components.size).sum(at => share(manifest, chosen, team, at))
}

// A component is split evenly among the teams that use it, and the odd bytes go to the earliest.
pub spec fn share(manifest: Manifest, chosen: [Int], team: Int, component: Int) -> Int {
  listed = manifest.components.get(component) else return 0
  teams = payers(manifest, chosen, component)
  rank = teams.find_where(payer => payer == team) else return 0
  listed.size / teams.size + if rank < listed.size % teams.size { 1 } else { 0 }
}

pub spec fn added_bytes(manifest: Manifest, chosen: [Int], feature: Int) -> Int {
  claim result >= 0 by { size_grows(manifest, chosen, chosen + [feature]) }

  size(manifest, chosen + [feature]) - size(manifest, chosen)
}

// Whether the package would be within the limit with one more feature.
pub spec fn has_room(manifest: Manifest, chosen: [Int], feature: Int) -> Bool {
  size(manifest, chosen + [feature]) <= manifest.limit
}

// Whether any package could hold a feature.
pub spec fn can_ship(manifest: Manifest, feature: Int) -> Bool {
  size(manifest, [feature]) <= manifest.limit
}

// Whether a feature can ship, and its team would be within its own allowance with it included. What
// the team has lent still counts as its own.
pub spec fn fits(manifest: Manifest, chosen: [Int], feature: Int) -> Bool {
  team = team_of(manifest, feature)
  listed = manifest.teams.get(team) else return false
  can_ship(manifest, feature) and charge(manifest, chosen + [feature], team) <= listed.allowance
}

// Whether `feature` has more value per added byte than `rival`. A tie goes to the higher priority,
// and then to the one listed first. The ratios are cross-multiplied, since a feature may add no
// bytes.
pub spec fn outranks(manifest: Manifest, chosen: [Int], feature: Int, rival: Int) -> Bool {
  ours = manifest.features.get(feature) else return false
  theirs = manifest.features.get(rival) else return false
  lead = ours.priority * added_bytes(manifest, chosen, rival)
    - theirs.priority * added_bytes(manifest, chosen, feature)
  if lead != 0 { return lead > 0 }
  if ours.priority != theirs.priority { ours.priority > theirs.priority } else { feature < rival }
}

// No team has a waiting feature that would fit in its own allowance.
pub spec fn is_settled(manifest: Manifest, chosen: [Int]) -> Bool {
  every feature in waiting(manifest, chosen) { not fits(manifest, chosen, feature) }
}

// Whether this is the best of the waiting features that fit in their own teams' allowances.
pub spec fn is_best_fit(manifest: Manifest, chosen: [Int], feature: Int) -> Bool {
  waiting(manifest, chosen).has(feature)
    and fits(manifest, chosen, feature)
    and every rival in waiting(manifest, chosen) {
      not (fits(manifest, chosen, rival) and outranks(manifest, chosen, rival, feature))
    }
}

pub spec fn best_fit(manifest: Manifest, chosen: [Int]) -> Int? {
  range_list(0, manifest.features.size)
    .find_where(feature => is_best_fit(manifest, chosen, feature))
}

// `chosen`, and then the best feature that fits, for as long as any does and the package hasn't
// passed the limit.
pub spec fn with_all_that_fit(manifest: Manifest, chosen: [Int]) -> [Int] {
  decreases max(manifest.features.size - chosen.size, 0)
  claim chosen.is_prefix_of(result)

  if size(manifest, chosen) > manifest.limit or chosen.size >= manifest.features.size {
    return chosen
  }

  best = best_fit(manifest, chosen) else return chosen
  with_all_that_fit(manifest, chosen + [best])
}

// Whether the package is within the limit once the features that fit have gone in after `chosen`.
pub spec fn stands(manifest: Manifest, chosen: [Int]) -> Bool {
  size(manifest, with_all_that_fit(manifest, chosen)) <= manifest.limit
}

// Whether a feature's loan is refused: there's room for it, but not for it and the features that
// would then fit in their own teams' allowances.
pub spec fn is_refused(manifest: Manifest, chosen: [Int], feature: Int) -> Bool {
  is_settled(manifest, chosen)
    and has_room(manifest, chosen, feature)
    and not stands(manifest, chosen + [feature])
}

pub spec fn is_required(manifest: Manifest, feature: Int) -> Bool {
  listed = manifest.features.get(feature) else return false
  listed.required
}

pub spec fn required(manifest: Manifest) -> [Int] {
  claim result.all(feature => is_required(manifest, feature))
  claim every feature in 0..manifest.features.size {
    result.has(feature) == is_required(manifest, feature)
  }

  range_list(0, manifest.features.size).filter(feature => is_required(manifest, feature))
}

// Whether a feature is within the limit together with the required features alone.
pub spec fn can_stay(manifest: Manifest, feature: Int) -> Bool {
  has_room(manifest, required(manifest), feature)
}

pub spec fn is_carried(manifest: Manifest, feature: Int) -> Bool {
  feature >= 0 and not is_required(manifest, feature) and can_stay(manifest, feature)
}

// The other features that the `previous` plan included, that the manifest still has and that can
// stay, in that plan's order.
pub spec fn carried_over(manifest: Manifest, previous: [Text]) -> [Int] {
  chosen_from(manifest, previous).filter(feature => is_carried(manifest, feature))
}

pub spec fn whole_start(manifest: Manifest, previous: [Text]) -> [Int] {
  required(manifest) + carried_over(manifest, previous)
}

// How many features a start has left when it first stands, if the last is taken off each time that
// it doesn't. It's none if that would take off a required one.
pub spec fn standing_count(manifest: Manifest, start: [Int]) -> Int? {
  decreases start.size
  claim if result is some(count) {
    min(required(manifest).size, start.size) <= count <= start.size
  }

  if stands(manifest, start) { return start.size }
  if start.size <= required(manifest).size { return none }
  standing_count(manifest, start[..start.size - 1])
}

// How far a team's charge for the required features alone is over its allowance.
pub spec fn overrun(manifest: Manifest, team: Int) -> Int {
  listed = manifest.teams.get(team) else return 0
  charge(manifest, required(manifest), team) - listed.allowance
}

pub spec fn overruns_of(manifest: Manifest) -> [Int] {
  range_list(0, manifest.teams.size).filter(team => overrun(manifest, team) > 0)
}

pub spec fn are_overruns(overruns: [Overrun], manifest: Manifest, teams: [Int]) -> Bool {
  overruns.size == teams.size and every at, team in teams {
    0 <= team < manifest.teams.size
      and overruns[at].team == manifest.teams[team].name
      and overruns[at].bytes == overrun(manifest, team)
  }
}

// Whether this is what's wrong with the required features, given that no start stands.
pub spec fn explains_no_start(problem: Problem, manifest: Manifest) -> Bool {
  bytes = size(manifest, required(manifest))
  if bytes > manifest.limit {
    problem is :required_over_limit(size, limit) and size == bytes and limit == manifest.limit
  } else {
    problem is :required_over_allowances(teams, in_the_way)
      and are_overruns(teams, manifest, overruns_of(manifest))
      and are_in_the_way(in_the_way, manifest)
  }
}

// Whether these are the features that fit and go in after the required ones alone, and they take
// the package past the limit.
pub spec fn are_in_the_way(names: [Text], manifest: Manifest) -> Bool {
  tried = required(manifest) + chosen_from(manifest, names)
  tried == with_all_that_fit(manifest, required(manifest))
    and size(manifest, tried) > manifest.limit
}

// The one of these features that none of the others outranks.
pub spec fn best_among(manifest: Manifest, chosen: [Int], features: [Int]) -> Int? {
  claim if result is some(best) { features.has(best) }

  at = try features.find_where(feature => is_unbeaten(manifest, chosen, features, feature))
  features[at]
}

pub spec fn is_unbeaten(manifest: Manifest, chosen: [Int], rivals: [Int], feature: Int) -> Bool {
  rivals.all(rival => not outranks(manifest, chosen, rival, feature))
}

// Each team's best of these features, in order of rank.
pub spec fn best_by_team(manifest: Manifest, chosen: [Int], features: [Int]) -> [Int] {
  decreases features.size
  claim result.all(feature => features.has(feature))
  claim result.all_distinct(feature => team_of(manifest, feature))

  best = best_among(manifest, chosen, features) else return []
  [best] + best_by_team(manifest, chosen, of_other_teams(manifest, features, best))
}

pub spec fn of_other_teams(manifest: Manifest, features: [Int], feature: Int) -> [Int] {
  features.filter(other => team_of(manifest, other) != team_of(manifest, feature))
}

// Whether a feature's team is within its own allowance.
pub spec fn is_affordable(manifest: Manifest, chosen: [Int], feature: Int) -> Bool {
  team = team_of(manifest, feature)
  listed = manifest.teams.get(team) else return false
  charge(manifest, chosen, team) <= listed.allowance
}

pub spec fn affordable(manifest: Manifest, chosen: [Int], members: [Int]) -> [Int] {
  members.filter(member => is_affordable(manifest, chosen, member))
}

// What's left of a group, if the members whose teams can't afford it are left out all at once, for
// as long as there are any.
pub spec fn pruned(manifest: Manifest, chosen: [Int], members: [Int]) -> [Int] {
  decreases members.size
  claim result.all(member => is_affordable(manifest, chosen + result, member))

  rest = affordable(manifest, chosen + members, members)
  if rest.size == members.size { members } else { pruned(manifest, chosen, rest) }
}

pub spec fn shippable(manifest: Manifest, chosen: [Int]) -> [Int] {
  waiting(manifest, chosen).filter(feature => can_ship(manifest, feature))
}

// The waiting features that try to go in together.
pub spec fn group(manifest: Manifest, chosen: [Int]) -> [Int] {
  pruned(manifest, chosen, best_by_team(manifest, chosen, shippable(manifest, chosen)))
}

// How a plan begins, given the start that stands. The features that then fit go in. If the start
// has only required features, the group follows, unless the package would then pass the limit.
pub spec fn opening(manifest: Manifest, start: [Int]) -> [Int] {
  claim start.is_prefix_of(result)

  settled = with_all_that_fit(manifest, start)
  joined = settled + group(manifest, settled)
  if start.size == required(manifest).size and stands(manifest, joined) { joined } else { settled }
}

// Whether the opening of the first start to stand was admitted first, and the rest in order after
// it.
pub spec fn follows_start(manifest: Manifest, start: [Int], chosen: [Int]) -> Bool {
  count = standing_count(manifest, start) else return false
  is_in_order(manifest, opening(manifest, start[..count]), chosen)
}

// Whether each waiting feature has a reason to wait.
pub spec fn is_finished(manifest: Manifest, chosen: [Int]) -> Bool {
  every feature in waiting(manifest, chosen) {
    not has_room(manifest, chosen, feature) or is_refused(manifest, chosen, feature)
  }
}

// Whether `chosen` begins with `start`, and each later feature was the right one to admit after
// those before it.
pub spec fn is_in_order(manifest: Manifest, start: [Int], chosen: [Int]) -> Bool {
  opaque

  claim if result { start.is_prefix_of(chosen) }

  start.is_prefix_of(chosen)
    and every at in start.size..chosen.size { is_next(manifest, chosen[..at], chosen[at]) }
}

// A feature may borrow only when no waiting feature fits in its own team's allowance.
pub spec fn is_next(manifest: Manifest, chosen: [Int], feature: Int) -> Bool {
  opaque

  if is_settled(manifest, chosen) {
    is_best_borrower(manifest, chosen, feature)
  } else {
    is_best_fit(manifest, chosen, feature)
  }
}

// Whether this is the best of the waiting features that there's room for, apart from any whose loan
// would be refused now.
pub spec fn is_best_borrower(manifest: Manifest, chosen: [Int], feature: Int) -> Bool {
  waiting(manifest, chosen).has(feature)
    and has_room(manifest, chosen, feature)
    and not is_refused(manifest, chosen, feature)
    and every rival in waiting(manifest, chosen) {
      if has_room(manifest, chosen, rival) and outranks(manifest, chosen, rival, feature) {
        is_refused(manifest, chosen, rival)
      }
    }
}
