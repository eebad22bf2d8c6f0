// Why the rules choose the same features, whatever those are called.

part of rules

// Whether two manifests are the same, apart from their features' names and former names.
pub spec fn differ_in_names(ours: Manifest, theirs: Manifest) -> Bool {
  ours.limit == theirs.limit
    and ours.teams == theirs.teams
    and ours.components == theirs.components
    and ours.features.size == theirs.features.size
    and every at, feature in ours.features {
      other = theirs.features[at]
      feature.team == other.team
        and feature.priority == other.priority
        and feature.needs == other.needs
        and feature.required == other.required
    }
}

proof fn payers_ignore_names(ours: Manifest, theirs: Manifest, chosen: [Int], component: Int) {
  require differ_in_names(ours, theirs)
  decreases chosen.size
  claim payers(ours, chosen, component) == payers(theirs, chosen, component)
  claim is_shipped(ours, chosen, component) == is_shipped(theirs, chosen, component)

  if chosen.last() is some(last) {
    payers_ignore_names(ours, theirs, chosen[..chosen.size - 1], component)
  }
}

proof fn size_ignores_names(ours: Manifest, theirs: Manifest, chosen: [Int]) {
  require differ_in_names(ours, theirs)
  claim size(ours, chosen) == size(theirs, chosen)

  prove every at in 0..ours.components.size {
    shipped_bytes(ours, chosen, at) == shipped_bytes(theirs, chosen, at)
  }
}

proof fn charge_ignores_names(ours: Manifest, theirs: Manifest, chosen: [Int], team: Int) {
  require differ_in_names(ours, theirs)
  claim charge(ours, chosen, team) == charge(theirs, chosen, team)

  prove every at in 0..ours.components.size {
    share(ours, chosen, team, at) == share(theirs, chosen, team, at)
  } by {
    payers_ignore_names(ours, theirs, chosen, at)
  }
}

proof fn ranks_ignore_names(ours: Manifest, theirs: Manifest, chosen: [Int]) {
  spec count = ours.features.size

  require differ_in_names(ours, theirs)

  claim waiting(ours, chosen) == waiting(theirs, chosen)
  claim is_settled(ours, chosen) == is_settled(theirs, chosen)
  claim every feature in 0..count {
    has_room(ours, chosen, feature) == has_room(theirs, chosen, feature)
      and is_best_fit(ours, chosen, feature) == is_best_fit(theirs, chosen, feature)
  }

  claim every feature in 0..count {
    every rival in 0..count {
      outranks(ours, chosen, feature, rival) == outranks(theirs, chosen, feature, rival)
    }
  }

  size_ignores_names(ours, theirs, chosen)
  prove every feature in 0..count {
    fits(ours, chosen, feature) == fits(theirs, chosen, feature)
      and added_bytes(ours, chosen, feature) == added_bytes(theirs, chosen, feature)
  } by {
    charge_ignores_names(ours, theirs, chosen + [feature], team_of(ours, feature))
  }
}

proof fn fitting_ignores_names(ours: Manifest, theirs: Manifest, chosen: [Int]) {
  require differ_in_names(ours, theirs)
  decreases max(ours.features.size - chosen.size, 0)
  claim with_all_that_fit(ours, chosen) == with_all_that_fit(theirs, chosen)

  size_ignores_names(ours, theirs, chosen)
  ranks_ignore_names(ours, theirs, chosen)
  prove best_fit(ours, chosen) == best_fit(theirs, chosen)
  if chosen.size < ours.features.size and best_fit(ours, chosen) is some(best) {
    fitting_ignores_names(ours, theirs, chosen + [best])
  }
}

proof fn stands_ignores_names(ours: Manifest, theirs: Manifest, chosen: [Int]) {
  require differ_in_names(ours, theirs)
  claim stands(ours, chosen) == stands(theirs, chosen)

  fitting_ignores_names(ours, theirs, chosen)
  size_ignores_names(ours, theirs, with_all_that_fit(ours, chosen))
}

pub proof fn standing_count_ignores_names(ours: Manifest, theirs: Manifest, start: [Int]) {
  require differ_in_names(ours, theirs)
  decreases start.size
  claim required(ours) == required(theirs)
  claim standing_count(ours, start) == standing_count(theirs, start)

  stands_ignores_names(ours, theirs, start)
  if start.size > 0 {
    standing_count_ignores_names(ours, theirs, start[..start.size - 1])
  }
}

proof fn members_ignore_names(ours: Manifest, theirs: Manifest, chosen: [Int], features: [Int]) {
  require differ_in_names(ours, theirs)
  decreases features.size
  claim best_by_team(ours, chosen, features) == best_by_team(theirs, chosen, features)

  ranks_ignore_names(ours, theirs, chosen)
  prove every feature in features {
    is_unbeaten(ours, chosen, features, feature) == is_unbeaten(theirs, chosen, features, feature)
  }

  prove best_among(ours, chosen, features) == best_among(theirs, chosen, features)
  if best_among(ours, chosen, features) is some(best) {
    filter_same(
      features,
      other => team_of(ours, other) != team_of(ours, best),
      other => team_of(theirs, other) != team_of(theirs, best),
    )
    members_ignore_names(ours, theirs, chosen, of_other_teams(ours, features, best))
  }
}

proof fn pruning_ignores_names(ours: Manifest, theirs: Manifest, chosen: [Int], members: [Int]) {
  spec joined = chosen + members

  require differ_in_names(ours, theirs)
  decreases members.size

  claim pruned(ours, chosen, members) == pruned(theirs, chosen, members)

  prove every member in members {
    is_affordable(ours, joined, member) == is_affordable(theirs, joined, member)
  } by {
    charge_ignores_names(ours, theirs, joined, team_of(ours, member))
  }

  spec rest = affordable(ours, joined, members)
  prove rest == affordable(theirs, joined, members)
  if rest.size < members.size { pruning_ignores_names(ours, theirs, chosen, rest) }
}

proof fn group_ignores_names(ours: Manifest, theirs: Manifest, chosen: [Int]) {
  require differ_in_names(ours, theirs)
  claim group(ours, chosen) == group(theirs, chosen)

  prove every feature in waiting(ours, chosen) {
    can_ship(ours, feature) == can_ship(theirs, feature)
  } by {
    size_ignores_names(ours, theirs, [feature])
  }

  filter_same(waiting(ours, chosen), each => can_ship(ours, each), each => can_ship(theirs, each))
  spec features = shippable(ours, chosen)
  members_ignore_names(ours, theirs, chosen, features)
  pruning_ignores_names(ours, theirs, chosen, best_by_team(ours, chosen, features))
}

pub proof fn opening_ignores_names(ours: Manifest, theirs: Manifest, start: [Int]) {
  require differ_in_names(ours, theirs)
  claim opening(ours, start) == opening(theirs, start)

  spec settled = with_all_that_fit(ours, start)
  standing_count_ignores_names(ours, theirs, start)
  fitting_ignores_names(ours, theirs, start)
  group_ignores_names(ours, theirs, settled)
  stands_ignores_names(ours, theirs, settled + group(ours, settled))
}

proof fn next_ignores_names(ours: Manifest, theirs: Manifest, chosen: [Int], feature: Int) {
  require differ_in_names(ours, theirs)
  claim is_next(ours, chosen, feature) == is_next(theirs, chosen, feature)

  ranks_ignore_names(ours, theirs, chosen)
  prove every rival in 0..ours.features.size {
    is_refused(ours, chosen, rival) == is_refused(theirs, chosen, rival)
  } by {
    stands_ignores_names(ours, theirs, chosen + [rival])
  }
}

proof fn only_one_is_next(manifest: Manifest, chosen: [Int], feature: Int, rival: Int) {
  require is_next(manifest, chosen, feature)
  claim not (is_settled(manifest, chosen) and is_finished(manifest, chosen))
  claim if is_next(manifest, chosen, rival) { feature == rival }
}

// Whether `chosen` is a finished plan that begins with `start`.
pub spec fn completes(manifest: Manifest, start: [Int], chosen: [Int]) -> Bool {
  is_in_order(manifest, start, chosen)
    and is_settled(manifest, chosen)
    and is_finished(manifest, chosen)
}

// A start leads to just one plan.
pub proof fn choice_ignores_names(
  ours: Manifest,
  theirs: Manifest,
  start: [Int],
  first: [Int],
  second: [Int],
) {
  require differ_in_names(ours, theirs)
  require completes(ours, start, first), completes(theirs, start, second)
  decreases max(first.size - start.size, 0)
  claim first == second

  if start.size < second.size { next_ignores_names(ours, theirs, start, second[start.size]) }

  if start.size < first.size {
    next = first[start.size]

    // What's next in one manifest is next in the other, and nothing else is.
    next_ignores_names(ours, theirs, start, next)
    only_one_is_next(theirs, start, next, second.get(start.size) else 0)

    choice_ignores_names(ours, theirs, start + [next], first, second)
  }
}

// Whether `theirs` is `ours` with one feature given a name that's new to it, and the old one added
// to its `formerly`.
pub spec fn is_renaming(ours: Manifest, theirs: Manifest, renamed: Int) -> Bool {
  before = ours.features.get(renamed) else return false
  after = theirs.features.get(renamed) else return false
  differ_in_names(ours, theirs)
    and after.formerly == before.formerly + [before.name]
    and every at, feature in ours.features {
      feature.name != after.name
        and not feature.formerly.has(after.name)
        and (at == renamed or theirs.features[at] == feature)
    }
}

pub proof fn renaming_keeps_valid(ours: Manifest, theirs: Manifest, renamed: Int) {
  require is_renaming(ours, theirs, renamed), is_valid(ours)
  claim is_valid(theirs)
}

// Whether two lists of names have the same features in the same places, and the same unknown names.
spec fn correspond(
  ours: Manifest,
  theirs: Manifest,
  renamed: Int,
  first: [Text],
  second: [Text],
) -> Bool {
  before = ours.features.get(renamed) else return false
  after = theirs.features.get(renamed) else return false
  first.size == second.size and every at, name in first {
    name != after.name and second[at] == if name == before.name { after.name } else { name }
  }
}

proof fn names_follow_renaming(ours: Manifest, theirs: Manifest, renamed: Int, names: [Text]) {
  require is_renaming(ours, theirs, renamed), is_valid(ours), is_valid(theirs)
  require not names.has(theirs.features[renamed].name)
  decreases names.size
  claim correspond(ours, theirs, renamed, names_today(ours, names), names_today(theirs, names))

  if names.last() is some(last) {
    prove correspond(ours, theirs, renamed, [name_today(ours, last)], [name_today(theirs, last)])
    names_follow_renaming(ours, theirs, renamed, names[..names.size - 1])
  }
}

proof fn places_correspond(
  ours: Manifest,
  theirs: Manifest,
  renamed: Int,
  first: [Text],
  second: [Text],
) {
  require is_renaming(ours, theirs, renamed), correspond(ours, theirs, renamed, first, second)
  require ours.features.all_distinct(feature => feature.name)
  claim chosen_from(ours, first) == chosen_from(theirs, second)

  // Without this step, the proof needs a long search.
  prove every at, name in first {
    ours.features.find_where(feature => feature.name == name)
      == theirs.features.find_where(feature => feature.name == second[at])
  }
}

pub proof fn renaming_keeps_start(ours: Manifest, theirs: Manifest, renamed: Int, names: [Text]) {
  require is_renaming(ours, theirs, renamed), is_valid(ours), is_valid(theirs)
  require not names.has(theirs.features[renamed].name)
  claim whole_start(ours, names_today(ours, names))
    == whole_start(theirs, names_today(theirs, names))

  names_follow_renaming(ours, theirs, renamed, names)
  places_correspond(ours, theirs, renamed, names_today(ours, names), names_today(theirs, names))
  standing_count_ignores_names(ours, theirs, [])

  spec shipped = chosen_from(ours, names_today(ours, names))
  prove every feature in shipped { is_carried(ours, feature) == is_carried(theirs, feature) } by {
    size_ignores_names(ours, theirs, required(ours) + [feature])
  }

  filter_same(shipped, feature => is_carried(ours, feature), feature => is_carried(theirs, feature))
}
