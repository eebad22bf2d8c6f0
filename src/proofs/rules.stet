// What follows from the rules.

part of rules

pub proof fn size_grows(manifest: Manifest, few: [Int], more: [Int]) {
  require few.all(feature => more.has(feature))
  claim size(manifest, few) <= size(manifest, more)
}

// If the whole app is within the limit, no feature has a reason to wait.
pub proof fn all_that_fits_goes_in(manifest: Manifest, chosen: [Int]) {
  require is_finished(manifest, chosen)
  require chosen.all(feature => 0 <= feature < manifest.features.size)

  spec all = range_list(0, manifest.features.size)
  claim if size(manifest, all) <= manifest.limit { waiting(manifest, chosen).is_empty() }

  if size(manifest, all) <= manifest.limit and waiting(manifest, chosen).first() is some(feature) {
    always_stands(manifest, chosen + [feature])
  }
}

proof fn always_stands(manifest: Manifest, chosen: [Int]) {
  spec count = manifest.features.size

  require size(manifest, range_list(0, count)) <= manifest.limit
  require chosen.all(feature => 0 <= feature < count)
  decreases max(count - chosen.size, 0)

  claim stands(manifest, chosen)

  whole_app_is_largest(manifest, chosen)
  if chosen.size < count and best_fit(manifest, chosen) is some(best) {
    always_stands(manifest, chosen + [best])
  }
}

proof fn whole_app_is_largest(manifest: Manifest, chosen: [Int]) {
  spec all = range_list(0, manifest.features.size)

  require chosen.all(feature => 0 <= feature < manifest.features.size)

  claim size(manifest, chosen) <= size(manifest, all)

  prove every feature in chosen { all[feature] == feature }
}

// A loan is refused for the sake of another feature, which fits and so can ship.
pub proof fn refusals_have_causes(manifest: Manifest, chosen: [Int]) {
  require is_finished(manifest, chosen)
  claim every feature in waiting(manifest, chosen) {
    not has_room(manifest, chosen, feature)
      or any other in waiting(manifest, chosen) { other != feature and can_ship(manifest, other) }
  } by {
    unfold with_all_that_fit(manifest, chosen + [feature])
  }
}

pub proof fn stays_in_order(manifest: Manifest, start: [Int], chosen: [Int], feature: Int) {
  require is_in_order(manifest, start, chosen), is_next(manifest, chosen, feature)
  claim is_in_order(manifest, start, chosen + [feature])
}

pub proof fn only_one_fits_best(manifest: Manifest, chosen: [Int], feature: Int) {
  require is_best_fit(manifest, chosen, feature)
  claim best_fit(manifest, chosen) == feature
}

// A package that has passed the limit stays past it, so this holds even then.
pub proof fn best_fit_keeps_standing(manifest: Manifest, chosen: [Int], feature: Int) {
  require is_best_fit(manifest, chosen, feature), chosen.size < manifest.features.size
  claim stands(manifest, chosen + [feature]) == stands(manifest, chosen)

  only_one_fits_best(manifest, chosen, feature)
  size_grows(manifest, chosen, chosen + [feature])
}

pub proof fn only_one_is_best(manifest: Manifest, chosen: [Int], features: [Int], best: Int) {
  require features.all(feature => 0 <= feature < manifest.features.size)
  require features.has(best), is_unbeaten(manifest, chosen, features, best)
  claim best_among(manifest, chosen, features) == best
}

// Whether two lists have the same features, and each component has the same payers in the same
// order.
pub spec fn are_alike(manifest: Manifest, ours: [Int], theirs: [Int]) -> Bool {
  ours.size == theirs.size
    and (every feature in 0..manifest.features.size { ours.has(feature) == theirs.has(feature) })
    and every component in 0..manifest.components.size {
      payers(manifest, ours, component) == payers(manifest, theirs, component)
    }
}

pub proof fn alike_stand_alike(manifest: Manifest, ours: [Int], theirs: [Int]) {
  require are_alike(manifest, ours, theirs)
  decreases max(manifest.features.size - ours.size, 0)
  claim stands(manifest, ours) == stands(manifest, theirs)

  sizes_are_alike(manifest, ours, theirs)
  alike_rank_alike(manifest, ours, theirs)
  prove best_fit(manifest, ours) == best_fit(manifest, theirs)
  if ours.size < manifest.features.size and best_fit(manifest, ours) is some(best) {
    alike_stand_alike(manifest, ours + [best], theirs + [best])
  }
}

proof fn alike_rank_alike(manifest: Manifest, ours: [Int], theirs: [Int]) {
  spec count = manifest.features.size

  require are_alike(manifest, ours, theirs)

  claim every feature in 0..count {
    is_best_fit(manifest, ours, feature) == is_best_fit(manifest, theirs, feature)
  }

  sizes_are_alike(manifest, ours, theirs)
  prove every feature in 0..count {
    fits(manifest, ours, feature) == fits(manifest, theirs, feature)
      and added_bytes(manifest, ours, feature) == added_bytes(manifest, theirs, feature)
  } by {
    sizes_are_alike(manifest, ours + [feature], theirs + [feature])
    charges_are_alike(manifest, ours + [feature], theirs + [feature], team_of(manifest, feature))
  }

  // Without this step, the proof needs a long search.
  filter_same(range_list(0, count), each => not ours.has(each), each => not theirs.has(each))
}

proof fn sizes_are_alike(manifest: Manifest, ours: [Int], theirs: [Int]) {
  require are_alike(manifest, ours, theirs)
  claim size(manifest, ours) == size(manifest, theirs)

  prove every at in 0..manifest.components.size {
    is_shipped(manifest, ours, at) == is_shipped(manifest, theirs, at)
  }
}

proof fn charges_are_alike(manifest: Manifest, ours: [Int], theirs: [Int], team: Int) {
  require are_alike(manifest, ours, theirs)
  claim charge(manifest, ours, team) == charge(manifest, theirs, team)
}

pub proof fn required_are_tried(manifest: Manifest, start: [Int]) {
  require required(manifest).is_prefix_of(start)
  decreases start.size
  claim if stands(manifest, required(manifest)) { standing_count(manifest, start) is not none }

  if start.size > required(manifest).size { required_are_tried(manifest, start[..start.size - 1]) }
}

pub proof fn start_is_kept(manifest: Manifest, previous: [Text], chosen: [Int]) {
  spec start = whole_start(manifest, previous)

  require manifest.features.all_distinct(feature => feature.name)
  require follows_start(manifest, start, chosen)

  claim required(manifest).is_prefix_of(chosen)
  claim every at, feature in manifest.features { not feature.required or chosen.has(at) }
  claim if stands(manifest, start) {
    every at, feature in manifest.features {
      if previous.has(feature.name) and can_stay(manifest, at) { chosen.has(at) }
    }
  }
}

// A plan has its required features first, so as a previous plan it's the whole start, and stands.
pub proof fn own_start_is_whole(manifest: Manifest, previous: [Text], own: [Text]) {
  spec chosen = chosen_from(manifest, own)
  spec names = manifest.features.map(feature => feature.name)

  require own.all_distinct(name => name), own.all(name => names.has(name))
  require follows_start(manifest, whole_start(manifest, previous), chosen)
  require size(manifest, chosen) <= manifest.limit, is_settled(manifest, chosen)

  claim whole_start(manifest, own) == chosen and stands(manifest, chosen)

  spec first = required(manifest)
  spec rest = chosen[first.size..]
  prove chosen == first + rest
  prove every at, feature in chosen { feature >= 0 and manifest.features[feature].name == own[at] }
  prove chosen.all_distinct(feature => feature)

  prove every feature in rest { can_stay(manifest, feature) } by {
    size_grows(manifest, first + [feature], chosen)
  }

  filter_none(first, feature => is_carried(manifest, feature))
  filter_all(rest, feature => is_carried(manifest, feature))
}

// As a start, a plan gains no group. If it has only required features, that group was tried before.
pub proof fn own_start_is_opening(manifest: Manifest, previous: [Text], chosen: [Int]) {
  spec start = whole_start(manifest, previous)

  require follows_start(manifest, start, chosen), is_settled(manifest, chosen)

  claim opening(manifest, chosen) == chosen

  prove with_all_that_fit(manifest, chosen) == chosen
}

// Nothing is admitted after a start in which every waiting feature has a reason to wait.
pub proof fn nothing_follows(manifest: Manifest, start: [Int], chosen: [Int]) {
  require stands(manifest, start), is_settled(manifest, start), is_finished(manifest, start)
  require opening(manifest, start) == start, follows_start(manifest, start, chosen)
  claim chosen == start

  if chosen.size > start.size { prove is_next(manifest, start, chosen[start.size]) }
}

pub proof fn mentions_are_found(manifest: Manifest, names: [Text]) {
  require manifest.features.all_distinct(feature => feature.name)
  require shares_no_former_name(manifest.features), reuses_no_name(manifest.features)
  claim every feature in manifest.features {
    names_today(manifest, names).has(feature.name) == mentions(names, feature)
  }

  claim every name in names_today(manifest, names) {
    manifest.features.any(feature => feature.name == name)
      or manifest.features.all(feature => not feature.formerly.has(name))
  }
}

// Names that are all in use are read as they are.
pub proof fn todays_names_stay(manifest: Manifest, names: [Text]) {
  require names.all_distinct(name => name), reuses_no_name(manifest.features)
  require names.all(name => manifest.features.map(feature => feature.name).has(name))
  decreases names.size
  claim names_today(manifest, names) == names

  if names.size > 0 { todays_names_stay(manifest, names[..names.size - 1]) }
}
