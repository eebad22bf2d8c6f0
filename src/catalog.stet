// Checks a manifest, and turns its names into positions in its lists.

part proofs/catalog

import ./manifest { ByteCount, Component, Kind, Manifest, Priority, Problem }
import ./rules

// `needs` has every component that the feature needs, directly or not, once each.
pub data Feature { team: Size, priority: Priority, needs: List<Size> }

pub type Catalog {
  pub readonly manifest: ProofOnly<Manifest>,
  pub readonly limit: ByteCount,
  pub readonly allowances: List<ByteCount>,  // by team
  pub readonly sizes: List<ByteCount>,       // by component
  pub readonly features: List<Feature>,
  feature_positions: Map<Text, Size>,         // by name
  pub readonly dependents: List<List<Size>>,  // by component, the features that need it
}
  claim @dependents.size == @sizes.size and lists_dependents(@dependents, @features, @features.size)
  claim @allowances.sum() <= @limit
  claim every feature in @features { is_well_formed(feature, @allowances.size, @sizes.size) }

  // It says just what its manifest does.
  claim rules.is_valid(@manifest) and @limit == @manifest.limit
  claim @allowances == @manifest.teams.map(team => team.allowance)
  claim @sizes == @manifest.components.map(component => component.size)
  claim @features.size == @manifest.features.size
  claim every at, feature in @features { describes_feature(feature, @manifest, at) }
  claim every name, at in @feature_positions {
    at < @features.size and @manifest.features[at].name == name
  }

  claim @manifest.features.all(feature => @feature_positions.has(feature.name))

pub spec fn is_well_formed(feature: Feature, team_count: Int, component_count: Int) -> Bool {
  feature.team < team_count
    and feature.needs.all(need => need < component_count)
    and feature.needs.all_distinct(need => need)
}

// Whether each component's list has just those of the first `count` features that need it, once
// each.
pub spec fn lists_dependents(dependents: [List<Size>], features: [Feature], count: Int) -> Bool {
  count <= features.size and every component, listed in dependents {
    listed.all_distinct(dependent => dependent)
      and listed.all(dependent => dependent < count)
      and every dependent in 0..count {
        listed.has(dependent) == features[dependent].needs.has(component)
      }
  }
}

pub spec fn describes_feature(feature: Feature, manifest: Manifest, position: Int) -> Bool {
  named = manifest.features.get(position) else return false
  feature.team == rules.team_of(manifest, position)
    and feature.priority == named.priority
    and (every component in 0..manifest.components.size {
      feature.needs.has(component) == rules.needs(manifest, position, component)
    })
    and has_all_named(feature, named.needs, manifest)
}

// Whether a feature has the components with these names, and those that each of its own names.
pub spec fn has_all_named(feature: Feature, names: [Text], manifest: Manifest) -> Bool {
  opaque

  has_named(feature.needs, names, manifest.components) and every need in feature.needs {
    need < manifest.components.size
      and has_named(feature.needs, manifest.components[need].needs, manifest.components)
  }
}

// Whether each of these names belongs to one of the chosen components.
pub spec fn has_named(chosen: [Size], names: [Text], components: [Component]) -> Bool {
  every name in names {
    any at in chosen { at < components.size and components[at].name == name }
  }
}

pub fn Catalog.new(manifest: Manifest) -> Catalog fails Problem {
  claim succeeds == rules.is_valid(manifest)
  claim if succeeds { result.manifest == manifest }
  claim not (fails :required_over_limit(_, _) or fails :required_over_allowances(_, _))

  teams = positions(:team, manifest.teams.map(team => team.name))
  components = positions(:component, manifest.components.map(component => component.name))
  feature_positions = positions(:feature, manifest.features.map(feature => feature.name))
  check_former_names(manifest)

  allowances = manifest.teams.map(team => team.allowance)
  if not sum_is_within(allowances, manifest.limit) { fail :allowances_over_limit }

  // Every later sum of bytes is a part of this one, so none of them can overflow.
  sizes = manifest.components.map(component => component.size)
  if not sum_is_within(sizes, Int.max_value()) { fail :sizes_too_large }

  var links = List<List<Size>>()
  for at, component in manifest.components {
    invariant links.size == at and are_links(links, manifest.components)

    links.push(find_components(components, component.needs, :component, component.name))
  }

  var features = List<Feature>()
  for at, feature in manifest.features {
    invariant features.size == at
      and every done, each in features { describes_feature(each, manifest, done) }

    team = teams.get(feature.team) else fail :unknown_team(feature.name, feature.team)
    direct = find_components(components, feature.needs, :feature, feature.name)
    needs = all_needed(direct, links)
    proof search_finds_needs(manifest, at, direct, links, needs)
    features.push(Feature { team, priority: feature.priority, needs })
  }

  check_reused_names(manifest)
  dependents = dependents_by_component(features, sizes.size)
  Catalog {
    manifest: proof_only(manifest),
    limit: manifest.limit,
    allowances,
    sizes,
    features,
    feature_positions,
    dependents,
  }
}

// The feature that has this name today.
pub fn Catalog.find_feature(self, name: Text) -> Size? {
  claim result == @manifest.features.find_where(feature => feature.name == name)

  @feature_positions.get(name)
}

// The part of the limit that's in no team's allowance.
pub fn Catalog.unassigned(self) -> Int {
  claim result == @limit - @allowances.sum()

  var left: Int = @limit
  for allowance in @allowances { left -= allowance }

  left
}

fn dependents_by_component(features: [Feature], component_count: Size) -> List<List<Size>> {
  proved require features.all(feature => feature.needs.all_distinct(need => need))
  proved require features.all(feature => feature.needs.all(need => need < component_count))
  claim result.size == component_count and lists_dependents(result, features, features.size)

  var dependents = List.filled(component_count, List<Size>())
  for dependent, feature in features {
    spec before = dependents
    for at, need in feature.needs {
      invariant dependents.size == component_count and every component, listed in before {
        dependents[component]
          == if feature.needs[..at].has(component) { listed + [dependent] } else { listed }
      }

      dependents[need].push(dependent)
    }
  }

  dependents
}

// Returns the components in `direct` and all that they lead to, nearest first. `graph.reachable`
// does the same, but isn't proved to end.
fn all_needed(direct: [Size], links: [List<Size>]) -> List<Size> {
  proved require direct.all(need => need < links.size)
  proved require links.all(needs => needs.all(need => need < links.size))
  claim is_in_search_order(result, direct, links) and is_closed(result, direct, links)

  var found = Set.of(direct)
  for followed in 0..links.size {
    invariant followed <= found.size and is_in_search_order(found.keys(), direct, links)
    invariant direct.all(need => found.has(need))
    invariant every at in 0..followed { links[found.keys()[at]].all(need => found.has(need)) }

    if followed == found.size { break }
    spec before = found.keys()
    needs = links[found.key_at(followed)]
    for at, need in needs {
      invariant before.is_prefix_of(found.keys())
        and is_in_search_order(found.keys(), direct, links)
      invariant before.all(each => found.has(each)) and needs[..at].all(each => found.has(each))

      found.add(need)
    }
  }

  proof pigeonhole_in_range(found.keys(), need => need, 0, links.size)
  found.keys()
}

// Whether each component is there once, and only because something before it led to it.
spec fn is_in_search_order(found: [Size], direct: [Size], links: [List<Size>]) -> Bool {
  found.all(need => need < links.size)
    and found.all_distinct(need => need)
    and every at, component in found {
      direct.has(component) or any earlier in 0..at { links[found[earlier]].has(component) }
    }
}

// Whether nothing is missing.
spec fn is_closed(found: [Size], direct: [Size], links: [List<Size>]) -> Bool {
  direct.all(need => found.has(need)) and every component in found {
    component < links.size and links[component].all(need => found.has(need))
  }
}

fn positions(kind: Kind, names: [Text]) -> Map<Text, Size> fails Problem {
  claim if succeeds {
    every name, position in result { position < names.size and names[position] == name }
  }

  claim if succeeds { names.all(name => result.has(name)) }
  claim succeeds == names.all_distinct(name => name)

  var found = Map<Text, Size>()
  for position, name in names {
    invariant every known, at in found { at < position and names[at] == known }

    if found.has(name) { fail :repeated_name(kind, name) }
    found[name] = position
  }

  found
}

// One feature may repeat a former name, but two may not share one.
fn check_former_names(manifest: Manifest) fails Problem {
  claim succeeds == rules.shares_no_former_name(manifest.features)
  claim if fails Problem(problem) {
    problem is :shared_former_name(name) and any later, feature in manifest.features {
      feature.formerly.has(name)
        and manifest.features[..later].any(earlier => earlier.formerly.has(name))
    }
  }

  var taken = Set<Text>()
  for at, feature in manifest.features {
    invariant every name: Text {
      taken.has(name) == manifest.features[..at].any(earlier => earlier.formerly.has(name))
    }

    if feature.formerly.first_where(name => taken.has(name)) is some(name) {
      fail :shared_former_name(name)
    }

    taken.extend(feature.formerly)
  }
}

// A previous plan doesn't say which release its names are from, so a name that one feature has and
// another had could mean either.
fn check_reused_names(manifest: Manifest) fails Problem {
  claim succeeds == rules.reuses_no_name(manifest.features)
  claim if fails Problem(problem) {
    problem is :reused_name(name)
      and manifest.features.any(feature => feature.name == name)
      and manifest.features.any(other => other.name != name and other.formerly.has(name))
  }

  in_use = Set.of(manifest.features.map(feature => feature.name))
  for feature in manifest.features {
    for name in feature.formerly {
      if name != feature.name and in_use.has(name) { fail :reused_name(name) }
    }
  }
}

// `kind` and `name` say whose needs these are, for the error.
fn find_components(components: Map<Text, Size>, needs: [Text], kind: Kind, name: Str) -> List<Size>
    fails Problem {
  claim succeeds == needs.all(need => components.has(need))
  claim if succeeds {
    result.size == needs.size and every at, need in needs { components.get(need) == result[at] }
  }

  var found = List<Size>()
  for need in needs {
    found.push(components.get(need) else fail :unknown_component(kind, name, need))
  }

  found
}

fn sum_is_within(amounts: [ByteCount], limit: ByteCount) -> Bool {
  claim result == (amounts.sum() <= limit)

  var left: Int = limit
  for amount in amounts {
    if amount > left { return false }
    left -= amount
  }

  true
}
