// Checks a manifest, and turns its names into positions in its lists.

import graph
import ./manifest { ByteCount, Kind, Manifest, Priority, Problem }

// `needs` has every component that the feature needs, directly or not, once each.
pub data Feature { team: Size, priority: Priority, needs: List<Size> }

pub type Catalog {
  pub readonly limit: ByteCount,
  pub readonly allowances: List<ByteCount>,  // by team
  pub readonly sizes: List<ByteCount>,       // by component
  pub readonly features: List<Feature>,
}
  claim @allowances.sum() <= @limit
  claim every feature in @features { is_well_formed(feature, @allowances.size, @sizes.size) }

pub spec fn is_well_formed(feature: Feature, team_count: Int, component_count: Int) -> Bool {
  feature.team < team_count
    and feature.needs.all(need => need < component_count)
    and feature.needs.all_distinct(need => need)
}

pub fn Catalog.new(manifest: Manifest) -> Catalog fails Problem {
  teams = positions(:team, manifest.teams.map(team => team.name))
  components = positions(:component, manifest.components.map(component => component.name))
  _ = positions(:feature, manifest.features.map(feature => feature.name))

  allowances = manifest.teams.map(team => team.allowance)
  if not sum_is_within(allowances, manifest.limit) { fail :allowances_over_limit }

  // Every later sum of bytes is a part of this one, so none of them can overflow.
  sizes = manifest.components.map(component => component.size)
  if not sum_is_within(sizes, Int.max_value()) { fail :sizes_too_large }

  var links = List<List<Size>>()
  for at, component in manifest.components {
    invariant links.size == at and links.all(needs => needs.all(need => need < sizes.size))

    links.push(find_components(components, component.needs, :component, component.name))
  }

  var features = List<Feature>()
  for feature in manifest.features {
    invariant features.all(each => is_well_formed(each, allowances.size, sizes.size))

    team = teams.get(feature.team) else fail :unknown_team(feature.name, feature.team)
    direct = find_components(components, feature.needs, :feature, feature.name)
    features.push(Feature { team, priority: feature.priority, needs: all_needed(direct, links) })
  }

  Catalog { limit: manifest.limit, allowances, sizes, features }
}

// Returns the components in `direct` and all that they lead to.
fn all_needed(direct: [Size], links: [List<Size>]) -> List<Size> {
  proved require direct.all(need => need < links.size)
  proved require links.all(needs => needs.all(need => need < links.size))
  claim result.all(need => need < links.size) and result.all_distinct(need => need)

  graph.reachable(direct, component => links[component]).keys()
}

fn positions(kind: Kind, names: [Text]) -> Map<Text, Size> fails Problem {
  claim if succeeds {
    every name, position in result { position < names.size and names[position] == name }
  }

  var found = Map<Text, Size>()
  for position, name in names {
    if found.has(name) { fail :repeated_name(kind, name) }
    found[name] = position
  }

  found
}

// `kind` and `name` say whose needs these are, for the error.
fn find_components(components: Map<Text, Size>, needs: [Text], kind: Kind, name: Str) -> List<Size>
    fails Problem {
  claim if succeeds {
    result.size == needs.size and every at, need in needs { components.get(need) == result[at] }
  }

  var found = List<Size>()
  for need in needs {
    found.push(components.get(need) else fail :unknown_component(kind, name, need))
  }

  found
}

fn sum_is_within(amounts: [ByteCount], limit: ByteCount) -> Bool {
  claim result == (amounts.sum() <= limit)

  var left: Int = limit
  for amount in amounts {
    if amount > left { return false }
    left -= amount
  }

  true
}
