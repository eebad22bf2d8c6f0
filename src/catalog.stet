// Checks a manifest, and turns its names into positions in its lists.

import graph
import ./manifest { ByteCount, Kind, Manifest, Priority, Problem }

// `needs` has every component that the feature needs, directly or not, once each.
pub data Feature { team: Size, priority: Priority, needs: List<Size> }

pub type Catalog {
  pub readonly limit: ByteCount,
  pub readonly allowances: List<ByteCount>,  // by team
  pub readonly sizes: List<ByteCount>,       // by component
  pub readonly features: List<Feature>,
}

pub fn Catalog.new(manifest: Manifest) -> Catalog fails Problem {
  teams = positions(:team, manifest.teams.map(team => team.name))
  components = positions(:component, manifest.components.map(component => component.name))
  _ = positions(:feature, manifest.features.map(feature => feature.name))

  allowances = manifest.teams.map(team => team.allowance)
  if not sum_is_within(allowances, manifest.limit) { fail :allowances_over_limit }

  // Every later sum of bytes is a part of this one, so none of them can overflow.
  sizes = manifest.components.map(component => component.size)
  if not sum_is_within(sizes, Int.max_value()) { fail :sizes_too_large }

  var links = List<List<Size>>()
  for component in manifest.components {
    links.push(find_components(components, component.needs, :component, component.name))
  }

  var features = List<Feature>()
  for feature in manifest.features {
    team = teams.get(feature.team) else fail :unknown_team(feature.name, feature.team)
    direct = find_components(components, feature.needs, :feature, feature.name)
    needs = graph.reachable(direct, component => links[component]).keys()
    features.push(Feature { team, priority: feature.priority, needs })
  }

  Catalog { limit: manifest.limit, allowances, sizes, features }
}

fn positions(kind: Kind, names: [Text]) -> Map<Text, Size> fails Problem {
  var found = Map<Text, Size>()
  for position, name in names {
    if found.has(name) { fail :repeated_name(kind, name) }
    found[name] = position
  }

  found
}

// `kind` and `name` say whose needs these are, for the error.
fn find_components(components: Map<Text, Size>, needs: [Text], kind: Kind, name: Str) -> List<Size>
    fails Problem {
  var found = List<Size>()
  for need in needs {
    found.push(components.get(need) else fail :unknown_component(kind, name, need))
  }

  found
}

fn sum_is_within(amounts: [ByteCount], limit: ByteCount) -> Bool {
  claim result == (amounts.sum() <= limit)

  var left: Int = limit
  for amount in amounts {
    if amount > left { return false }
    left -= amount
  }

  true
}
