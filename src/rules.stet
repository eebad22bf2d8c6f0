// The rules, in terms of the manifest alone. Claims use these, and none of it runs. They mustn't
// share a helper with the planner, or one slip would change both.

import ./manifest { Component, Manifest }

// Whether a manifest has to be accepted.
pub spec fn is_valid(manifest: Manifest) -> Bool {
  manifest.teams.all_distinct(team => team.name)
    and manifest.components.all_distinct(component => component.name)
    and manifest.features.all_distinct(feature => feature.name)
    and manifest.teams.sum(team => team.allowance) <= manifest.limit
    and manifest.components.sum(component => component.size) <= Int.max_value()
    and manifest.components.all(component => are_components(manifest, component.needs))
    and manifest.features.all(feature => are_components(manifest, feature.needs))
    and manifest.features.all(feature => manifest.teams.any(team => team.name == feature.team))
}

pub spec fn are_components(manifest: Manifest, names: [Text]) -> Bool {
  every name in names { manifest.components.any(component => component.name == name) }
}

// From here on, a team, a component or a feature is given by its position in the manifest.

pub spec fn team_of(manifest: Manifest, feature: Int) -> Int {
  wanted = manifest.features.get(feature) else return -1
  manifest.teams.find_where(team => team.name == wanted.team) else -1
}

// Whether a feature needs a component, directly or not. The shortest chain of needs that leads to a
// component has no repeats, so there's no call to follow a longer one.
pub spec fn needs(manifest: Manifest, feature: Int, component: Int) -> Bool {
  opaque

  wanted = manifest.features.get(feature) else return false
  leads_to(manifest.components, wanted.needs, component, manifest.components.size)
}

// Whether the `target` is named, or is needed by one that is, through a chain of at most `steps`.
pub spec fn leads_to(components: [Component], names: [Text], target: Int, steps: Int) -> Bool {
  decreases max(steps, 0)

  component = components.get(target) else return false
  if names.has(component.name) { return true }
  steps > 0 and any at, other in components {
    other.needs.has(component.name) and leads_to(components, names, at, steps - 1)
  }
}
