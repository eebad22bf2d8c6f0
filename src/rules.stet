// The rules, in terms of the manifest alone. Claims use these, and none of it runs. They mustn't
// share a helper with the planner, or one slip would change both.

import ./manifest { Manifest }

// Whether a manifest has to be accepted.
pub spec fn is_valid(manifest: Manifest) -> Bool {
  manifest.teams.all_distinct(team => team.name)
    and manifest.components.all_distinct(component => component.name)
    and manifest.features.all_distinct(feature => feature.name)
    and manifest.teams.sum(team => team.allowance) <= manifest.limit
    and manifest.components.sum(component => component.size) <= Int.max_value()
    and manifest.components.all(component => are_components(manifest, component.needs))
    and manifest.features.all(feature => are_components(manifest, feature.needs))
    and manifest.features.all(feature => manifest.teams.any(team => team.name == feature.team))
}

pub spec fn are_components(manifest: Manifest, names: [Text]) -> Bool {
  every name in names { manifest.components.any(component => component.name == name) }
}
