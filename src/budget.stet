// Decides which teams' features fit in an app's initial download. This is the library's entry
// point.

pub module

import json { Json }
import ./admission
import ./catalog { Catalog }
import ./manifest { Manifest, Problem }

pub data Plan {
  limit: Int,
  size: Int,
  included: List<Text>,    // features, in the order that they were admitted
  components: List<Text>,  // all that the included features need
  deferred: List<Deferred>,
  teams: List<TeamCharge>,
}

// A feature that's left for later download. `added_bytes` is how much of it the package lacks.
pub data Deferred { name: Text, team: Text, added_bytes: Int }

pub data TeamCharge { name: Text, allowance: Int, charge: Int }

pub Plan is Json

pub fn plan(manifest: Manifest) -> Plan fails Problem {
  catalog = Catalog(manifest)
  bundle = admission.choose(catalog)

  var components = List<Text>()
  for component, account in bundle.ledger.accounts {
    if not account.payers.is_empty() { components.push(manifest.components[component].name) }
  }

  Plan {
    limit: manifest.limit,
    size: bundle.ledger.size,
    included: bundle.included.map(feature => manifest.features[feature].name),
    components,
    deferred: bundle.waiting.map(feature => Deferred {
      name: manifest.features[feature].name,
      team: manifest.features[feature].team,
      added_bytes: bundle.added_bytes(feature),
    }),
    teams: List.filled_by(manifest.teams.size, team => TeamCharge {
      name: manifest.teams[team].name,
      allowance: manifest.teams[team].allowance,
      charge: bundle.ledger.charges[team],
    }),
  }
}
