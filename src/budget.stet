// Decides which teams' features fit in an app's initial download. This is the library's entry
// point.

pub module

import json { Json }
import ./admission
import ./bundle { Bundle }
import ./catalog { Catalog }
import ./lending
import ./manifest { Manifest, Problem }

pub data Plan {
  limit: Int,
  size: Int,
  included: List<Text>,    // features, in the order that they were admitted
  components: List<Text>,  // all that the included features need
  deferred: List<Deferred>,
  teams: List<TeamCharge>,
  loans: List<Loan>,
}

// A feature that's left for later download. `added_bytes` is how much of it the package lacks.
pub data Deferred { name: Text, team: Text, added_bytes: Int, reason: Reason }

pub type Reason =
  | over_limit    // The package has no room for it.
  | lender_first  // It has room, but only in allowance that its owner would then need.

pub data TeamCharge { name: Text, allowance: Int, charge: Int }

// A loan with no lender comes from the part of the limit that's in no team's allowance.
pub data Loan { lender: Text?, borrower: Text, bytes: Int }

pub Plan is Json
pub Loan is Json { writes_null = true }

pub fn plan(manifest: Manifest) -> Plan fails Problem {
  catalog = Catalog(manifest)
  bundle = admission.choose(catalog)
  Plan {
    limit: manifest.limit,
    size: bundle.ledger.size,
    included: bundle.included.map(feature => manifest.features[feature].name),
    components: shipped_components(manifest, bundle),
    deferred: bundle.waiting.map(feature => deferral(manifest, bundle, feature)),
    teams: team_charges(manifest, bundle),
    loans: named_loans(manifest, bundle),
  }
}

fn shipped_components(manifest: Manifest, bundle: Bundle) -> List<Text> {
  var names = List<Text>()
  for component, account in bundle.ledger.accounts {
    if not account.payers.is_empty() { names.push(manifest.components[component].name) }
  }

  names
}

fn deferral(manifest: Manifest, bundle: Bundle, feature: Size) -> Deferred {
  added_bytes = bundle.added_bytes(feature)
  Deferred {
    name: manifest.features[feature].name,
    team: manifest.features[feature].team,
    added_bytes,
    reason: if added_bytes > bundle.room() { :over_limit } else { :lender_first },
  }
}

fn team_charges(manifest: Manifest, bundle: Bundle) -> List<TeamCharge> {
  List.filled_by(manifest.teams.size, team => TeamCharge {
    name: manifest.teams[team].name,
    allowance: manifest.teams[team].allowance,
    charge: bundle.ledger.charges[team],
  })
}

fn named_loans(manifest: Manifest, bundle: Bundle) -> List<Loan> {
  proved require admission.is_within_limit(bundle)

  lending.loans_for(bundle).map(loan => Loan {
    lender: loan.lender.map(team => manifest.teams[team].name),
    borrower: manifest.teams[loan.borrower].name,
    bytes: loan.bytes,
  })
}
