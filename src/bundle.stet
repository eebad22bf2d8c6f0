// A choice of features for the initial download, with what it costs and what one more would cost.

import ./catalog { Catalog }
import ./ledger { Ledger }

pub type Bundle {
  pub readonly catalog: read Catalog,
  pub readonly ledger: Ledger,
  pub readonly included: List<Size>,  // in the order that they were admitted
  pub readonly waiting: List<Size>,   // in the catalog's order
}
  claim @ledger.charges.size == @catalog.allowances.size
  claim @ledger.accounts.size == @catalog.sizes.size
  claim every component, account in @ledger.accounts { account.size == @catalog.sizes[component] }

  // Every feature is either included or waiting.
  claim @included.all(feature => feature < @catalog.features.size)
  claim @waiting.all(feature => feature < @catalog.features.size)
  claim every feature in 0..@catalog.features.size {
    @included.has(feature) != @waiting.has(feature)
  }

  // An included feature has all that it needs, and its team pays a share of that.
  claim every feature in @included {
    every component in @catalog.features[feature].needs {
      @ledger.accounts[component].payers.has(@catalog.features[feature].team)
    }
  }

  // A team pays for a component only if one of its included features needs it.
  claim every component, account in @ledger.accounts {
    every team in account.payers {
      any feature in @included {
        @catalog.features[feature].team == team and @catalog.features[feature].needs.has(component)
      }
    }
  }

// Starts with every feature waiting.
pub fn Bundle.new(catalog: Catalog) -> Bundle {
  claim result.catalog == catalog and result.ledger.charges.all(charge => charge == 0)

  Bundle {
    catalog,
    ledger: Ledger(catalog.sizes, catalog.allowances.size),
    included: [],
    waiting: List.filled_by(catalog.features.size, feature => feature),
  }
}

// The bytes that are left under the limit, which is negative if the package is over it.
pub fn Bundle.room(self) -> Int { @catalog.limit - @ledger.size }

// How much the package would grow by including this feature.
pub fn Bundle.added_bytes(self, feature: Size) -> Int {
  claim result == @bytes_for(feature)

  @catalog.features[feature].needs.sum(component => @ledger.accounts[component].added_bytes())
}

// Whether a feature's team would be within its own allowance with the feature included.
pub fn Bundle.fits_allowance(self, feature: Size) -> Bool {
  claim result == @would_fit(feature)

  wanted = @catalog.features[feature]
  added = wanted.needs.sum(component => @ledger.accounts[component].added_charge(wanted.team))
  @ledger.charges[wanted.team] + added <= @catalog.allowances[wanted.team]
}

// `added_bytes` and `fits_allowance` for claims, where a sum can't overflow.
pub spec fn Bundle.bytes_for(self, feature: Int) -> Int {
  wanted = @catalog.features.get(feature) else return 0
  wanted.needs.sum(component => @ledger.accounts[component].added_bytes())
}

pub spec fn Bundle.would_fit(self, feature: Int) -> Bool {
  wanted = @catalog.features.get(feature) else return false
  added = wanted.needs.sum(component => @ledger.accounts[component].added_charge(wanted.team))
  @ledger.charges[wanted.team] + added <= @catalog.allowances[wanted.team]
}

pub fn Bundle.include(edit self, feature: Size) {
  require @waiting.has(feature)
  spec team = old @catalog.features[feature].team

  claim @catalog == old @catalog and @included == old @included + [feature]
  claim @waiting.size < old @waiting.size

  // `added_bytes` and `fits_allowance` foretell what including the feature does.
  claim @ledger.size == old @ledger.size + (old self).bytes_for(feature)
  claim (old self).would_fit(feature) == (@ledger.charges[team] <= @catalog.allowances[team])

  // No other team pays more for it.
  claim every other in 0..@ledger.charges.size {
    other == team or @ledger.charges[other] <= old @ledger.charges[other]
  }

  wanted = @catalog.features[feature]
  @ledger.add_user_to_all(wanted.needs, wanted.team)
  @included.push(feature)
  @waiting.retain(other => other != feature)
}
