// A choice of features for the initial download, with what it costs and what one more would cost.

part proofs/bundle

import ./catalog { Catalog }
import ./ledger {
  Account, Ledger, add_payer_to_each, charges_for, has_new_payer, share_of, total_bytes,
}
import ./manifest { Manifest }
import ./proofs/sums { sum_by_position, sum_grows_at }
import ./quotes { Quote }
import ./rules

pub type Bundle {
  pub readonly catalog: read Catalog,
  pub readonly ledger: Ledger,
  pub readonly included: List<Size>,  // in the order that they were admitted
  pub readonly waiting: List<Size>,   // in the catalog's order
  pub readonly quotes: List<Quote>,   // by feature
  pub readonly can_ship: List<Bool>,  // by feature, whether it's within the limit by itself
}
  claim quotes.are_current(@quotes, @catalog.features, @ledger.accounts)
  claim is_ledger_of(@ledger, @catalog, @included)
  claim has_totals_of(@ledger, @catalog.manifest, @included)
  claim @can_ship.size == @catalog.features.size
    and every feature, can in @can_ship { can == rules.can_ship(@catalog.manifest, feature) }

  // Every feature is either included, once, or waiting.
  claim @included.all(feature => feature < @catalog.features.size)
  claim @included.all_distinct(feature => feature)
  claim @waiting == rules.waiting(@catalog.manifest, @included)

pub spec fn is_ledger_of(ledger: Ledger, catalog: Catalog, included: [Int]) -> Bool {
  ledger.charges.size == catalog.allowances.size
    and are_accounts_of(ledger.accounts, catalog, included)
}

// Whether each team pays for all that its included features need, and for nothing else.
pub spec fn are_accounts_of(accounts: [Account], catalog: Catalog, included: [Int]) -> Bool {
  accounts.size == catalog.sizes.size and every component, account in accounts {
    account.size == catalog.sizes[component]
      and account.payers == rules.payers(catalog.manifest, included, component)
  }
}

pub spec fn has_totals_of(ledger: Ledger, manifest: Manifest, included: [Int]) -> Bool {
  ledger.size == rules.size(manifest, included)
    and every team, charge in ledger.charges { charge == rules.charge(manifest, included, team) }
}

// Starts with every feature waiting.
pub fn Bundle.new(catalog: Catalog) -> Bundle {
  claim result.catalog == catalog and result.included.is_empty()
  claim result.ledger.charges.all(charge => charge == 0)

  ledger = Ledger(catalog.sizes, catalog.allowances.size)
  proof totals_follow_rules(ledger, catalog, [])
  costs = quotes.work_out(catalog.features, ledger.accounts)
  prove every feature, cost in costs {
    cost.added_bytes == rules.size(catalog.manifest, [feature])
  } by {
    quote_follows_rules(ledger, catalog, [], feature)
  }

  Bundle {
    catalog,
    can_ship: costs.map(cost => cost.added_bytes <= catalog.limit),
    quotes: costs,
    ledger,
    included: [],
    waiting: List.filled_by(catalog.features.size, feature => feature),
  }
}

// The bytes that are left under the limit, which is negative if the package is over it.
pub fn Bundle.room(self) -> Int { @catalog.limit - @ledger.size }

// How much the package would grow by including this feature.
pub fn Bundle.added_bytes(self, feature: Size) -> Int {
  proved require feature < @catalog.features.size
  claim result == rules.added_bytes(@catalog.manifest, @included, feature)

  proof quote_follows_rules(@ledger, @catalog, @included, feature)
  @quotes[feature].added_bytes
}

// Whether the package would be within the limit with this feature included.
pub fn Bundle.has_room_for(self, feature: Size) -> Bool {
  proved require feature < @catalog.features.size
  claim result == rules.has_room(@catalog.manifest, @included, feature)

  @added_bytes(feature) <= @room()
}

// Whether a feature's team would be within its own allowance with the feature included. Sharing can
// make that true of one that's larger than the whole limit, which still doesn't fit.
pub fn Bundle.fits_allowance(self, feature: Size) -> Bool {
  proved require feature < @catalog.features.size
  claim result == rules.fits(@catalog.manifest, @included, feature)

  proof quote_follows_rules(@ledger, @catalog, @included, feature)
  team = @catalog.features[feature].team
  @can_ship[feature]
    and @quotes[feature].added_charge <= @catalog.allowances[team] - @ledger.charges[team]
}

// What each team would be charged with these features included, in order. That's far quicker than
// including them, since no quote has to be adjusted.
pub fn Bundle.charges_with(self, features: [Size]) -> List<Int> {
  proved require features.all(feature => feature < @catalog.features.size)
  claim result.size == @catalog.allowances.size and every team, charge in result {
    charge == rules.charge(@catalog.manifest, @included + features, team)
  }

  var accounts = copy @ledger.accounts
  for at, feature in features {
    invariant are_accounts_of(accounts, @catalog, @included + features[..at])

    wanted = @catalog.features[feature]
    add_payer_to_each(edit accounts, wanted.needs, wanted.team)
  }

  proof charges_follow_rules(accounts, @catalog, @included + features)
  charges_for(accounts, @catalog.allowances.size)
}

pub fn Bundle.include(edit self, feature: Size) {
  // With a `proved require`, projects that add the library would be told that its loops may not
  // end.
  require @waiting.has(feature)
  spec team = old @catalog.features[feature].team

  claim @catalog == old @catalog and @included == old @included + [feature]
  claim @waiting.size < old @waiting.size
  claim @included.size <= @catalog.features.size by {
    pigeonhole_in_range(@included, each => each, 0, @catalog.features.size)
  }

  // No other team pays more for it.
  claim every other in 0..@ledger.charges.size {
    other == team or @ledger.charges[other] <= old @ledger.charges[other]
  }

  add_needs(edit @ledger, edit @quotes, @catalog, feature)
  proof next_accounts(old @ledger.accounts, @ledger.accounts, @catalog, @included, feature)
  proof totals_follow_rules(@ledger, @catalog, @included + [feature])
  proof one_less_waits(@catalog.manifest, @included, feature)
  @included.push(feature)
  @waiting.retain(other => other != feature)
}

// Makes a feature's team a payer for each component that the feature needs.
fn add_needs(edit ledger: Ledger, edit costs: List<Quote>, catalog: Catalog, feature: Size) {
  proved require feature < catalog.features.size
  proved require ledger.charges.size == catalog.allowances.size
  proved require ledger.accounts.size == catalog.sizes.size
  proved require quotes.are_current(costs, catalog.features, ledger.accounts)
  claim quotes.are_current(costs, catalog.features, ledger.accounts)
  claim has_added(
    old ledger,
    ledger,
    catalog.features[feature].needs,
    catalog.features[feature].team,
  )

  wanted = catalog.features[feature]
  for at, component in wanted.needs {
    invariant has_added(old ledger, ledger, wanted.needs[..at], wanted.team)
    invariant quotes.are_current(costs, catalog.features, ledger.accounts)

    if ledger.accounts[component].payers.has(wanted.team) { continue }
    before = copy ledger.accounts[component]
    spec earlier = ledger.accounts
    ledger.add_payer(component, wanted.team)
    prove ledger.accounts.with_item_at(component, before) == earlier
    quotes.adjust(edit costs, catalog, ledger.accounts, component, before)
  }
}

// Whether `after` is `before` with a team added as a payer for these components.
spec fn has_added(before: Ledger, after: Ledger, components: [Size], team: Size) -> Bool {
  after.charges.size == before.charges.size
    and team < before.charges.size
    and (every other in 0..after.charges.size {
      other == team or after.charges[other] <= before.charges[other]
    })
    and has_new_payer(before.accounts, after.accounts, components, team)
}
