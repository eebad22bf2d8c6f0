// Keeps what each feature would cost. Every feature is ranked again after each admission, so the
// costs are adjusted as the ledger changes, and not added up each time.

part proofs/quotes

import ./catalog { Catalog, Feature }
import ./ledger { Account, total_bytes }
import ./proofs/sums { sum_at_places, sum_by_position }

// How much including a feature would add to the package, and to its team's charge.
pub data Quote { added_bytes: Int, added_charge: Int }

pub spec fn bytes_for(needs: [Size], accounts: [Account]) -> Int {
  needs.sum(need => bytes_at(accounts, need))
}

pub spec fn charge_for(needs: [Size], team: Size, accounts: [Account]) -> Int {
  needs.sum(need => charge_at(accounts, need, team))
}

pub spec fn bytes_at(accounts: [Account], component: Int) -> Int {
  account = accounts.get(component) else return 0
  if account.payers.is_empty() { account.size } else { 0 }
}

pub spec fn charge_at(accounts: [Account], component: Int, team: Int) -> Int {
  account = accounts.get(component) else return 0
  if account.payers.any(payer => payer == team) {
    0
  } else {
    account.size / (account.payers.size + 1)
  }
}

pub spec fn is_current(quote: Quote, feature: Feature, accounts: [Account]) -> Bool {
  quote.added_bytes == bytes_for(feature.needs, accounts)
    and quote.added_charge == charge_for(feature.needs, feature.team, accounts)
}

pub spec fn are_current(quotes: [Quote], features: [Feature], accounts: [Account]) -> Bool {
  quotes.size == features.size
    and every at, feature in features { is_current(quotes[at], feature, accounts) }
}

pub fn work_out(features: [Feature], accounts: [Account]) -> List<Quote> {
  proved require total_bytes(accounts) <= Int.max_value()
  proved require every feature in features {
    feature.needs.all_distinct(need => need) and feature.needs.all(need => need < accounts.size)
  }

  claim are_current(result, features, accounts)

  features.map(feature => quote_for(feature.needs, feature.team, accounts))
}

fn quote_for(needs: [Size], team: Size, accounts: [Account]) -> Quote {
  proved require total_bytes(accounts) <= Int.max_value()
  proved require needs.all_distinct(need => need), needs.all(need => need < accounts.size)
  claim result.added_bytes == bytes_for(needs, accounts)
  claim result.added_charge == charge_for(needs, team, accounts)

  var quote = Quote { added_bytes: 0, added_charge: 0 }
  for at, need in needs {
    invariant quote.added_bytes == bytes_for(needs[..at], accounts)
    invariant quote.added_charge == charge_for(needs[..at], team, accounts)

    proof quote_is_bounded(needs[..at + 1], team, accounts)
    quote.added_bytes += accounts[need].added_bytes()
    quote.added_charge += accounts[need].added_charge(team)
  }

  quote
}

// Brings the quotes up to date with `accounts`, where one component's account used to be `before`.
pub fn adjust(
  edit quotes: List<Quote>,
  catalog: Catalog,
  accounts: [Account],
  component: Size,
  before: Account,
) {
  spec earlier = accounts.with_item_at(component, before)
  proved require component < accounts.size, accounts.size == catalog.sizes.size
  proved require total_bytes(accounts) <= Int.max_value()
  proved require before.payers.all(payer => payer < catalog.allowances.size)
  proved require accounts[component].payers.all(payer => payer < catalog.allowances.size)
  proved require are_current(quotes, catalog.features, earlier)
  claim are_current(quotes, catalog.features, accounts)

  after = accounts[component]
  bytes_change = after.added_bytes() - before.added_bytes()
  charges_before = before.added_charges(catalog.allowances.size)
  charges_after = after.added_charges(catalog.allowances.size)
  dependents = catalog.dependents[component]
  for at, dependent in dependents {
    invariant quotes.size == old quotes.size and every feature, wanted in catalog.features {
      is_current(
        quotes[feature],
        wanted,
        if dependents[..at].has(feature) { accounts } else { earlier },
      )
    }

    prove not dependents[..at].has(dependent)
    proof one_account_differs(catalog.features[dependent], earlier, accounts, component)
    team = catalog.features[dependent].team
    proof quote_is_bounded(catalog.features[dependent].needs, team, accounts)
    quotes[dependent].added_bytes += bytes_change
    quotes[dependent].added_charge += charges_after[team] - charges_before[team]
  }

  prove every at, feature in catalog.features { is_current(quotes[at], feature, accounts) } by {
    one_account_differs(feature, earlier, accounts, component)
  }
}
