// Keeps what each feature would cost. Every feature is ranked again after each admission, so the
// costs are adjusted as the ledger changes, and not added up each time.

import ./catalog { Catalog, Feature }
import ./ledger { Account }

// How much including a feature would add to the package, and to its team's charge.
pub data Quote { added_bytes: Int, added_charge: Int }

pub spec fn bytes_for(needs: [Size], accounts: [Account]) -> Int {
  needs.sum(need => bytes_at(accounts, need))
}

pub spec fn charge_for(needs: [Size], team: Size, accounts: [Account]) -> Int {
  needs.sum(need => charge_at(accounts, need, team))
}

pub spec fn bytes_at(accounts: [Account], component: Int) -> Int {
  account = accounts.get(component) else return 0
  if account.payers.is_empty() { account.size } else { 0 }
}

pub spec fn charge_at(accounts: [Account], component: Int, team: Int) -> Int {
  account = accounts.get(component) else return 0
  if account.payers.any(payer => payer == team) {
    0
  } else {
    account.size / (account.payers.size + 1)
  }
}

pub spec fn is_current(quote: Quote, feature: Feature, accounts: [Account]) -> Bool {
  quote.added_bytes == bytes_for(feature.needs, accounts)
    and quote.added_charge == charge_for(feature.needs, feature.team, accounts)
}

pub spec fn are_current(quotes: [Quote], features: [Feature], accounts: [Account]) -> Bool {
  quotes.size == features.size
    and every at, feature in features { is_current(quotes[at], feature, accounts) }
}

pub fn work_out(features: [Feature], accounts: [Account]) -> List<Quote> {
  claim are_current(result, features, accounts)

  features.map(feature => Quote {
    added_bytes: feature.needs.sum(need => accounts[need].added_bytes()),
    added_charge: feature.needs.sum(need => accounts[need].added_charge(feature.team)),
  })
}

// Brings the quotes up to date with `accounts`, where one component's account used to be `before`.
pub fn adjust(
  edit quotes: List<Quote>,
  catalog: Catalog,
  accounts: [Account],
  component: Size,
  before: Account,
) {
  spec earlier = accounts.with_item_at(component, before)
  proved require component < accounts.size, accounts.size == catalog.sizes.size
  proved require are_current(quotes, catalog.features, earlier)
  claim are_current(quotes, catalog.features, accounts)

  after = accounts[component]
  bytes_change = after.added_bytes() - before.added_bytes()
  charges_before = before.added_charges(catalog.allowances.size)
  charges_after = after.added_charges(catalog.allowances.size)
  users = catalog.users[component]
  for at, user in users {
    invariant quotes.size == old quotes.size and every feature, wanted in catalog.features {
      is_current(quotes[feature], wanted, if users[..at].has(feature) { accounts } else { earlier })
    }

    prove not users[..at].has(user)
    proof one_account_differs(catalog.features[user], earlier, accounts, component)
    team = catalog.features[user].team
    quotes[user].added_bytes += bytes_change
    quotes[user].added_charge += charges_after[team] - charges_before[team]
  }

  prove every at, feature in catalog.features { is_current(quotes[at], feature, accounts) } by {
    one_account_differs(feature, earlier, accounts, component)
  }
}

proof fn one_account_differs(
  feature: Feature,
  before: [Account],
  after: [Account],
  component: Int,
) {
  require feature.needs.all_distinct(need => need),
    before.size == after.size,
    0 <= component < after.size
  require every other in 0..after.size { other == component or before[other] == after[other] }

  spec is_needed = feature.needs.has(component)

  claim bytes_for(feature.needs, after) - bytes_for(feature.needs, before)
    == if is_needed {
      after[component].added_bytes() - before[component].added_bytes()
    } else {
      0
    }

  claim charge_for(feature.needs, feature.team, after)
      - charge_for(feature.needs, feature.team, before)
    == if is_needed {
      after[component].added_charge(feature.team) - before[component].added_charge(feature.team)
    } else {
      0
    }

  if feature.needs.find_where(need => need == component) is some(at) {
    // The needs are distinct, so just one term of each sum has changed.
    sum_differs_at(feature.needs, at, need => bytes_at(after, need), need => bytes_at(before, need))
    sum_differs_at(
      feature.needs,
      at,
      need => charge_at(after, need, feature.team),
      need => charge_at(before, need, feature.team),
    )
  }
}
