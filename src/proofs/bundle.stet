// Why a bundle, which is kept up to date a step at a time, agrees with the rules.

part of bundle

proof fn next_accounts(
  before: [Account],
  after: [Account],
  catalog: Catalog,
  included: [Int],
  feature: Int,
) {
  require 0 <= feature < catalog.features.size, are_accounts_of(before, catalog, included)
  require has_new_payer(
    before,
    after,
    catalog.features[feature].needs,
    catalog.features[feature].team,
  )
  claim are_accounts_of(after, catalog, included + [feature])
}

proof fn one_less_waits(manifest: Manifest, included: [Int], feature: Int) {
  claim rules.waiting(manifest, included + [feature])
    == rules.waiting(manifest, included).filter(other => other != feature)

  filter_twice(range_list(0, manifest.features.size), included, feature)
}

proof fn filter_twice(features: [Int], included: [Int], feature: Int) {
  claim features.filter(each => not (included + [feature]).has(each))
    == features.filter(each => not included.has(each)).filter(other => other != feature)
}

proof fn totals_follow_rules(ledger: Ledger, catalog: Catalog, included: [Int]) {
  require is_ledger_of(ledger, catalog, included)

  spec manifest = catalog.manifest
  claim has_totals_of(ledger, manifest, included)

  prove ledger.size == rules.size(manifest, included) by {
    sum_by_position(
      ledger.accounts,
      account => if account.payers.is_empty() { 0 } else { account.size },
      at => rules.shipped_bytes(manifest, included, at),
    )
  }

  charges_follow_rules(ledger.accounts, catalog, included)
}

proof fn charges_follow_rules(accounts: [Account], catalog: Catalog, included: [Int]) {
  spec manifest = catalog.manifest

  require are_accounts_of(accounts, catalog, included)

  claim total_bytes(accounts) <= Int.max_value()
  claim every team in 0..catalog.allowances.size {
    accounts.sum(account => share_of(account, team)) == rules.charge(manifest, included, team)
  } by {
    sum_by_position(
      accounts,
      account => share_of(account, team),
      at => rules.share(manifest, included, team, at),
    )
  }
}

// A quote foretells what including its feature would do.
proof fn quote_follows_rules(ledger: Ledger, catalog: Catalog, included: [Int], feature: Int) {
  require is_ledger_of(ledger, catalog, included), 0 <= feature < catalog.features.size

  spec manifest = catalog.manifest
  spec wanted = catalog.features[feature]
  spec team = rules.team_of(manifest, feature)
  spec next = included + [feature]

  claim rules.size(manifest, next)
    == rules.size(manifest, included) + quotes.bytes_for(wanted.needs, ledger.accounts)
  claim rules.charge(manifest, next, team)
    == rules.charge(manifest, included, team)
      + quotes.charge_for(wanted.needs, team, ledger.accounts)

  prove next[..included.size] == included
  sum_grows_at(
    manifest.components.size,
    wanted.needs,
    at => rules.shipped_bytes(manifest, included, at),
    at => rules.shipped_bytes(manifest, next, at),
    at => quotes.bytes_at(ledger.accounts, at),
  )

  // The last team to come never gets an odd byte, so its share is a plain quotient.
  prove every at in 0..manifest.components.size {
    rules.share(manifest, next, team, at) - rules.share(manifest, included, team, at)
      == if wanted.needs.has(at) { quotes.charge_at(ledger.accounts, at, team) } else { 0 }
  }

  sum_grows_at(
    manifest.components.size,
    wanted.needs,
    at => rules.share(manifest, included, team, at),
    at => rules.share(manifest, next, team, at),
    at => quotes.charge_at(ledger.accounts, at, team),
  )
}

pub proof fn still_waits(bundle: Bundle, feature: Int) {
  require 0 <= feature < bundle.catalog.features.size, not bundle.included.has(feature)
  claim bundle.waiting.has(feature)

  prove rules.waiting(bundle.catalog.manifest, bundle.included).has(feature)
}
