// Why a bundle, which is kept up to date a step at a time, agrees with the rules.

part of bundle

proof fn next_ledger(
  before: Ledger,
  after: Ledger,
  catalog: Catalog,
  included: [Int],
  feature: Int,
) {
  require 0 <= feature < catalog.features.size, is_ledger_of(before, catalog, included)
  require has_added(before, after, catalog.features[feature].needs, catalog.features[feature].team)
  claim is_ledger_of(after, catalog, included + [feature])

  prove (included + [feature])[..included.size] == included
}

proof fn one_less_waits(manifest: Manifest, included: [Int], feature: Int) {
  claim rules.waiting(manifest, included + [feature])
    == rules.waiting(manifest, included).filter(other => other != feature)

  filter_twice(range_list(0, manifest.features.size), included, feature)
}

proof fn filter_twice(features: [Int], included: [Int], feature: Int) {
  claim features.filter(each => not (included + [feature]).has(each))
    == features.filter(each => not included.has(each)).filter(other => other != feature)
}

pub proof fn totals_follow_rules(ledger: Ledger, catalog: Catalog, included: [Int]) {
  require is_ledger_of(ledger, catalog, included)

  spec manifest = catalog.manifest
  claim ledger.size == rules.size(manifest, included)
  claim every team, charge in ledger.charges { charge == rules.charge(manifest, included, team) }

  prove ledger.size == rules.size(manifest, included) by {
    unfold rules.size(manifest, included)
    sum_by_position(
      ledger.accounts,
      account => if account.payers.is_empty() { 0 } else { account.size },
      at => rules.shipped_bytes(manifest, included, at),
    )
  }

  prove every team, charge in ledger.charges {
    charge == rules.charge(manifest, included, team)
  } by {
    unfold rules.charge(manifest, included, team)
    sum_by_position(
      ledger.accounts,
      account => share_of(account, team),
      at => rules.share(manifest, included, team, at),
    )
  }
}

proof fn sum_by_position<T: Exact>(items: [T], by_item: fn(T) -> Int, by_position: fn(Int) -> Int) {
  require every at, item in items { by_item(item) == by_position(at) }
  claim items.sum(by_item) == range_list(0, items.size).sum(by_position)
}
