// Why a bundle, which is kept up to date a step at a time, agrees with the rules.

part of bundle

proof fn next_ledger(
  before: Ledger,
  after: Ledger,
  catalog: Catalog,
  included: [Int],
  feature: Int,
) {
  require 0 <= feature < catalog.features.size, is_ledger_of(before, catalog, included)
  require has_added(before, after, catalog.features[feature].needs, catalog.features[feature].team)
  claim is_ledger_of(after, catalog, included + [feature])

  prove (included + [feature])[..included.size] == included
}

proof fn one_less_waits(manifest: Manifest, included: [Int], feature: Int) {
  claim rules.waiting(manifest, included + [feature])
    == rules.waiting(manifest, included).filter(other => other != feature)

  filter_twice(range_list(0, manifest.features.size), included, feature)
}

proof fn filter_twice(features: [Int], included: [Int], feature: Int) {
  claim features.filter(each => not (included + [feature]).has(each))
    == features.filter(each => not included.has(each)).filter(other => other != feature)
}
