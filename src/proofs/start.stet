// Terms and a lemma for the search for a start that stands.

part of start

spec fn is_start(required: Bundle, start: [Size]) -> Bool {
  required.included == rules.required(required.catalog.manifest) and has_begun(required, start)
}

// Whether a bundle has the first few features of `start`, and could take the rest.
spec fn has_begun(bundle: Bundle, start: [Size]) -> Bool {
  bundle.included.is_prefix_of(start)
    and start.all_distinct(feature => feature)
    and start.all(feature => feature < bundle.catalog.features.size)
}

// Whether these bundles have ever longer parts of `start`, from `least` features to at most `most`.
spec fn are_saved(saved: [Bundle], catalog: Catalog, start: [Size], least: Int, most: Int) -> Bool {
  (if saved.is_empty() { most < least } else { saved[0].included.size == least })
    and every at, bundle in saved {
      bundle.catalog == catalog
        and bundle.included.is_prefix_of(start)
        and least <= bundle.included.size <= most
        and every earlier in 0..at { saved[earlier].included.size < bundle.included.size }
    }
}

proof fn same_accounts_stand_alike(ours: Bundle, theirs: Bundle) {
  spec manifest = ours.catalog.manifest

  require theirs.catalog.manifest == manifest, ours.ledger.accounts == theirs.ledger.accounts
  require ours.included.size == theirs.included.size
  require every feature in 0..manifest.features.size {
    ours.included.has(feature) == theirs.included.has(feature)
  }

  claim rules.stands(manifest, ours.included) == rules.stands(manifest, theirs.included)

  prove every at, account in ours.ledger.accounts {
    account.payers == theirs.ledger.accounts[at].payers
  }

  prove every at in 0..manifest.components.size {
    rules.payers(manifest, ours.included, at) == ours.ledger.accounts[at].payers
      and rules.payers(manifest, theirs.included, at) == theirs.ledger.accounts[at].payers
  }

  rules.alike_stand_alike(manifest, ours.included, theirs.included)
}
