import ./samples { component, feature, team }

fn two_teams() -> Catalog {
  Catalog(Manifest {
    limit: 100,
    teams: [team("maps", 60), team("chat", 40)],
    components: [component("ui", 60), component("tiles", 30, "ui"), component("inbox", 10, "ui")],
    features: [feature("map", "maps", 1, "tiles"), feature("inbox", "chat", 1, "inbox")],
  })
}

test "a feature adds only the components that aren't there yet" {
  catalog = two_teams()
  var bundle = Bundle(catalog)
  expect bundle.added_bytes(0) == 90 and bundle.added_bytes(1) == 70
  bundle.include(0)
  expect bundle.added_bytes(1) == 10 and bundle.waiting == [1]
  bundle.include(1)
  expect bundle.ledger.size == 100 and bundle.included == [0, 1]
}

test "a feature comes to fit when another team shares its cost" {
  catalog = two_teams()
  var bundle = Bundle(catalog)
  expect not bundle.fits_allowance(1)
  bundle.include(0)
  expect bundle.fits_allowance(1)  // It fits exactly: half of the 60, and 10.
}

test "the charges with more features are those that including them gives" {
  catalog = two_teams()
  var bundle = Bundle(catalog)
  expect bundle.charges_with([1, 0]) == [60, 40] and bundle.charges_with([]) == [0, 0]
  bundle.include(0)
  expect bundle.charges_with([1]) == [60, 40] and bundle.charges_with([]) == [90, 0]
}
