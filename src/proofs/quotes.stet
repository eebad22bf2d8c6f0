// Why adjusting a quote keeps it right, and can't overflow.

part of quotes

proof fn one_account_differs(
  feature: Feature,
  before: [Account],
  after: [Account],
  component: Size,
) {
  require feature.needs.all_distinct(need => need),
    before.size == after.size,
    component < after.size
  require every other in 0..after.size { other == component or before[other] == after[other] }

  spec is_needed = feature.needs.has(component)

  claim bytes_for(feature.needs, after) - bytes_for(feature.needs, before)
    == if is_needed {
      after[component].added_bytes() - before[component].added_bytes()
    } else {
      0
    }

  claim charge_for(feature.needs, feature.team, after)
      - charge_for(feature.needs, feature.team, before)
    == if is_needed {
      after[component].added_charge(feature.team) - before[component].added_charge(feature.team)
    } else {
      0
    }

  if feature.needs.find_where(need => need == component) is some(at) {
    // The needs are distinct, so just one term of each sum has changed.
    sum_differs_at(feature.needs, at, need => bytes_at(after, need), need => bytes_at(before, need))
    sum_differs_at(
      feature.needs,
      at,
      need => charge_at(after, need, feature.team),
      need => charge_at(before, need, feature.team),
    )
  }
}

proof fn quote_is_bounded(needs: [Size], team: Size, accounts: [Account]) {
  require needs.all_distinct(need => need), needs.all(need => need < accounts.size)

  claim 0 <= bytes_for(needs, accounts) <= total_bytes(accounts)
  claim 0 <= charge_for(needs, team, accounts) <= total_bytes(accounts)

  sum_le(needs, need => bytes_at(accounts, need), need => size_at(accounts, need))
  sum_le(needs, need => charge_at(accounts, need, team), need => size_at(accounts, need))
  sum_at_places(accounts.size, needs, at => size_at(accounts, at))
}

spec fn size_at(accounts: [Account], component: Int) -> Int {
  account = accounts.get(component) else return 0
  account.size
}
