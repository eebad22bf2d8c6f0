test "a shared component is counted once, and its bytes are split" {
  var ledger = Ledger([90, 7], 3)
  ledger.add_payer(0, 2)
  expect ledger.size == 90 and ledger.charges == [0, 0, 90]
  ledger.add_payer(0, 0)
  ledger.add_payer(1, 0)
  expect ledger.size == 97 and ledger.charges == [52, 0, 45]
}

test "a team pays one share, however often it uses a component" {
  var ledger = Ledger([90], 2)
  for team in [0, 1, 1, 1] { ledger.add_payer(0, team) }
  expect ledger.charges == [45, 45]
}

test "odd bytes go to the earliest payers" {
  var ledger = Ledger([11], 3)
  for team in [2, 0, 1] { ledger.add_payer(0, team) }
  expect ledger.charges == [4, 3, 4]
}

test "the largest component is split without overflow" {
  var ledger = Ledger([Int.max_value()], 2)
  for team in [0, 1] { ledger.add_payer(0, team) }
  expect ledger.charges == [1 << 62, (1 << 62) - 1]
}
