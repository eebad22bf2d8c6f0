fn arranged(unassigned: Int, spare: [Int]) -> List<(Size?, Size, Int)> {
  if unassigned < 0 or unassigned + spare.sum() < 0 { panic("the test's teams are over the limit") }
  if spare.has(Int.min_value()) { panic("the test's team is over by more than any size") }
  arrange(unassigned, spare).map(loan => (loan.lender, loan.borrower, loan.bytes))
}

test "nobody borrows while every team is within its allowance" {
  expect arranged(5, [0, 3]).is_empty() and arranged(0, []).is_empty()
}

test "the unassigned bytes are lent before any team's" {
  expect arranged(4, [9, -3]) == [(none, 1, 3)]
  expect arranged(4, [9, -6]) == [(none, 1, 4), (0, 1, 2)]
}

test "a loan is split among lenders, and a lender among borrowers" {
  expect arranged(0, [-5, 3, 0, -2, 4]) == [(1, 0, 3), (4, 0, 2), (4, 3, 2)]
}
