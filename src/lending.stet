// Works out who lends what to the teams that are over their allowances.

import ./bundle { Bundle }

// A loan with no lender comes from the part of the limit that's in no team's allowance.
pub data Loan { lender: Size?, borrower: Size, bytes: Int }

pub fn loans_for(bundle: Bundle) -> List<Loan> {
  proved require bundle.ledger.size <= bundle.catalog.limit

  // With its loans counted, a team's allowance covers its charge, and it borrows no more than that.
  claim every team, charge in bundle.ledger.charges {
    borrowed(result, team) == max(charge - bundle.catalog.allowances[team], 0)
      and lent(result, team) <= max(bundle.catalog.allowances[team] - charge, 0)
  }

  claim lent_unassigned(result) <= bundle.catalog.limit - bundle.catalog.allowances.sum()
  claim result.all(loan => is_between_teams(loan, bundle.ledger.charges.size))

  allowances = bundle.catalog.allowances
  spare = List.filled_by(allowances.size, team => allowances[team] - bundle.ledger.charges[team])
  arrange(bundle.catalog.unassigned(), spare)
}

// `spare` is each team's allowance less its charge, so it's negative for a borrower. The unassigned
// bytes are lent first, and then each team's, in order.
fn arrange(unassigned: Int, spare: [Int]) -> List<Loan> {
  proved require unassigned >= 0, unassigned + spare.sum() >= 0
  proved require spare.all(bytes => bytes > Int.min_value())

  // A team borrows exactly what it's short of, and nobody lends more than they have to spare.
  claim every team, bytes in spare {
    borrowed(result, team) == max(-bytes, 0) and lent(result, team) <= max(bytes, 0)
  }

  claim lent_unassigned(result) <= unassigned
  claim result.all(loan => is_between_teams(loan, spare.size))

  var loans = List<Loan>(), pool = unassigned, left = copy spare, lender: Size = 0
  for borrower in 0..left.size {
    invariant is_accounted_for(loans, spare, left)
      and pool >= 0
      and pool + lent_unassigned(loans) == unassigned
    invariant every team in 0..borrower { left[team] >= 0 }
    invariant can_cover(pool, left, lender)

    while left[borrower] < 0 {
      invariant is_accounted_for(loans, spare, left)
        and pool >= 0
        and pool + lent_unassigned(loans) == unassigned
      invariant can_cover(pool, left, lender)
      decreases (-left[borrower], left.size - lender)

      if pool > 0 {
        bytes = min(pool, -left[borrower])
        loans.push(Loan { lender: none, borrower, bytes })
        pool -= bytes
        left[borrower] += bytes
      } else if left[lender] > 0 {
        bytes = min(left[lender], -left[borrower])
        loans.push(Loan { lender, borrower, bytes })
        left[lender] -= bytes
        left[borrower] += bytes
      } else {
        lender += 1
      }
    }
  }

  loans
}

pub spec fn borrowed(loans: [Loan], team: Int) -> Int {
  loans.sum(loan => if loan.borrower == team { loan.bytes } else { 0 })
}

pub spec fn lent(loans: [Loan], team: Int) -> Int {
  loans.sum(loan => if loan.lender is some(lender) and lender == team { loan.bytes } else { 0 })
}

pub spec fn lent_unassigned(loans: [Loan]) -> Int {
  loans.sum(loan => if loan.lender is none { loan.bytes } else { 0 })
}

pub spec fn is_between_teams(loan: Loan, team_count: Int) -> Bool {
  loan.bytes > 0
    and loan.borrower < team_count
    and (loan.lender is not some(lender) or lender < team_count)
}

// Whether these loans have moved each team's balance from `spare` toward zero, to `left`.
spec fn is_accounted_for(loans: [Loan], spare: [Int], left: [Int]) -> Bool {
  left.size == spare.size
    and loans.all(loan => is_between_teams(loan, spare.size))
    and every team, bytes in spare {
      left[team] == bytes + borrowed(loans, team) - lent(loans, team)
        and if bytes < 0 {
          bytes <= left[team] <= 0 and lent(loans, team) == 0
        } else {
          left[team] >= 0 and borrowed(loans, team) == 0
        }
    }
}

// Whether there's enough left for every borrower, and no team before `lender` has any of it.
spec fn can_cover(pool: Int, left: [Int], lender: Int) -> Bool {
  pool + left.sum() >= 0
    and 0 <= lender <= left.size
    and every team in 0..lender { left[team] <= 0 }
}
