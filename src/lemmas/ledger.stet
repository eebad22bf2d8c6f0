// The arithmetic of even shares, for the ledger's proofs.

part of ledger

// What a team gets back when an account gains one more payer.
spec fn refund_of(account: Account, team: Int) -> Int {
  rank = account.payers.find_where(payer => payer == team) else return 0
  count = account.payers.size
  even_share(account.size, count, rank) - even_share(account.size, count + 1, rank)
}

// The total of the first few shares.
spec fn first_shares(size: Int, count: Int, how_many: Int) -> Int {
  if count <= 0 { 0 } else { how_many * (size / count) + min(how_many, size % count) }
}

proof fn one_more_share(size: Int, count: Int, rank: Int) {
  require size >= 0, 0 <= rank < count
  claim first_shares(size, count, rank + 1)
    == first_shares(size, count, rank) + even_share(size, count, rank)
}

proof fn all_shares(size: Int, count: Int) {
  require size >= 0, count > 0
  claim first_shares(size, count, count) == size
  claim first_shares(size, count + 1, count) == size - size / (count + 1)
}

proof fn shares_shrink(size: Int, count: Int, rank: Int) {
  require size >= 0, 0 <= rank < count
  claim even_share(size, count + 1, rank) <= even_share(size, count, rank)

  prove size / (count + 1) <= size / count
}

proof fn shares_after_joining(before: Account, after: Account, team: Size) {
  require not before.payers.has(team), after.size == before.size
  require after.payers == before.payers + [team]
  claim share_of(before, team) == 0 and refund_of(before, team) == 0
  claim share_of(after, team) == before.size / after.payers.size
  claim every other: Int {
    other == team or share_of(after, other) == share_of(before, other) - refund_of(before, other)
  }

  claim every other: Int { refund_of(before, other) >= 0 }

  prove every rank in 0..before.payers.size {
    even_share(before.size, before.payers.size + 1, rank)
      <= even_share(before.size, before.payers.size, rank)
  } by {
    shares_shrink(before.size, before.payers.size, rank)
  }
}
