// Keeps the package's size, and splits each component's bytes evenly among the teams that use it.

import ./manifest { ByteCount }

// `payers` are the teams that use the component, in the order that they came to need it.
pub data Account { size: ByteCount, payers: List<Size> }

pub type Ledger {
  pub readonly accounts: List<Account>,  // by component
  pub readonly charges: List<Int>,       // by team
  pub readonly size: Int,
}
  // A component is counted once if any team uses it, and otherwise not at all.
  claim @size == @accounts.sum(account => if account.payers.is_empty() { 0 } else { account.size })

  // These keep every sum of bytes from overflowing.
  claim total_bytes(@accounts) <= Int.max_value()
  claim @size >= 0 and @charges.all(charge => charge >= 0)

  // The charges add up to the package's size.
  claim @charges.sum() == @size

  // A team is charged for its share of each component that it uses, and for nothing else.
  claim every team in 0..@charges.size {
    @charges[team] == @accounts.sum(account => share_of(account, team))
  }

  claim every account in @accounts { has_known_payers(account, @charges.size) }

pub spec fn has_known_payers(account: Account, team_count: Int) -> Bool {
  account.payers.all_distinct(payer => payer) and account.payers.all(payer => payer < team_count)
}

pub spec fn total_bytes(accounts: [Account]) -> Int { accounts.sum(account => account.size) }

pub spec fn share_of(account: Account, team: Int) -> Int {
  rank = account.payers.find_where(payer => payer == team) else return 0
  even_share(account.size, account.payers.size, rank)
}

// The bytes that are left over from an even split go one each to the earliest payers.
pub spec fn even_share(size: Int, count: Int, rank: Int) -> Int {
  if count <= 0 {
    0
  } else {
    size / count + if rank < size % count { 1 } else { 0 }
  }
}

pub fn Ledger.new(sizes: [ByteCount], team_count: Size) -> Ledger {
  proved require sizes.sum() <= Int.max_value()
  claim result.size == 0
    and result.charges.size == team_count
    and result.charges.all(charge => charge == 0)
  claim result.accounts.size == sizes.size
  claim every at, account in result.accounts {
    account.size == sizes[at] and account.payers.is_empty()
  }

  Ledger {
    accounts: sizes.map(size => Account { size, payers: [] }),
    charges: List.filled(team_count, 0),
    size: 0,
  }
}

// How much the package would grow by shipping this component.
pub fn Account.added_bytes(self) -> ByteCount {
  if @payers.is_empty() { @size } else { 0 }
}

// How much a team's charge would grow by using this component.
pub fn Account.added_charge(self, team: Size) -> ByteCount {
  if @payers.has(team) { 0 } else { @size / (@payers.size + 1) }
}

// `added_charge` for every team at once, which saves searching the payers for each.
pub fn Account.added_charges(self, team_count: Size) -> List<Int> {
  proved require @payers.all(payer => payer < team_count)
  claim result.size == team_count
    and every team in 0..team_count { result[team] == @added_charge(team) }

  var charges = List.filled(team_count, @size / (@payers.size + 1))
  for payer in @payers { charges[payer] = 0 }
  charges
}

// Records that a team uses a component. Those who use it already pay less from now on.
pub fn Ledger.add_payer(edit self, component: Size, team: Size) {
  require component < @accounts.size, team < @charges.size
  spec before = old @accounts[component]

  claim @accounts.size == old @accounts.size
  claim every other in 0..@accounts.size {
    other == component or @accounts[other] == old @accounts[other]
  }

  claim @accounts[component].size == before.size
  claim @accounts[component].payers
    == if before.payers.has(team) { before.payers } else { before.payers + [team] }
  claim @size == old @size + before.added_bytes()
  claim @charges.size == old @charges.size
  claim @charges[team] == old @charges[team] + before.added_charge(team)

  // No team pays more because of another.
  claim every other in 0..@charges.size { other == team or @charges[other] <= old @charges[other] }

  account = @accounts[component]
  if account.payers.has(team) { return }

  proof one_more_share_fits(@accounts, component, team)
  @size += account.added_bytes()
  @charges[team] += account.added_charge(team)
  refund_payers(edit @charges, account)
  @accounts[component].payers.push(team)
}

// Records that a team uses these components, in accounts that are outside any ledger. It works out
// no charges, so use `charges_for` afterward.
pub fn add_payer_to_each(edit accounts: List<Account>, components: [Size], team: Size) {
  proved require components.all(component => component < accounts.size)
  claim has_new_payer(old accounts, accounts, components, team)

  for component in components { accounts[component].payers.push_unique(team) }
}

pub spec fn has_new_payer(
  before: [Account],
  after: [Account],
  components: [Size],
  team: Size,
) -> Bool {
  after.size == before.size
    and components.all(component => component < before.size)
    and every component, account in before {
      after[component].size == account.size
        and after[component].payers
          == if components.has(component) and not account.payers.has(team) {
            account.payers + [team]
          } else {
            account.payers
          }
    }
}

// What each team is charged for these accounts, worked out afresh.
pub fn charges_for(accounts: [Account], team_count: Size) -> List<Int> {
  proved require total_bytes(accounts) <= Int.max_value()
  proved require accounts.all(account => has_known_payers(account, team_count))
  claim result.size == team_count
    and every team, charge in result { charge == accounts.sum(account => share_of(account, team)) }

  var charges = List.filled(team_count, 0)
  for at, account in accounts {
    invariant charges.size == team_count and every team, charge in charges {
      charge == accounts[..at].sum(each => share_of(each, team))
        and 0 <= charge <= total_bytes(accounts[..at])
    }

    charge_payers(edit charges, account)
  }

  charges
}

fn charge_payers(edit charges: List<Int>, account: Account) {
  proved require has_known_payers(account, charges.size)
  proved require charges.all(charge => 0 <= charge <= Int.max_value() - account.size)
  claim charges.size == old charges.size and every team, charge in charges {
    charge == old charges[team] + share_of(account, team)
      and 0 <= share_of(account, team) <= account.size
  }

  for rank, payer in account.payers {
    invariant every team, charge in charges {
      charge
        == old charges[team]
          + if account.payers[..rank].has(team) { share_of(account, team) } else { 0 }
    }

    charges[payer] += share(account.size, account.payers.size, rank)
  }
}

// Gives back to an account's payers the bytes that one more payer takes over from them.
fn refund_payers(edit charges: List<Int>, account: Account) {
  proved require account.payers.all_distinct(payer => payer)
  proved require account.payers.all(payer => payer < charges.size and charges[payer] >= 0)
  spec size = account.size
  spec count = account.payers.size

  claim charges.size == old charges.size
  claim charges.sum() == old charges.sum() - if count == 0 { 0 } else { size / (count + 1) }
  claim every team in 0..charges.size {
    charges[team] == old charges[team] - refund_of(account, team)
  }

  for rank, payer in account.payers {
    invariant count == 0
      or charges.sum()
        == old charges.sum() - first_shares(size, count, rank) + first_shares(size, count + 1, rank)
    invariant every team in 0..charges.size {
      charges[team]
        == old charges[team]
          - if account.payers[..rank].has(team) { refund_of(account, team) } else { 0 }
    }

    charges[payer] -= share(account.size, account.payers.size, rank)
      - share(account.size, account.payers.size + 1, rank)
  }
}

fn share(size: ByteCount, count: Int, rank: Int) -> Int {
  require 0 <= rank < count
  claim result == even_share(size, count, rank)

  size / count + if rank < size % count { 1 } else { 0 }
}

// What a team gets back when an account gains one more payer.
spec fn refund_of(account: Account, team: Int) -> Int {
  rank = account.payers.find_where(payer => payer == team) else return 0
  count = account.payers.size
  even_share(account.size, count, rank) - even_share(account.size, count + 1, rank)
}

// The total of the first few shares.
spec fn first_shares(size: Int, count: Int, how_many: Int) -> Int {
  if count <= 0 { 0 } else { how_many * (size / count) + min(how_many, size % count) }
}

proof fn one_more_share_fits(accounts: [Account], component: Int, team: Size) {
  require 0 <= component < accounts.size, not accounts[component].payers.has(team)

  spec account = accounts[component]
  claim accounts.sum(each => share_of(each, team)) + account.size <= total_bytes(accounts)
  claim accounts.sum(each => if each.payers.is_empty() { 0 } else { each.size })
      + account.added_bytes()
    <= total_bytes(accounts)
}
