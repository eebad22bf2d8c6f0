// Facts about sums.

pub proof fn sum_by_position<T: Exact>(
  items: [T],
  by_item: fn(T) -> Int,
  by_position: fn(Int) -> Int,
) {
  require every at, item in items { by_item(item) == by_position(at) }
  claim items.sum(by_item) == range_list(0, items.size).sum(by_position)
}

// If some terms of a sum grow, the sum grows by as much.
pub proof fn sum_grows_at(
  count: Int,
  places: [Int],
  before: fn(Int) -> Int,
  after: fn(Int) -> Int,
  growth: fn(Int) -> Int,
) {
  require places.all_distinct(at => at), places.all(at => 0 <= at < count)
  require every at in 0..count {
    after(at) - before(at) == if places.has(at) { growth(at) } else { 0 }
  }

  claim range_list(0, count).sum(after) == range_list(0, count).sum(before) + places.sum(growth)

  sum_at_places(count, places, growth)
}

pub proof fn sum_at_places(count: Int, places: [Int], term: fn(Int) -> Int) {
  require places.all_distinct(at => at), places.all(at => 0 <= at < count)
  decreases places.size
  claim places.sum(term)
    == range_list(0, count).sum(at => if places.has(at) { term(at) } else { 0 })

  if places.last() is some(last) {
    spec rest = places[..places.size - 1]
    sum_at_places(count, rest, term)
    sum_differs_at(
      range_list(0, count),
      last,
      at => if places.has(at) { term(at) } else { 0 },
      at => if rest.has(at) { term(at) } else { 0 },
    )
  }
}
