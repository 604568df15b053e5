// Facts about a list of indexes that puts some items in another order.

pub proof fn has_each_once(order: [Int], count: Size) {
  require order.all_distinct(index => index)
  require every index in order { 0 <= index < count }, every index in 0..count { order.has(index) }

  claim is_permutation(order, range_list(0, count))

  all = range_list(0, count)
  prove every index in order { all[index] == index and all.has(index) }
}

pub proof fn sum_in_any_order<T: Exact>(
  items: [T],
  order: [Int],
  count: Int,
  of_item: fn(T) -> Int,
  of_index: fn(Int) -> Int,
) {
  require is_permutation(order, range_list(0, count)), items.size == order.size
  require every at, index in order { of_item(items[at]) == of_index(index) }

  claim items.sum(of_item) == range_list(0, count).sum(of_index)

  sums_side_by_side(items, order, of_item, of_index)
}

proof fn sums_side_by_side<A: Exact, B: Exact>(
  a: [A],
  b: [B],
  of_a: fn(A) -> Int,
  of_b: fn(B) -> Int,
) {
  require a.size == b.size, every i in 0..a.size { of_a(a[i]) == of_b(b[i]) }

  claim a.sum(of_a) == b.sum(of_b)

  if a.size > 0 {
    sums_side_by_side(a[..a.size - 1], b[..b.size - 1], of_a, of_b)
  }
}
