// Facts about lists, for the proofs in other modules.

// If only the pieces in `from..to` have items that pass a filter, the others can be ignored.
pub proof fn filter_some_pieces<T: Exact, U: Exact>(
  xs: [T],
  piece: fn(T) -> [U],
  keep: fn(U) -> Bool,
  from: Int,
  to: Int,
) {
  require 0 <= from <= to <= xs.size
  require every i in 0..xs.size {
    from <= i < to or every item in piece(xs[i]) { not keep(item) }
  }

  claim identical(xs.flat_map(piece).filter(keep), xs[from..to].flat_map(piece).filter(keep))
  decreases xs.size

  last = xs.last() else return
  before = xs[..xs.size - 1]
  filter_some_pieces(before, piece, keep, min(from, before.size), min(to, before.size))
  filter_join(before.flat_map(piece), piece(last), keep)
}

// Gathering the items by a key from 1 to `last` loses none, and repeats none.
pub proof fn groups_are_permutation<T: Exact>(
  xs: [T],
  key: fn(T) -> Int,
  group: fn(Int) -> [T],
  last: Int,
) {
  require every x in xs { 1 <= key(x) <= last }
  require every k in 1..=last { identical(group(k), xs.filter(x => key(x) == k)) }
  claim is_permutation(range_list(1, last + 1).flat_map(group), xs)

  prove every x in range_list(1, last + 1).flat_map(group) + xs {
    range_list(1, last + 1).flat_map(group).count_of(x) == xs.count_of(x)
  } by {
    count_in_groups(xs, key, group, last, x)
  }
}

proof fn count_in_groups<T: Exact>(
  xs: [T],
  key: fn(T) -> Int,
  group: fn(Int) -> [T],
  last: Int,
  item: T,
) {
  require every k in 1..=last { identical(group(k), xs.filter(x => key(x) == k)) }
  claim range_list(1, last + 1).flat_map(group).count_of(item)
    == if 1 <= key(item) <= last { xs.count_of(item) } else { 0 }
  decreases last

  if last >= 1 {
    count_in_groups(xs, key, group, last - 1, item)
    count_in_filter(xs, x => key(x) == last, item)
  }
}

proof fn count_in_filter<T: Exact>(xs: [T], keep: fn(T) -> Bool, item: T) {
  claim xs.filter(keep).count_of(item) == if keep(item) { xs.count_of(item) } else { 0 }
}
