// Facts about lists, for the proofs in other modules.

// Gathering the items by a key from 1 to `last` loses none, and repeats none.
pub proof fn groups_are_permutation<T: Exact>(
  xs: [T],
  key: fn(T) -> Int,
  group: fn(Int) -> [T],
  last: Int,
) {
  require every x in xs { 1 <= key(x) <= last }
  require every k in 1..=last { identical(group(k), xs.filter(x => key(x) == k)) }
  claim is_permutation(range_list(1, last + 1).flat_map(group), xs)

  prove every x in range_list(1, last + 1).flat_map(group) + xs {
    range_list(1, last + 1).flat_map(group).count_of(x) == xs.count_of(x)
  } by {
    count_in_groups(xs, key, group, last, x)
  }
}

proof fn count_in_groups<T: Exact>(
  xs: [T],
  key: fn(T) -> Int,
  group: fn(Int) -> [T],
  last: Int,
  item: T,
) {
  require every k in 1..=last { identical(group(k), xs.filter(x => key(x) == k)) }
  claim range_list(1, last + 1).flat_map(group).count_of(item)
    == if 1 <= key(item) <= last { xs.count_of(item) } else { 0 }
  decreases last

  if last >= 1 {
    count_in_groups(xs, key, group, last - 1, item)
    count_in_filter(xs, x => key(x) == last, item)
  }
}

proof fn count_in_filter<T: Exact>(xs: [T], keep: fn(T) -> Bool, item: T) {
  claim xs.filter(keep).count_of(item) == if keep(item) { xs.count_of(item) } else { 0 }
}
