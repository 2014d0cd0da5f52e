// Facts about lists, for the proofs in other modules.

// If just the items from `from` up to `to` pass a filter, it gives that slice.
pub proof fn filter_is_slice<T: Exact>(xs: [T], keep: fn(T) -> Bool, from: Int, to: Int) {
  require 0 <= from <= to <= xs.size, every i in 0..xs.size { keep(xs[i]) == (from <= i < to) }
  claim identical(xs.filter(keep), xs[from..to])

  filter_none(xs[..from], keep)
  filter_all(xs[from..to], keep)
  filter_none(xs[to..], keep)
  filter_join(xs[..from], xs[from..to], keep)
  filter_join(xs[..from] + xs[from..to], xs[to..], keep)
  prove identical(xs, xs[..from] + xs[from..to] + xs[to..])
}

// If only the piece at `at` has items that pass a filter, the others can be ignored. There may be
// no such piece.
pub proof fn filter_one_piece<T: Exact, U: Exact>(
  xs: [T],
  piece: fn(T) -> [U],
  keep: fn(U) -> Bool,
  at: Int,
) {
  require every i in 0..xs.size {
    i == at or every item in piece(xs[i]) { not keep(item) }
  }

  claim if 0 <= at < xs.size {
    identical(xs.flat_map(piece).filter(keep), piece(xs[at]).filter(keep))
  } else {
    xs.flat_map(piece).filter(keep).size == 0
  }

  decreases xs.size

  last = xs.last() else return
  before = xs[..xs.size - 1]
  filter_one_piece(before, piece, keep, at)
  filter_join(before.flat_map(piece), piece(last), keep)
  if at != xs.size - 1 { filter_none(piece(last), keep) }
}
