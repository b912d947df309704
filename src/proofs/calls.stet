part of calls

// If `f` is never above `g`, their sums are at least as far apart as they are for any one call.
pub proof fn gap_in_sums(all: [Call], f: fn(Call) -> Int, g: fn(Call) -> Int, at: Int) {
  require 0 <= at < all.size, every call in all { f(call) <= g(call) }
  claim all.sum(g) - all.sum(f) >= g(all[at]) - f(all[at])
}

pub proof fn two_gaps_in_sums(
  all: [Call],
  f: fn(Call) -> Int,
  g: fn(Call) -> Int,
  at: Int,
  other: Int,
) {
  require 0 <= at < all.size and 0 <= other < all.size and at != other
  require every call in all { f(call) <= g(call) }
  claim all.sum(g) - all.sum(f) >= g(all[at]) - f(all[at]) + g(all[other]) - f(all[other])
}
