// Compares whole caves, for tests.
import ../cave { Cave }

// Their luck is private, so a difference in that only shows as they grow.
pub fn are_alike(one: Cave, other: Cave) -> Bool {
  (one.year, one.seeped, one.drained) == (other.year, other.seeped, other.drained)
    and one.leaks == other.leaks
    and one.drops == other.drops
    and one.stone == other.stone
}
