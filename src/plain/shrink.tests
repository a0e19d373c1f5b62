// Narrows a failure down to the few items that cause it.

// The items must be at fault together. Returns some that still are, in their order, favoring the
// earlier ones. If adding items never hides a fault, none of the result can be left out.
pub fn shrink<T: Copy + Owned>(items: [T], is_at_fault: fn([T]) -> Bool) -> List<T> {
  var needed = List<T>(), count = items.size
  while count > 0 {
    // `needed` and the first `count` items are at fault. Find the shortest start that will do. One
    // fewer is tried first, so that a long run of needed items costs a test each.
    var too_few = -1, next = count - 1
    while too_few + 1 < count {
      var kept = items[..next].list()
      kept.extend(needed)
      if is_at_fault(kept) { count = next } else { too_few = next }
      next = (too_few + count) / 2
    }

    if count == 0 { break }
    count -= 1
    needed.insert(0, items[count])
  }

  needed
}
