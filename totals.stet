// Totals over a whole connector, which has no limit on its number of segments.

// No segment is longer than eight billion, so it takes millions of them to get here.
internal fn too_large() -> never { panic("the connector has too many segments to measure") }

internal fn plus(a: Int, b: Int) -> Int {
  claim result == a + b

  a.checked_add(b) else too_large()
}

// A number of bends or the like. It's narrow so that the search's steps are small enough to copy
// quickly.
internal type Count = i32

internal fn counted(count: Count, more: Int = 1) -> Count {
  Count.of(plus(count, more)) else too_large()
}
