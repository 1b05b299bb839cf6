// Totals over a whole connector, which has no limit on its number of segments.

// No segment is longer than eight billion, so it takes millions of them to get here.
internal fn too_large() -> never { panic("the connector has too many segments to measure") }

internal fn plus(a: Int, b: Int) -> Int {
  claim result == a + b

  a.checked_add(b) else too_large()
}
