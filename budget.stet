// How much work one call may do among obstacles. It's counted and not timed, so every machine gives
// the same route. A unit took up to a nanosecond where the prices were measured.

internal type Work = Int where it >= 0

type Percent = Int where 0 <= it <= 100

// A search has used up its share of the budget.
internal data Spent {}

internal type Budget {
  left: Work,
  // What the present search has to leave for later ones.
  reserve: Work = 0,
  pub readonly has_run_short: Bool = false,
}

// This is about half of README.md's two seconds, to allow for a slower machine.
internal fn Budget.new(work: Work = 1_250_000_000) -> Budget { Budget { left: work } }

// Gives the next search this share of what's left.
internal fn Budget.allow(edit self, share: Percent) { @reserve = @left / 100 * (100 - share) }

// Pays for work before it's done.
internal fn Budget.spend(edit self, count: Work, price: Work) fails Spent {
  left = i128(@left) - i128(count) * i128(price)
  if left < @reserve {
    @has_run_short = true
    fail Spent {}
  }

  @left = Int(left)
}
