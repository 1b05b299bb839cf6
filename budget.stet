// How much work one call may do among obstacles. It's counted and not timed, so every machine gives
// the same route. prices.stet says what each piece of work costs.

internal type Work = Int where it >= 0

// The percentage of what's left that each kind of search may use. Like the prices, these decide
// routes.
internal table Purpose | share: Percent {
  // The rest is kept for the quicker searches, in case this one runs out.
  best_route           | 70
  // Each of those two leaves as much for whatever comes after it.
  quicker_route        | 50
  // A little is kept for comparing the new route with the present one.
  staying              | 90
  comparing            | 100
}

internal type Percent = Int where 0 <= it <= 100

// A search has used up its share of the budget.
internal data Spent {}

internal type Budget {
  left: Work,
  // What the present search has to leave for later ones.
  reserve: Work = 0,
  pub readonly has_run_short: Bool = false,
}

// This is about half of README.md's two seconds, to allow for a slower machine.
internal fn Budget.new(work: Work = 1_250_000_000) -> Budget { Budget { left: work } }

// This would take centuries to spend.
internal fn Budget.unlimited() -> Budget { Budget(Int.max_value()) }

// Gives the next search its share of what's left.
internal fn Budget.allow(edit self, purpose: Purpose) {
  @reserve = @left / 100 * (100 - purpose.share)
}

// Pays for work before it's done.
internal fn Budget.spend(edit self, count: Work, price: Work) fails Spent {
  left = i128(@left) - i128(count) * i128(price)
  if left < @reserve {
    @has_run_short = true
    fail Spent {}
  }

  @left = Int(left)
}
