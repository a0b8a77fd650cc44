import ./helpers { plan_of }

// Returns the lengths of the periods that are left.
fn trimmed(text: Str, budget: Int) -> List<Int> {
  planned = plan_of(text)
  whole = Remainder { periods: planned.periods, next: 0, owed: 0 }
  dropped = rounds_to_drop(Request { ahead: whole, budget, candidates: planned.optional_rounds })
  var lengths = List<Int>()
  for index, period in planned.periods {
    if not dropped.any(round => round.start <= index < round.end) { lengths.push(period.length) }
  }

  lengths
}

test "a ladder loses whole rungs from the top, down to the required ones" {
  ladder = "ladder 3 (last 2 optional)\n work 10s +10s\n rest 5s"
  expect trimmed(ladder, each(75, 1000)) == [10, 5, 20, 5, 30, 5]
  expect trimmed(ladder, each(40, 74)) == [10, 5, 20, 5]
  expect trimmed(ladder, each(-60, 0, 14, 39)) == [10, 5]
}

test "short rounds are kept if dropping a long one is enough" {
  expect trimmed("rounds 1 (optional)\n work 10m\nrounds 3 (optional)\n work 5s", 60) == [5, 5, 5]
}

test "an optional round can lose its own optional rounds, and takes them along if it goes" {
  nested = """
    rounds 2 (last 1 optional)
      rounds 2 (last 1 optional)
        work 10s
      rest 60s
    """
  expect trimmed(nested, 159) == [10, 10, 60, 10, 60]
  expect trimmed(nested, 149) == [10, 10, 60]
  expect trimmed(nested, 79) == [10, 60]
}
