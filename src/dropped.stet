// The rounds that a class won't run, or has passed without running.
import ./plan { Span, is_covered }

// `covers` and `count` follow from `rounds`. They're worked out once and kept, since the screen
// reads them many times a second, and there may be tens of thousands of rounds.
pub type Dropped {
  pub readonly rounds: List<Span>,
  // For each period, whether it's in one of the rounds.
  pub readonly covers: List<Bool>,
  // How many of the rounds aren't inside another of them.
  pub readonly count: Size,
}
  claim every i, is_gone in @covers { is_gone == is_covered(@rounds, i) }

pub fn Dropped.new(take rounds: List<Span>, period_count: Size) -> Dropped {
  claim result.rounds == rounds and result.covers.size == period_count

  Dropped { covers: coverage(rounds, period_count), count: count_outermost(rounds), rounds }
}

// Says for each period whether it's in one of these rounds.
pub fn coverage(rounds: [Span], period_count: Size) -> List<Bool> {
  require every round in rounds { round.end <= period_count }
  claim result.size == period_count
  claim every i, mark in result { mark == is_covered(rounds, i) }

  var marked = List.filled(period_count, false)
  for round in rounds {
    for index in round.start..round.end { marked[index] = true }
  }

  marked
}

// How many of these rounds aren't inside another of them.
fn count_outermost(rounds: [Span]) -> Size {
  var count: Size = 0, reached = 0
  for round in rounds.sorted_by(each => each.order()) {
    if round.start >= reached {
      count += 1
      reached = round.end
    }
  }

  count
}
