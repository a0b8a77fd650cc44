// Finds the rounds around each of a series of rounds, in one pass over the workout. A single mark
// can prefer tens of thousands, which is too many to search afresh for each.
import ./plan { Span }
import ./proofs/lists { filter_twice }

pub type Sweep {
  pub readonly rounds: [Span],
  // The period that the sweep has got to.
  pub readonly position: Size = 0,
  // How many of the rounds it has come to, and those of them that haven't ended.
  seen: Size = 0,
  open: List<Span> = [],
}
  claim plan.are_in_order(@rounds) and @seen <= @rounds.size
  claim @open == @rounds[..@seen].filter(round => round.end > @position)

// It's a sweep of these rounds, and hasn't gone past any of the `later` ones.
pub spec fn Sweep.is_ready_for(self, rounds: [Span], later: [Span]) -> Bool {
  @rounds == rounds and every round in later { @position <= round.start }
}

pub fn Sweep.new(rounds: [Span]) -> Sweep {
  proved require plan.are_in_order(rounds)

  Sweep { rounds }
}

pub fn Sweep.around(edit self, wanted: Span) -> List<Span> {
  proved require @position <= wanted.start
  claim result == @rounds.filter(round => round.holds(wanted))
  claim @position == wanted.start and @rounds == old @rounds

  proof filter_twice(
    @rounds[..@seen],
    round => round.end > @position,
    round => round.end > wanted.start,
    round => round.end > wanted.start,
  )
  @position = wanted.start
  @open.retain(round => round.end > wanted.start)
  while @rounds.get(@seen) is some(round) and round.start <= wanted.start {
    invariant @open == @rounds[..@seen].filter(each => each.end > wanted.start)

    if round.end > wanted.start { @open.push(round) }
    @seen += 1
  }

  proof filter_twice(
    @rounds[..@seen],
    round => round.end > wanted.start,
    round => round.holds(wanted),
    round => round.holds(wanted),
  )
  proof filter_none(@rounds[@seen..], round => round.holds(wanted))
  proof filter_join(@rounds[..@seen], @rounds[@seen..], round => round.holds(wanted))
  @open.filter(round => round.holds(wanted))
}
