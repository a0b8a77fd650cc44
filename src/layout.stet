// Shares the screen's rows among its parts, so that the least useful give way on a short screen.
//
// One row isn't shared out here. After a failed save, view.stet gives the last row to "Not saved",
// which never gives way, and the `height` that these functions get is one less.

// How many rows each part wants, or gets. They give way from the last to the first.
pub data Heights {
  question: Size = 0,
  exercise: Size = 0,
  // The least for the countdown, or before the start for the plan. It also gets any spare rows.
  main: Size = 0,
  // One row of the list of optional rounds.
  picked: Size = 0,
  paused: Size = 0,
  // One row of the groups' board, which may be wrapped.
  moves: Size = 0,
  finish: Size = 0,
  keys: Size = 0,
  more_listed: Size = 0,
  more_moves: Size = 0,
  heading: Size = 0,
  more_keys: Size = 0,
  list_title: Size = 0,
  hint: Size = 0,
  next: Size = 0,
  rounds: Size = 0,
  progress: Size = 0,
  // What the countdown needs besides `main`, so as not to be plain text.
  large_digits: Size = 0,
  totals: Size = 0,
  // The banner's lines above and below the exercise, if they have nothing to say.
  blank_above: Size = 0,
  blank_below: Size = 0,
}

pub fn Heights.sum(self) -> Int {
  @question
    + @exercise
    + @main
    + @picked
    + @paused
    + @moves
    + @finish
    + @keys
    + @more_listed
    + @more_moves
    + @heading
    + @more_keys
    + @list_title
    + @hint
    + @next
    + @rounds
    + @progress
    + @large_digits
    + @totals
    + @blank_above
    + @blank_below
}

pub fn share(wanted: Heights, height: Size) -> Heights {
  claim result.sum() <= height
  claim if wanted.sum() <= height { result == wanted }

  // Nothing else takes a row that the question, the exercise or the countdown needs.
  claim if wanted.question + wanted.exercise + wanted.main <= height {
    result.question == wanted.question
      and result.exercise == wanted.exercise
      and result.main == wanted.main
  }

  // The picked round comes next.
  claim if wanted.question + wanted.exercise + wanted.main + wanted.picked <= height {
    result.picked == wanted.picked
  }

  // The moves outlast the totals.
  claim if result.totals > 0 {
    result.moves == wanted.moves and result.more_moves == wanted.more_moves
  }

  var left = height
  Heights {
    question: grant(edit left, wanted.question),
    exercise: grant(edit left, wanted.exercise),
    main: grant(edit left, wanted.main),
    picked: grant(edit left, wanted.picked),
    paused: grant(edit left, wanted.paused),
    moves: grant(edit left, wanted.moves),
    finish: grant(edit left, wanted.finish),
    keys: grant(edit left, wanted.keys),
    more_listed: grant(edit left, wanted.more_listed),
    more_moves: grant(edit left, wanted.more_moves),
    heading: grant(edit left, wanted.heading),
    more_keys: grant(edit left, wanted.more_keys),
    list_title: grant(edit left, wanted.list_title),
    hint: grant(edit left, wanted.hint),
    next: grant(edit left, wanted.next),
    rounds: grant(edit left, wanted.rounds),
    progress: grant(edit left, wanted.progress),
    large_digits: grant(edit left, wanted.large_digits),
    totals: grant(edit left, wanted.totals),
    blank_above: grant(edit left, wanted.blank_above),
    blank_below: grant(edit left, wanted.blank_below),
  }
}

fn grant(edit left: Size, wanted: Size) -> Size {
  granted = min(wanted, left)
  left -= granted
  granted
}

// However short the screen is, the board may ask for this many rows.
const min_board_limit = 4

// The board may have two fifths of the middle of the screen, which it shares with the countdown and
// the two lines below that.
pub fn board_limit(others: Heights, height: Size) -> Size {
  middle = height - others.sum() + others.main + others.large_digits + others.progress + others.next
  max(middle * 2 / 5, min_board_limit)
}
