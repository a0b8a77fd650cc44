import ./helpers { plan_of }

fn lengths(text: Str) -> List<Int> { plan_of(text).periods.map(period => Int(period.length)) }

test "rounds within rounds are written out in order" {
  text = """
    rounds 2
      rounds 2
        work 20s Squats
      rest 1m
    work 5m Stretch
    """
  expect plan_of(text).periods.map(period => "{period.name}: {period.rounds}") == [
    "Squats: Round 1/2 · Round 1/2",
    "Squats: Round 1/2 · Round 2/2",
    "Rest: Round 1/2",
    "Squats: Round 2/2 · Round 1/2",
    "Squats: Round 2/2 · Round 2/2",
    "Rest: Round 2/2",
    "Stretch: ",
  ]
}

test "a ladder grows at each rung, and starts again in each round" {
  expect lengths("ladder 3\n work 20s +10s\n rest 15s") == [20, 15, 30, 15, 40, 15]
  expect lengths("rounds 2\n ladder 2\n  work 20s +10s") == [20, 30, 20, 30]
}

test "a period grows with the nearest ladder around it" {
  expect lengths("ladder 2\n rounds 2\n  work 20s +10s") == [20, 20, 30, 30]
  expect lengths("ladder 2\n ladder 2\n  work 1s +1s\n rest 10s +10s") == [1, 2, 10, 1, 2, 20]
}

test "a circuit has a turn for each station, or for each group if there are more of those" {
  expect lengths("groups Red, Blue\ncircuit A, B, C\n work 9s") == [9, 9, 9]
  expect lengths("groups Red, Blue\nladder 2\n circuit A\n  work 9s +1s") == [9, 9, 10, 10]
}

test "each optional round covers exactly its own periods" {
  planned = plan_of("rounds 2 (last 1 optional)\n rounds 1 (optional)\n  work 5s\n rest 5s")
  expect planned.optional_rounds.map(round => (round.start, round.end)) == [(0, 1), (2, 4), (2, 3)]
}

test "a workout lasts from a second to a day" {
  expect lengths("rounds 24\n work 1h").sum() == 86_400
  expect plan_of("rounds 24\n work 1h\nrest 1s") fails Problem.too_long
  expect plan_of("ladder 2\n work 1s +24h") fails Problem.too_long
  expect plan_of("rounds 9223372036854775807\n work 1m") fails Problem.too_long
  expect plan_of("title Day off") fails Problem.empty
}

test "each optional round has its own label and length, even if it's all that another holds" {
  planned = plan_of("""
    rounds 2 (last 1 optional)
      circuit Mat
        ladder 1 (optional)
          rounds 3
            work 5s
    """)
  rounds = planned.optional_rounds
  expect rounds.map(round => planned.label(round)) == ["Rung 1/1", "Round 2/2", "Rung 1/1"]
  expect planned.full_label(rounds[2]) == "Round 2/2 · Turn 1/1 · Rung 1/1"
  expect rounds.map(round => planned.length(round)) == [15, 15, 15]
  expect rounds[2].is_inside(rounds[1]) and not rounds[1].is_inside(rounds[2])
}
