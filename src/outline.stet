// What a workout means, period by period. This is for proofs alone: plan.stet is proved to agree
// with it, so it mustn't share any of that module's code.
import ./workout { Item, Kind, Repeat, Workout }

pub spec data Turn { stations: List<Text>, number: Int }

pub spec data Period { kind: Kind, name: Text, length: Int, ends_on_key: Bool, turn: Turn? }

// Each optional round is the index of its first period, and the index after its last.
pub spec data Outline { periods: List<Period> = [], optional_rounds: List<(Int, Int)> = [] }

// What surrounds some items. `rung` is that of the nearest ladder, and counts from 0.
pub spec data Setting { group_count: Int, rung: Int = 0, turn: Turn? = none }

spec fn Outline.then(self, later: Outline) -> Outline {
  Outline {
    periods: @periods + later.periods,
    optional_rounds: @optional_rounds + later.optional_rounds,
  }
}

pub spec fn of(written: Workout) -> Outline {
  of_items(written.items, Setting { group_count: written.groups.size }, 0)
}

// Here and below, `start` is the number of periods that come earlier in the workout.
pub spec fn of_items(items: [Item], setting: Setting, start: Int) -> Outline {
  if items.is_empty() { return Outline {} }
  earlier = of_items(items[..items.size - 1], setting, start)
  at = start + earlier.periods.size
  earlier.then(match items[items.size - 1] {
    :activity(line) => Outline {
      periods: [
        Period {
          kind: line.kind,
          name: line.name,
          length: line.length + (line.growth else 0) * setting.rung,
          ends_on_key: line.ends_on_key,
          turn: setting.turn,
        },
      ],
    }
    :repeat(repeat, body) => of_rounds(body, repeat, repeat.count, setting, at)
    :circuit(stations, body) =>
      of_turns(body, stations.keys(), max(stations.size, setting.group_count), setting, at)
  })
}

// The first `count` rounds or rungs.
pub spec fn of_rounds(
  body: [Item],
  repeat: Repeat,
  count: Int,
  setting: Setting,
  start: Int,
) -> Outline {
  if count <= 0 { return Outline {} }
  earlier = of_rounds(body, repeat, count - 1, setting, start)
  at = start + earlier.periods.size
  rung = if repeat.pattern is :ladder { count - 1 } else { setting.rung }
  round = of_items(body, Setting { ..setting, rung }, at)
  if count + repeat.optional <= repeat.count { return earlier.then(round) }
  earlier.then(round).then(Outline { optional_rounds: [(at, at + round.periods.size)] })
}

// The first `count` turns of a circuit.
pub spec fn of_turns(
  body: [Item],
  stations: [Text],
  count: Int,
  setting: Setting,
  start: Int,
) -> Outline {
  if count <= 0 { return Outline {} }
  earlier = of_turns(body, stations, count - 1, setting, start)
  turn = Turn { stations, number: count - 1 }
  earlier.then(of_items(body, Setting { ..setting, turn }, start + earlier.periods.size))
}

// Says for each period whether it's required, which it is unless a round around it is optional.
// This makes no use of spans, so that it can judge them.
pub spec fn required(items: [Item], group_count: Int) -> [Bool] {
  items.flat_map(item => match item {
    :activity(_) => [true]
    :repeat(repeat, body) => {
      round = required(body, group_count)
      times(round, repeat.count - repeat.optional) + times(round.map(_ => false), repeat.optional)
    }
    :circuit(stations, body) => times(required(body, group_count), max(stations.size, group_count))
  })
}

spec fn times(marks: [Bool], count: Int) -> [Bool] {
  if count <= 0 { [] } else { times(marks, count - 1) + marks }
}

// The spans cover exactly the periods that aren't required.
pub spec fn Outline.spares(self, is_required: [Bool], start: Int) -> Bool {
  is_required.size == @periods.size
    and (every round in @optional_rounds { start <= round.0 and round.1 <= start + @periods.size })
    and every i in start..start + @periods.size {
      is_required[i - start] != any round in @optional_rounds { round.0 <= i < round.1 }
    }
}

pub proof fn items_are_spared(items: [Item], setting: Setting, start: Int) {
  claim of_items(items, setting, start).spares(required(items, setting.group_count), start)

  if items.is_empty() { return }
  earlier = items[..items.size - 1]
  items_are_spared(earlier, setting, start)
  at = start + of_items(earlier, setting, start).periods.size
  match items[items.size - 1] {
    :activity(_) => {}
    :repeat(repeat, body) => rounds_are_spared(body, repeat, repeat.count, setting, at)
    :circuit(stations, body) =>
      turns_are_spared(body, stations.keys(), max(stations.size, setting.group_count), setting, at)
  }
}

proof fn rounds_are_spared(body: [Item], repeat: Repeat, count: Int, setting: Setting, start: Int) {
  spec round = required(body, setting.group_count)
  spec kept = min(count, repeat.count - repeat.optional)
  claim of_rounds(body, repeat, count, setting, start)
    .spares(times(round, kept) + times(round.map(_ => false), count - kept), start)

  if count <= 0 { return }
  rounds_are_spared(body, repeat, count - 1, setting, start)
  at = start + of_rounds(body, repeat, count - 1, setting, start).periods.size
  rung = if repeat.pattern is :ladder { count - 1 } else { setting.rung }
  items_are_spared(body, Setting { ..setting, rung }, at)
}

proof fn turns_are_spared(
  body: [Item],
  stations: [Text],
  count: Int,
  setting: Setting,
  start: Int,
) {
  claim of_turns(body, stations, count, setting, start)
    .spares(times(required(body, setting.group_count), count), start)

  if count <= 0 { return }
  turns_are_spared(body, stations, count - 1, setting, start)
  at = start + of_turns(body, stations, count - 1, setting, start).periods.size
  items_are_spared(body, Setting { ..setting, turn: Turn { stations, number: count - 1 } }, at)
}
