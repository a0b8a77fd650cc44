// A workout with its rounds and ladders written out, as one list of periods.
import ./outline { Outline, Setting }
import ./seconds { Length }
import ./stations { Circuit }
import ./workout { Activity, Item, Kind, Repeat, Workout }

// One turn of the plan's circuit at the index `circuit`. Turns count from 0.
pub data Turn { circuit: Size, number: Size }

pub data Period {
  kind: Kind,
  name: Text,
  length: Length,
  ends_on_key: Bool,
  // The rounds that it's in, from the outside in, as in "Round 2/3 · Rung 1/5".
  rounds: Text,
  turn: Turn?,
}

pub fn Period.timing(self) -> Text {
  "{if @ends_on_key { "up to " } else { "" }}{seconds.format(@length)}"
}

// A round, as the periods from `start` up to but not including `end`. Its `depth` is the number of
// rounds and turns around it, which tells it from one of those that has the same periods.
pub data Span { start: Size, end: Size, depth: Size } where start < end

pub fn Span.is_inside(self, outer: Span) -> Bool {
  if @start == outer.start and @end == outer.end { return @depth > outer.depth }
  outer.start <= @start and @end <= outer.end
}

// Whether this is that round, or is around it.
pub fn Span.holds(self, round: Span) -> Bool { round == self or round.is_inside(self) }

// Sorting by this puts rounds in written order.
pub fn Span.order(self) -> (Int, Int, Int) { (@start, -@end, @depth) }

// Rounds are in the order that they begin, and each comes before the ones inside it.
pub spec fn are_in_order(rounds: [Span]) -> Bool {
  every j in 0..rounds.size {
    every i in 0..j {
      rounds[i].start <= rounds[j].start and not rounds[i].is_inside(rounds[j])
    }
  }
}

pub spec fn is_covered(rounds: [Span], index: Int) -> Bool {
  any round in rounds { round.start <= index < round.end }
}

pub data Plan {
  title: Text,
  groups: List<Text>,
  periods: List<Period> = [],
  circuits: List<Circuit> = [],
  // These are in order, with each round before the ones inside it.
  optional_rounds: List<Span> = [],
}

// Returns none if the group has to wait in that turn.
pub fn Plan.station(self, group: Size, turn: Turn) -> Text? {
  @circuits[turn.circuit].station(group, turn.number)
}

const label_separator = " · "

// The round's label after those of the rounds around it, as in "Round 2/3 · Rung 1/5".
pub fn Plan.full_label(self, round: Span) -> Text { @labels(round).join(label_separator) }

pub fn Plan.label(self, round: Span) -> Text { @labels(round)[round.depth] }

fn Plan.labels(self, round: Span) -> List<Str> {
  @periods[round.start].rounds.split_text(label_separator).first_items(round.depth + 1)
}

// As it's written, with every round inside it.
pub fn Plan.length(self, round: Span) -> Int {
  @periods[round.start..round.end].sum(period => period.length)
}

spec fn Span.bounds(self) -> (Int, Int) { (@start, @end) }

spec fn is_same_turn(circuits: [Circuit], turn: Turn?, written: outline.Turn?) -> Bool {
  at = turn else return written is none
  written is some(meant)
    and at.number == meant.number
    and at.circuit < circuits.size
    and circuits[at.circuit].stations == meant.stations
}

spec fn Period.is_as_written(self, circuits: [Circuit], written: outline.Period) -> Bool {
  @kind == written.kind
    and @name == written.name
    and @length == written.length
    and @ends_on_key == written.ends_on_key
    and is_same_turn(circuits, @turn, written.turn)
}

// The plan has the periods that the coach wrote, in order. Each of its spans is exactly one round
// that's marked optional, and each such round has a span.
pub spec fn Plan.is_as_written(self, written: Workout) -> Bool {
  meant = outline.of(written)
  @groups == written.groups
    and (every circuit in @circuits { circuit.group_count == @groups.size })
    and @periods.size == meant.periods.size
    and (every i, period in @periods { period.is_as_written(@circuits, meant.periods[i]) })
    and is_permutation(@optional_rounds.map(round => round.bounds()), meant.optional_rounds)
}

// A period is in no span if it's required, and otherwise it's in one.
pub proof fn spans_are_optional(written: Workout, planned: Plan, index: Size) {
  require planned.is_as_written(written)

  spec is_required = outline.required(written.items, written.groups.size)
  claim is_required.size == planned.periods.size
  claim if index < is_required.size {
    is_required[index] != any round in planned.optional_rounds { round.start <= index < round.end }
  }

  outline.items_are_spared(written.items, Setting { group_count: written.groups.size }, 0)
}

pub table Problem | message: LogLine {
  empty           | "the workout has no work or rest in it"
  too_long        | "the workout lasts more than 24 hours"
}

pub fn expand(written: Workout) -> Plan {
  claim if succeeds { are_in_order(result.optional_rounds) }
  claim if succeeds { result.is_as_written(written) }

  if written.items.is_empty() { fail Problem.empty }
  var builder = Builder { plan: Plan { title: written.title, groups: written.groups } }
  builder.add_items(written.items, Position {})
  builder.plan.optional_rounds.sort_by(round => round.order())
  builder.plan
}

// Where the expansion has got to. `rung` is that of the nearest ladder, and counts from 0.
type Position { rounds: Text = "", depth: Size = 0, rung: Int = 0, turn: Turn? = none }

fn Position.inside(self, unit: Str, index: Int, count: Int) -> Position {
  separator = if @rounds.is_empty() { "" } else { label_separator }
  Position { ..self, rounds: "{@rounds}{separator}{unit} {index + 1}/{count}", depth: @depth + 1 }
}

// Every round adds at least a second to `total`, so its limit also stops a count of billions.
type Builder { plan: Plan, total: Int = 0 }

spec fn Plan.has_turn(self, turn: Turn?) -> Bool {
  if turn is some(at) { at.circuit < @circuits.size } else { true }
}

spec fn Plan.setting(self, position: Position) -> Setting {
  setting = Setting { group_count: @groups.size, rung: position.rung }
  turn = position.turn else return setting
  circuit = @circuits.get(turn.circuit) else return setting
  Setting { ..setting, turn: outline.Turn { stations: circuit.stations, number: turn.number } }
}

// This plan is the `earlier` one, followed by what's `added`.
spec fn Plan.extends(self, earlier: Plan, added: Outline) -> Bool {
  @groups == earlier.groups
    and earlier.circuits.is_prefix_of(@circuits)
    and (every i in earlier.circuits.size..@circuits.size {
      @circuits[i].group_count == @groups.size
    })
    and earlier.periods.is_prefix_of(@periods)
    and @periods.size == earlier.periods.size + added.periods.size
    and (every i, written in added.periods {
      @periods[earlier.periods.size + i].is_as_written(@circuits, written)
    })
    and @optional_rounds.map(round => round.bounds())
      == earlier.optional_rounds.map(round => round.bounds()) + added.optional_rounds
}

fn Builder.add_items(edit self, items: [Item], position: Position) {
  proved require @plan.has_turn(position.turn)
  spec before = old @plan
  spec setting = before.setting(position)
  claim if succeeds {
    @plan.extends(before, outline.of_items(items, setting, before.periods.size))
  }

  for at, item in items {
    invariant @plan.extends(before, outline.of_items(items[..at], setting, before.periods.size))

    match item {
      :activity(activity) => @add_period(activity, position)
      :repeat(repeat, body) => @add_rounds(repeat, body, position)
      :circuit(names, body) => @add_circuit(Circuit.new(names, @plan.groups.size), body, position)
    }
  }
}

fn Builder.add_period(edit self, activity: Activity, position: Position) {
  grown = activity.length + (activity.growth else 0) * position.rung
  length = Length.of(grown) else fail Problem.too_long
  @total += length
  if @total > seconds.per_day { fail Problem.too_long }
  @plan.periods.push(Period {
    kind: activity.kind,
    name: activity.name,
    length,
    ends_on_key: activity.ends_on_key,
    rounds: position.rounds,
    turn: position.turn,
  })
}

fn Builder.add_rounds(edit self, repeat: Repeat, body: [Item], position: Position) {
  proved require @plan.has_turn(position.turn)
  spec before = old @plan
  spec setting = before.setting(position)
  claim if succeeds {
    @plan.extends(
      before,
      outline.of_rounds(body, repeat, repeat.count, setting, before.periods.size),
    )
  }

  for index in 0..repeat.count {
    // The rounds so far are written out, and those that are optional have their spans.
    invariant @plan.extends(
      before,
      outline.of_rounds(body, repeat, index, setting, before.periods.size),
    )

    var inner = position.inside(repeat.pattern.unit, index, repeat.count)
    if repeat.pattern is :ladder { inner.rung = index }
    start = @plan.periods.size
    @add_items(body, inner)
    if index >= repeat.count - repeat.optional {
      @plan.optional_rounds.push(Span { start, end: @plan.periods.size, depth: position.depth })
    }
  }
}

fn Builder.add_circuit(edit self, circuit: Circuit, body: [Item], position: Position) {
  proved require circuit.group_count == @plan.groups.size
  spec before = old @plan
  spec setting = before.setting(position)
  claim if succeeds {
    @plan.extends(
      before,
      outline.of_turns(body, circuit.stations, circuit.turn_count(), setting, before.periods.size),
    )
  }

  index = @plan.circuits.size
  @plan.circuits.push(circuit)
  for number in 0..circuit.turn_count() {
    invariant @plan.extends(
      before,
      outline.of_turns(body, circuit.stations, number, setting, before.periods.size),
    )

    var inner = position.inside("Turn", number, circuit.turn_count())
    inner.turn = Turn { circuit: index, number }
    @add_items(body, inner)
  }
}
