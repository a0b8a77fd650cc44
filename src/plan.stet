// A workout with its rounds and ladders written out, as one list of periods.
import ./seconds { Length }
import ./stations { Circuit }
import ./workout { Activity, Item, Kind, Repeat, Workout }

// One turn of the plan's circuit at the index `circuit`. Turns count from 0.
pub data Turn { circuit: Size, number: Size }

pub data Period {
  kind: Kind,
  name: Text,
  length: Length,
  ends_on_key: Bool,
  // The rounds that it's in, from the outside in, as in "Round 2/3 · Rung 1/5".
  rounds: Text,
  turn: Turn?,
}

pub fn Period.timing(self) -> Text {
  "{if @ends_on_key { "up to " } else { "" }}{seconds.format(@length)}"
}

// A round, as the periods from `start` up to but not including `end`.
pub data Span { start: Size, end: Size } where start < end

pub spec fn Span.is_inside(self, outer: Span) -> Bool {
  self != outer and outer.start <= @start and @end <= outer.end
}

// Rounds are in the order that they begin, and each comes before the ones inside it.
pub spec fn are_in_order(rounds: [Span]) -> Bool {
  every j in 0..rounds.size {
    every i in 0..j {
      rounds[i].start <= rounds[j].start and not rounds[i].is_inside(rounds[j])
    }
  }
}

pub data Plan {
  title: Text,
  groups: List<Text>,
  periods: List<Period> = [],
  circuits: List<Circuit> = [],
  // These are in order, with each round before the ones inside it.
  optional_rounds: List<Span> = [],
}

// Returns none if the group has to wait in that turn.
pub fn Plan.station(self, group: Size, turn: Turn) -> Text? {
  @circuits[turn.circuit].station(group, turn.number)
}

pub table Problem | message: LogLine {
  empty           | "the workout has no work or rest in it"
  too_long        | "the workout lasts more than 24 hours"
}

pub fn expand(written: Workout) -> Plan {
  claim if succeeds { are_in_order(result.optional_rounds) }

  if written.items.is_empty() { fail Problem.empty }
  var builder = Builder { plan: Plan { title: written.title, groups: written.groups } }
  builder.add_items(written.items, Position {})
  builder.plan.optional_rounds.sort_by(round => (round.start, -round.end))
  builder.plan
}

// Where the expansion has got to. `rung` is that of the nearest ladder, and counts from 0.
type Position { rounds: Text = "", rung: Int = 0, turn: Turn? = none }

fn Position.inside(self, unit: Str, index: Int, count: Int) -> Position {
  separator = if @rounds.is_empty() { "" } else { " · " }
  Position { ..self, rounds: "{@rounds}{separator}{unit} {index + 1}/{count}" }
}

// Every round adds at least a second to `total`, so its limit also stops a count of billions.
type Builder { plan: Plan, total: Int = 0 }

fn Builder.add_items(edit self, items: [Item], position: Position) {
  for item in items {
    match item {
      :activity(activity) => @add_period(activity, position)
      :repeat(repeat, body) => @add_rounds(repeat, body, position)
      :circuit(names, body) => @add_circuit(Circuit.new(names, @plan.groups.size), body, position)
    }
  }
}

fn Builder.add_period(edit self, activity: Activity, position: Position) {
  grown = activity.length + (activity.growth else 0) * position.rung
  length = Length.of(grown) else fail Problem.too_long
  @total += length
  if @total > seconds.per_day { fail Problem.too_long }
  @plan.periods.push(Period {
    kind: activity.kind,
    name: activity.name,
    length,
    ends_on_key: activity.ends_on_key,
    rounds: position.rounds,
    turn: position.turn,
  })
}

fn Builder.add_rounds(edit self, repeat: Repeat, body: [Item], position: Position) {
  for index in 0..repeat.count {
    var inner = position.inside(repeat.pattern.unit, index, repeat.count)
    if repeat.pattern is :ladder { inner.rung = index }
    start = @plan.periods.size
    @add_items(body, inner)
    if index >= repeat.count - repeat.optional {
      @plan.optional_rounds.push(Span { start, end: @plan.periods.size })
    }
  }
}

fn Builder.add_circuit(edit self, circuit: Circuit, body: [Item], position: Position) {
  index = @plan.circuits.size
  @plan.circuits.push(circuit)
  for number in 0..circuit.turn_count() {
    var inner = position.inside("Turn", number, circuit.turn_count())
    inner.turn = Turn { circuit: index, number }
    @add_items(body, inner)
  }
}
