// Which station each group is at, for each turn of a circuit.
//
// The groups stand in a ring, one behind another, and all move one place at each turn. The stations
// are the ring's first places. If there are more groups than stations, the others are for waiting.

pub type Circuit { pub readonly stations: List<Text>, pub readonly group_count: Size }
  claim every i in 0..@stations.size {
    every j in 0..i { @stations[i] != @stations[j] }
  }

pub fn Circuit.new(stations: Set<Text>, group_count: Size) -> Circuit {
  Circuit { stations: stations.keys(), group_count }
}

pub fn Circuit.turn_count(self) -> Size { max(@stations.size, @group_count) }

// Returns none if the group has to wait in this turn.
pub fn Circuit.station(self, group: Size, turn: Size) -> Text? {
  require group < @group_count, turn < @turn_count()

  steps = group + turn
  place = if steps < @turn_count() { steps } else { steps - @turn_count() }
  @stations.get(place)
}

pub proof fn no_station_is_shared(circuit: Circuit, group: Size, other: Size, turn: Size) {
  require group < circuit.group_count, other < circuit.group_count, turn < circuit.turn_count()
  claim if group != other and circuit.station(group, turn) is not none {
    circuit.station(group, turn) != circuit.station(other, turn)
  }
}

pub proof fn no_station_is_missed(circuit: Circuit, group: Size, place: Size) {
  require group < circuit.group_count, place < circuit.stations.size
  claim any turn in 0..circuit.turn_count() {
    circuit.station(group, turn) == some(circuit.stations[place])
  }

  arrival = if place >= group { place - group } else { place - group + circuit.turn_count() }
  prove circuit.station(group, arrival) == some(circuit.stations[place])
}
