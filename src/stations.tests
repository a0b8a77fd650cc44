// Returns a line for each turn, with each group's station, or a dash if it's waiting.
fn rota(stations: List<Text>, group_count: Size) -> List<Text> {
  circuit = Circuit.new(Set.of(stations), group_count)
  List.filled_by(circuit.turn_count(), turn => {
    List.filled_by(group_count, group => circuit.station(group, turn) else "-").join("")
  })
}

expect rota(["A", "B", "C"], 3) == ["ABC", "BCA", "CAB"]
expect rota(["A", "B", "C"], 2) == ["AB", "BC", "CA"]
expect rota(["A", "B"], 4) == ["AB--", "B--A", "--AB", "-AB-"]
