// Workouts that tests on more than one subject use.
pub const opening_circuit = "circuit Row, Ski\n work 10s"

pub const optional_row = "work 3m Jog\nrounds 1 (optional)\n work 4m Row\nwork 1m Stretch"

pub const nested_bike = """
  rounds 1 (optional)
    work 4m Row
  rounds 1 (optional)
    work 2m Ski
    rounds 1 (optional)
      work 3m Bike
  work 1m Stretch
  """

pub const five_rounds = "rounds 5 (last 3 optional)\n work 40s Squats\n rest 20s"
