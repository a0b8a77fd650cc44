// Where each group is, and where it goes next.
import ./plan { Period, Plan, Turn }
import ./session { Session }

pub type Place = station(Text) | waiting | together

// `to` is none if the group stays where it is.
pub data Move { group: Text, from: Place, to: Place? }

spec fn Move.destination(self) -> Place { @to else @from }

spec fn Place.station_name(self) -> Text? {
  if self is :station(name) { name } else { none }
}

spec fn are_one_station(a: Place, b: Place) -> Bool { a is :station(_) and a == b }

// Whether this is the first work to be run at all or after a rest, or else the first in another
// turn.
spec fn is_next_stop(class: Session, index: Int) -> Bool {
  is_stop(class, index) and every earlier in class.next..index { not is_stop(class, earlier) }
}

spec fn is_stop(class: Session, index: Int) -> Bool {
  period = class.plan.periods.get(index) else return false
  period.kind is :work
    and not class.dropped.covers[index]
    and if class.current is some(entry) {
      entry.kind is :rest or period.turn != class.plan.periods[entry.index].turn
    } else {
      not class.has_started()
    }
}

// There are no moves while the class is together and no circuit is coming up.
pub fn list(class: Session) -> List<Move> {
  claim result.is_empty() or result.map(move => move.group) == class.plan.groups

  // No two groups are shown at one station, or will be at one once they've done as they're told.
  claim every j in 0..result.size {
    every i in 0..j {
      not are_one_station(result[i].from, result[j].from)
        and not are_one_station(result[i].destination(), result[j].destination())
    }
  }

  // During a circuit's work, each group is shown the station that the plan gives it.
  claim if class.current is some(entry)
      and entry.kind is :work
      and class.plan.periods[entry.index].turn is some(turn) {
    result.size == class.plan.groups.size and every group, move in result {
      move.from.station_name() == class.plan.station(group, turn)
    }
  }

  // It's sent to the station that it will then be shown at.
  claim every index in class.next..class.plan.periods.size {
    if is_next_stop(class, index) and class.plan.periods[index].turn is some(turn) {
      result.size == class.plan.groups.size and every group, move in result {
        move.destination().station_name() == class.plan.station(group, turn)
      }
    }
  }

  // Before the start, nobody is sent anywhere unless the first work is in a circuit.
  claim if not class.has_started() and not result.is_empty() {
    any index, period in class.plan.periods {
      is_next_stop(class, index) and period.turn is not none
    }
  }

  here = class.latest_work()?.turn
  there = if next_stop(class, here) is some(period) { period.turn } else { here }
  var moves = List<Move>()
  if here is none and there is none { return moves }

  for index, group in class.plan.groups {
    from = place(class.plan, index, here)
    to = place(class.plan, index, there)
    moves.push(Move { group, from, to: if to == from { none } else { to } })
  }

  moves
}

// People walk to where the screen points before the start and during a rest, so then it has to be
// the very next work. While they work, it can look ahead to their next change of station.
fn next_stop(class: Session, here: Turn?) -> Period? {
  is_working = class.is_working()
  class.first_ahead(period => period.kind is :work and (not is_working or period.turn != here))
}

fn place(planned: Plan, group: Size, at: Turn?) -> Place {
  turn = at else return :together
  name = planned.station(group, turn) else return :waiting
  :station(name)
}
