// Where each group is, and where it goes next.
import ./plan { Period, Plan, Turn }
import ./session { Session }

pub type Place = station(Text) | waiting | together

// `to` is none if the group stays where it is.
pub data Move { group: Text, from: Place, to: Place? }

// There are no moves while the class is together and no circuit is coming up.
pub fn list(class: Session) -> List<Move> {
  here = class.latest_work()?.turn
  there = if next_stop(class, here) is some(period) { period.turn } else { here }
  var moves = List<Move>()
  if here is none and there is none { return moves }

  for index, group in class.plan.groups {
    from = place(class.plan, index, here)
    to = place(class.plan, index, there)
    moves.push(Move { group, from, to: if to == from { none } else { to } })
  }

  moves
}

// People walk to where the screen points during a rest, so then it has to be the very next work.
// While they work, it can look ahead to their next change of station.
fn next_stop(class: Session, here: Turn?) -> Period? {
  is_resting = class.current?.kind == :rest
  class.first_ahead(period => period.kind is :work and (is_resting or period.turn != here))
}

fn place(planned: Plan, group: Size, at: Turn?) -> Place {
  turn = at else return :together
  name = planned.station(group, turn) else return :waiting
  :station(name)
}
