// The suggested ownership split, which everyone on the team sees.
import time { Date }
import server/backend { User }
import ../share/contribution { Points }
import ../share/rates { Kind }
import ./access
import ./entry { Tally }
import ./state { State }

// `waiting` is what the founder's unvouched entries would add. `color` stays the same as other
// founders are added.
pub data Standing {
  key id: Text,
  name: Text,
  color: Int,
  points: Points,
  from_hours: Points,
  from_spending: Points,
  from_equipment: Points,
  waiting: Points,
}

// Each founder's points at the end of a day, in the order of the standings.
pub data Snapshot { day: Date, points: List<Points> }

// There's a snapshot for each day on which anyone's points changed.
pub data Timeline { founders: List<Standing>, snapshots: List<Snapshot> }

export query standings(user: User, db: State) -> List<Standing> {
  everyone(db, access.tallies(db, user))
}

export query timeline(user: User, db: State) -> Timeline {
  tallies = access.tallies(db, user)
  founders = everyone(db, tallies)
  snapshots = snapshots_of(tallies, founders.map(founder => founder.id))
  Timeline { founders, snapshots }
}

// Everyone who has logged anything, in the order they joined.
fn everyone(db: State, tallies: [Tally]) -> List<Standing> {
  var found = List<Standing>()
  for position, id in db.names.all().keys() {
    if tallies.any(tally => tally.founder_id == id) {
      found.push(standing(tallies, id, db.name_of(id), color: position))
    }
  }

  found
}

fn standing(tallies: [Tally], id: Str, name: Str, color: Int) -> Standing {
  claim result.points == tallies.filter(tally => tally.founder_id == id).sum(tally => tally.points)

  own = tallies.filter(tally => tally.founder_id == id)
  Standing {
    id,
    name,
    color,
    points: own.sum(tally => tally.points),
    from_hours: points_from(own, :hours),
    from_spending: points_from(own, :spending),
    from_equipment: points_from(own, :equipment),
    waiting: own.sum(tally => tally.waiting),
  }
}

fn points_from(tallies: [Tally], kind: Kind) -> Points {
  tallies.filter(tally => tally.kind == kind).sum(tally => tally.points)
}

fn snapshots_of(tallies: [Tally], founder_ids: [Text]) -> List<Snapshot> {
  movements = tallies.flat_map(tally => {
    founder = founder_ids.find(tally.founder_id) else panic("every account has a name")
    tally.movements.map(movement => (founder, movement))
  })

  var points = List<Points>.filled(founder_ids.size, 0), snapshots = List<Snapshot>()
  for (founder, movement) in movements.sorted_by(((_, movement)) => movement.day) {
    points[founder] += movement.points
    if snapshots.last()?.day == movement.day { _ = snapshots.pop() }
    snapshots.push(Snapshot { day: movement.day, points })
  }

  snapshots
}
