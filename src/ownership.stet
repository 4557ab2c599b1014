// The suggested ownership split, which everyone on the team sees.
import server/backend { User }
import ../share/contribution { Points }
import ../share/rates { Kind }
import ./access
import ./entry { Tally }
import ./state { State }

// `waiting` is what the founder's unvouched entries would add. `color` stays the same as other
// founders are added.
pub data Standing {
  key id: Text,
  name: Text,
  color: Int,
  points: Points,
  from_hours: Points,
  from_spending: Points,
  from_equipment: Points,
  waiting: Points,
}

// Everyone who has logged anything, in the order they joined.
export query standings(user: User, db: State) -> List<Standing> {
  tallies = access.tallies(db, user)
  var found = List<Standing>()
  for position, id in db.names.all().keys() {
    if tallies.any(tally => tally.founder_id == id) {
      found.push(standing(tallies, id, db.name_of(id), color: position))
    }
  }

  found
}

fn standing(tallies: [Tally], id: Str, name: Str, color: Int) -> Standing {
  claim result.points == tallies.filter(tally => tally.founder_id == id).sum(tally => tally.points)

  own = tallies.filter(tally => tally.founder_id == id)
  Standing {
    id,
    name,
    color,
    points: own.sum(tally => tally.points),
    from_hours: points_from(own, :hours),
    from_spending: points_from(own, :spending),
    from_equipment: points_from(own, :equipment),
    waiting: own.sum(tally => tally.waiting),
  }
}

fn points_from(tallies: [Tally], kind: Kind) -> Points {
  tallies.filter(tally => tally.kind == kind).sum(tally => tally.points)
}
