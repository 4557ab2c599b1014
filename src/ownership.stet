// The suggested ownership split, which everyone on the team sees.
import server/backend { User }
import ../share/contribution { Points }
import ../share/rates { Kind }
import ../share/split { color_count }
import ./access
import ./entry { Tally }
import ./snapshots { Snapshot, is_timeline, snapshots_of }
import ./state { State }

// `waiting` is what the founder's unvouched entries would add, apart from questioned ones. `color`
// is their place in the list, so that advisers and invitations use none up.
pub data Standing {
  key id: Text,
  name: Text,
  color: Int,
  points: Points,
  from_hours: Points,
  from_spending: Points,
  from_equipment: Points,
  waiting: Points,
}

// There's a snapshot for each day on which anyone's points changed.
pub data Timeline { founders: List<Standing>, snapshots: List<Snapshot> }

export query standings(user: User, db: State) -> List<Standing> {
  claim succeeds and is_split(result, db, db.every_tally()) and can_be_told_apart(result, db)

  everyone(db, access.tallies(db, user))
}

export query timeline(user: User, db: State) -> Timeline {
  claim succeeds and is_split(result.founders, db, db.every_tally())
  claim succeeds and can_be_told_apart(result.founders, db)
  claim succeeds
    and is_timeline(result.snapshots, db.every_tally(), result.founders.map(founder => founder.id))

  tallies = access.tallies(db, user)
  founders = everyone(db, tallies)
  founder_ids = founders.map(founder => founder.id)
  Timeline { founders, snapshots: snapshots_of(tallies, founder_ids) }
}

// Each founder who has an entry is listed once, with the points of all their entries.
spec fn is_split(founders: [Standing], db: State, tallies: [Tally]) -> Bool {
  (every founder in founders { adds_up(founder, tallies) })
    and (every tally in tallies {
      if db.names.has(tally.founder_id) { is_listed(founders, tally.founder_id) }
    })
    and every j in 0..founders.size {
      every i in 0..j { founders[i].id != founders[j].id }
    }
}

// Each founder is under their own name, and a color only comes again once all have been used.
spec fn can_be_told_apart(founders: [Standing], db: State) -> Bool {
  every j, founder in founders {
    founder.name == db.name_of(founder.id) and every i in 0..j {
      j - i >= color_count or founders[i].color % color_count != founder.color % color_count
    }
  }
}

spec fn is_listed(founders: [Standing], id: Str) -> Bool {
  any founder in founders { founder.id == id }
}

spec fn adds_up(founder: Standing, tallies: [Tally]) -> Bool {
  own = tallies.filter(tally => tally.founder_id == founder.id)
  founder.points == own.sum(tally => tally.points)
    and founder.waiting == own.sum(tally => tally.waiting)
}

// Everyone who has logged anything, in the order they joined.
fn everyone(db: State, tallies: [Tally]) -> List<Standing> {
  claim is_split(result, db, tallies)
  claim can_be_told_apart(result, db)

  ids = db.names.all().keys()
  var found = List<Standing>()
  for position, id in ids {
    invariant every tally in tallies {
      if ids[..position].has(tally.founder_id) { is_listed(found, tally.founder_id) }
    }

    invariant every place, founder in found {
      founder.color == place and founder.name == db.name_of(founder.id)
    }

    invariant every founder in found { ids[..position].has(founder.id) }
    invariant every j in 0..found.size {
      every i in 0..j { found[i].id != found[j].id }
    }

    if tallies.any(tally => tally.founder_id == id) {
      found.push(standing(tallies, id, db.name_of(id), color: found.size))
    }
  }

  found
}

fn standing(tallies: [Tally], id: Str, name: Str, color: Int) -> Standing {
  claim (result.id, result.name, result.color) == (id, name, color) and adds_up(result, tallies)

  own = tallies.filter(tally => tally.founder_id == id)
  Standing {
    id,
    name,
    color,
    points: own.sum(tally => tally.points),
    from_hours: points_from(own, :hours),
    from_spending: points_from(own, :spending),
    from_equipment: points_from(own, :equipment),
    waiting: own.sum(tally => tally.waiting),
  }
}

fn points_from(tallies: [Tally], kind: Kind) -> Points {
  tallies.filter(tally => tally.kind == kind).sum(tally => tally.points)
}
