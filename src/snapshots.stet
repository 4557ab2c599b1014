// The points that the chart is drawn from, day by day.
import time { Date }
import ../share/contribution { Points }
import ./entry { Tally }

// Each founder's points at the end of a day, in the order of the standings.
pub data Snapshot { day: Date, points: List<Points> }

// The chart's points on each day are those of the founder's entries on that day, and it has a
// snapshot for every day on which they move.
pub spec fn is_timeline(snapshots: [Snapshot], tallies: [Tally], founder_ids: [Text]) -> Bool {
  are_in_order(snapshots)
    and (every snapshot in snapshots {
      snapshot.points.size == founder_ids.size and every founder, id in founder_ids {
        snapshot.points[founder].units == units_of(tallies, id, snapshot.day)
      }
    })
    and every tally in tallies {
      every movement in tally.movements { has_day(snapshots, movement.day) }
    }
}

spec fn are_distinct(ids: [Text]) -> Bool {
  every j in 0..ids.size {
    every i in 0..j { ids[i] != ids[j] }
  }
}

spec fn are_in_order(snapshots: [Snapshot]) -> Bool {
  every j in 0..snapshots.size {
    every i in 0..j { snapshots[i].day < snapshots[j].day }
  }
}

spec fn has_day(snapshots: [Snapshot], day: Date) -> Bool {
  any snapshot in snapshots { snapshot.day == day }
}

spec fn units_of(tallies: [Tally], id: Str, day: Date) -> Int {
  tallies.sum(tally => if tally.founder_id == id {
    entry.units_by(tally.movements, day)
  } else {
    0
  })
}

pub fn snapshots_of(tallies: [Tally], founder_ids: [Text]) -> List<Snapshot> {
  proved require are_distinct(founder_ids)
  claim is_timeline(result, tallies, founder_ids)

  steps = steps_of(tallies, founder_ids)
  running_totals(steps.sorted_by(step => step.day), founder_ids.size)
}

// A movement, with its founder's position in the standings.
data Step { founder: Size, day: Date, points: Points }

spec fn units_after(steps: [Step], founder: Int, day: Date) -> Int {
  steps.sum(step => if step.founder == founder and step.day <= day { step.points.units } else { 0 })
}

fn steps_of(tallies: [Tally], founder_ids: [Text]) -> List<Step> {
  proved require are_distinct(founder_ids)
  claim every founder, id in founder_ids {
    every day: Date {
      units_after(result, founder, day) == units_of(tallies, id, day)
    }
  }

  claim every tally in tallies {
    every movement in tally.movements {
      any step in result { step.day == movement.day }
    }
  }

  var steps = List<Step>()
  for done, tally in tallies {
    invariant every founder, id in founder_ids {
      every day: Date {
        units_after(steps, founder, day) == units_of(tallies[..done], id, day)
      }
    }

    own = founder_ids.find(tally.founder_id) else panic("every account has a name")
    steps.append(tally.movements.map(movement => Step {
      founder: own,
      day: movement.day,
      points: movement.points,
    }))
  }

  steps
}

fn running_totals(steps: [Step], founder_count: Size) -> List<Snapshot> {
  proved require every j in 0..steps.size {
    every i in 0..j { steps[i].day <= steps[j].day }
  }

  claim are_in_order(result) and every step in steps { has_day(result, step.day) }
  claim every snapshot in result {
    snapshot.points.size == founder_count and is_total(snapshot.points, steps, snapshot.day)
  }

  var points = List<Points>.filled(founder_count, 0), snapshots = List<Snapshot>()
  for done, step in steps {
    invariant points.size == founder_count
    invariant every day: Date {
      if done == 0 or steps[done - 1].day <= day { is_total(points, steps[..done], day) }
    }

    invariant every snapshot in snapshots {
      done > 0
        and snapshot.day <= steps[done - 1].day
        and snapshot.points.size == founder_count
        and is_total(snapshot.points, steps[..done], snapshot.day)
    }

    invariant are_in_order(snapshots)
    invariant every earlier in steps[..done] { has_day(snapshots, earlier.day) }

    points[step.founder] += step.points
    if snapshots.last()?.day == step.day { _ = snapshots.pop() }
    snapshots.push(Snapshot { day: step.day, points })
  }

  snapshots
}

spec fn is_total(points: [Points], steps: [Step], day: Date) -> Bool {
  every founder, own in points { own.units == units_after(steps, founder, day) }
}
