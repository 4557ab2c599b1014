import server/scenarios { TestClient }
import ./entries { details, put_in, seen }
import ./main { play }
import ./owed { Team, after_adas_week }
import ./vouching { vouched }

// The texts are ids, and `firmware` is in the order of the days.
pub data MonthEnd {
  team: Team,
  firmware: List<Text>,
  diodes: Text,
  boards: Text,
  lenses: Text,
  optics: Text,
  scope: Text,
}

// Boards is questioned, Lenses is vouched for, and Optics may be a copy of it. The other 32 of Bo's
// and Cy's entries are waiting.
pub fn month_end() -> MonthEnd {
  team = after_adas_week()
  Team { bo, cy, .. } = team
  firmware = List.filled_by(30, i => {
    bo.send(Server.entries.log(put_in(:hours, 8, "2027-01-{(i + 1).zero_pad(2)}", "Firmware")))
  })

  diodes = bo.send(Server.entries.log(put_in(:spending, 500, "2026-05-04", "Diodes")))
  boards = bo.send(Server.entries.log(put_in(:spending, 300, "2026-09-10", "Boards")))
  ask_about(cy, boards)
  lenses = vouched(bo, cy, put_in(:spending, 100, "2027-02-10", "Lenses"))
  optics = bo.send(Server.entries.log(put_in(:spending, 100, "2027-02-10", "Optics")))
  scope = cy.send(Server.entries.log(put_in(:equipment, 900, "2027-02-24", "Scope")))
  MonthEnd { team, firmware, diodes, boards, lenses, optics, scope }
}

fn ask_about(founder: TestClient, id: Str) {
  founder.send(Server.vouching.question(seen(founder, id), "What was it for?"))
}

fn asked(founder: TestClient, search: Str = "", filter: Str = "") -> Batch {
  founder.send(Server.bulk_vouching.preview(Query { search, filter }))
}

fn people(batch: Batch) -> List<(Text, Int, Points)> {
  batch.people.map(it => (it.founder, it.entry_count, it.points))
}

fn left(batch: Batch) -> (Int, Int, Int) { (batch.questioned, batch.possible_copies, batch.own) }

test "the question covers what the search and filters find, whatever the page or the order"
    with scenarios {
  play(() => {
    MonthEnd { team, firmware, diodes, scope, .. } = month_end()
    all = asked(team.ada)
    expect all.entries.map(it => it.id) == firmware + [diodes, scope]
    expect people(all) == [("Bo", 31, 14_000), ("Cy", 1, 900)] and left(all) == (1, 1, 0)

    last_page = Query { search: "FIRM bo", sort: "points", page: 6, page_size: 5 }
    paged = team.ada.send(Server.bulk_vouching.preview(last_page))
    expect paged.entries.map(it => it.id) == firmware and left(paged) == (0, 0, 0)

    questioned = asked(team.ada, filter: "status:questioned")
    expect questioned.entries.is_empty() and left(questioned) == (1, 0, 0)
    for nothing in [asked(team.ada, filter: "status:vouched"), asked(team.ada, "lidar")] {
      expect nothing.entries.is_empty() and nothing.people.is_empty() and left(nothing) == (0, 0, 0)
    }
  })
}

test "an entry that's left is counted once, under its first reason" with scenarios {
  play(() => {
    MonthEnd { team, optics, .. } = month_end()
    bos = asked(team.bo)
    expect people(bos) == [("Cy", 1, 900)] and left(bos) == (1, 1, 31)

    ask_about(team.cy, optics)
    expect left(asked(team.ada)) == (2, 0, 0) and left(asked(team.bo)) == (2, 0, 31)

    // Neither of these is vouched for, so each is a possible copy of the other.
    _ = team.cy.send(Server.entries.log(put_in(:equipment, 900, "2027-02-24", "Scope")))
    expect asked(team.bo).entries.is_empty() and left(asked(team.bo)) == (2, 2, 31)
  })
}
