import tasks
import server/scenarios { TestClient, anonymous, kill, start, wait }
import ./entries { change_amount, details, put_in, seen }
import ./main { play }
import ./owed { Team, after_adas_week }
import ./periods { bos_points }
import ./receipts { attach_file }
import ./vouching { vouched }
import ./history
import ./people

// The texts are ids, and `firmware` is in the order of the days.
pub data MonthEnd {
  team: Team,
  firmware: List<Text>,
  diodes: Text,
  boards: Text,
  lenses: Text,
  optics: Text,
  scope: Text,
}

// Boards is questioned, Lenses is vouched for, and Optics may be a copy of it. The other 32 of Bo's
// and Cy's entries are waiting.
pub fn month_end() -> MonthEnd {
  team = after_adas_week()
  Team { bo, cy, .. } = team
  firmware = List.filled_by(30, i => {
    bo.send(Server.entries.log(put_in(:hours, 8, "2027-01-{(i + 1).zero_pad(2)}", "Firmware")))
  })

  diodes = bo.send(Server.entries.log(put_in(:spending, 500, "2026-05-04", "Diodes")))
  boards = bo.send(Server.entries.log(put_in(:spending, 300, "2026-09-10", "Boards")))
  ask_about(cy, boards)
  lenses = vouched(bo, cy, put_in(:spending, 100, "2027-02-10", "Lenses"))
  optics = bo.send(Server.entries.log(put_in(:spending, 100, "2027-02-10", "Optics")))
  scope = cy.send(Server.entries.log(put_in(:equipment, 900, "2027-02-24", "Scope")))
  MonthEnd { team, firmware, diodes, boards, lenses, optics, scope }
}

fn ask_about(founder: TestClient, id: Str) {
  founder.send(Server.vouching.question(seen(founder, id), "What was it for?"))
}

fn asked(founder: TestClient, search: Str = "", filter: Str = "") -> Batch {
  founder.send(Server.bulk_vouching.preview(Query { search, filter }))
}

fn say_yes(founder: TestClient, batch: Batch) -> Int {
  founder.send(Server.bulk_vouching.vouch(batch.entries))
}

fn voucher(reader: TestClient, id: Str) -> Text? { details(reader, id).vouch?.by }

// Who is named in each line of the entry's history that's for a vouch.
fn vouch_lines(reader: TestClient, id: Str) -> List<Text> {
  reader.send(Server.history.of_entry(id))
    .filter(line => line.about is :entry(about) and about.deed is :vouched)
    .filter_map(line => copy line.by)
}

fn people(batch: Batch) -> List<(Text, Int, Points)> {
  batch.people.map(it => (it.founder, it.entry_count, it.points))
}

fn left(batch: Batch) -> (Int, Int, Int) { (batch.questioned, batch.possible_copies, batch.own) }

test "the question covers what the search and filters find, whatever the page or the order"
    with scenarios {
  play(() => {
    MonthEnd { team, firmware, diodes, scope, .. } = month_end()
    all = asked(team.ada)
    expect all.entries.map(it => it.id) == firmware + [diodes, scope]
    expect people(all) == [("Bo", 31, 14_000), ("Cy", 1, 900)] and left(all) == (1, 1, 0)

    last_page = Query { search: "FIRM bo", sort: "points", page: 6, page_size: 5 }
    paged = team.ada.send(Server.bulk_vouching.preview(last_page))
    expect paged.entries.map(it => it.id) == firmware and left(paged) == (0, 0, 0)

    questioned = asked(team.ada, filter: "status:questioned")
    expect questioned.entries.is_empty() and left(questioned) == (1, 0, 0)
    for nothing in [asked(team.ada, filter: "status:vouched"), asked(team.ada, "lidar")] {
      expect nothing.entries.is_empty() and nothing.people.is_empty() and left(nothing) == (0, 0, 0)
    }
  })
}

test "an entry that's left is counted once, under its first reason" with scenarios {
  play(() => {
    MonthEnd { team, optics, .. } = month_end()
    bos = asked(team.bo)
    expect people(bos) == [("Cy", 1, 900)] and left(bos) == (1, 1, 31)

    ask_about(team.cy, optics)
    expect left(asked(team.ada)) == (2, 0, 0) and left(asked(team.bo)) == (2, 0, 31)

    // Neither of these is vouched for, so each is a possible copy of the other.
    _ = team.cy.send(Server.entries.log(put_in(:equipment, 900, "2027-02-24", "Scope")))
    expect asked(team.bo).entries.is_empty() and left(asked(team.bo)) == (2, 2, 31)
  })
}

test "each is an ordinary vouch, which lasts a restart and can be taken back alone" with scenarios {
  play(() => {
    MonthEnd { team, firmware, diodes, scope, .. } = month_end()
    ada = team.ada
    expect say_yes(ada, asked(ada)) == 32
    wait(1h)
    kill()
    start([])
    ada.send(Server.vouching.take_back(seen(ada, diodes)))
    expect bos_points(ada) == 12_200 and voucher(ada, diodes) is none
    for id in firmware + [scope] {
      expect voucher(ada, id) == "Ada" and vouch_lines(ada, id) == ["Ada"]
    }
  })
}

test "what has changed since the question is skipped, and nothing is added" with scenarios {
  play(() => {
    MonthEnd { team, firmware, boards, .. } = month_end()
    Team { ada, bo, cy, .. } = team
    batch = asked(ada, filter: "founder:{team.bo_id}")

    change_amount(bo, firmware[0], 24)
    attach_file(bo, firmware[1])
    ask_about(cy, firmware[2])
    twin = bo.send(Server.entries.log(put_in(:hours, 8, "2027-01-04", "Soldering")))
    bo.send(Server.entries.delete(seen(bo, firmware[4])))
    late = bo.send(Server.entries.log(put_in(:hours, 8, "2027-01-31", "Firmware")))
    bo.send(Server.vouching.answer(seen(bo, boards), "The receiver."))

    expect say_yes(ada, batch) == 26 and bos_points(ada) == 200 + 25 * 400 + 2_000
    for id in firmware[..4] + [twin, late, boards] { expect voucher(ada, id) is none }
    expect details(ada, firmware[2]).status is :questioned
  })
}

test "a request that's made up gets no further than the button would" with scenarios {
  play(() => {
    MonthEnd { team, diodes, boards, lenses, optics, scope, .. } = month_end()
    Team { ada, cy, .. } = team
    vouch_before = details(ada, lenses).vouch
    wait(1h)
    var shown = [diodes, diodes, boards, lenses, optics, scope].map(id => details(ada, id).version)
    shown.push(Version { id: "nothing", revision: 0 })

    expect cy.send(Server.bulk_vouching.vouch([])) == 0
    expect cy.send(Server.bulk_vouching.vouch(shown)) == 1 and vouch_lines(ada, diodes) == ["Cy"]
    for id in [boards, optics, scope] { expect voucher(ada, id) is none }
    expect details(ada, lenses).vouch == vouch_before and vouch_lines(ada, lenses) == ["Cy"]
  })
}

test "of two founders who say yes at once, one vouches for each entry" with scenarios {
  play(() => {
    MonthEnd { team, firmware, .. } = month_end()
    founders = [copy team.ada, copy team.cy]
    batches = founders.map(founder => asked(founder, "firmware"))
    simulate(only: [], () => {
      told = tasks.map_index(2, i => say_yes(founders[i], batches[i]))
      expect told.sum() == 30 and bos_points(team.ada) == 12_200
      expect firmware.all(id => vouch_lines(team.ada, id).size == 1)
    })
  })
}

test "the vouches are saved whole and once, even if the server crashes or its disk fails"
    with scenarios {
  play(() => {
    ada = month_end().team.ada
    saying_yes = Server.bulk_vouching.vouch(asked(ada, "firmware").entries)
    same_call = ada.with_header("idempotency-key", "k1")
    _ = simulate(() => same_call.post_call(saying_yes))
    points = bos_points(ada)
    expect points == 200 or points == 12_200
    expect same_call.send(saying_yes) == 30 and bos_points(ada) == 12_200
  })
}

test "an observer is refused both requests, even one who was a founder when asked" with scenarios {
  play(() => {
    Team { ada, bo, olga, bo_id, .. } = month_end().team
    (adas, bos) = (asked(ada), asked(bo))
    ada.send(Server.people.set_role(bo_id, :observer))
    for (observer, batch) in [(olga, copy adas), (bo, bos)] {
      expect asked(observer) fails e and e.message == "Only a founder can do that."
      expect say_yes(observer, batch) fails e and e.message == "Only a founder can do that."
    }

    expect asked(anonymous()) fails e and e.kind is :signed_out
    expect say_yes(anonymous(), adas) fails e and e.kind is :signed_out
    expect asked(ada) == adas
  })
}
