import calls
import tasks
import test_tabs { BrowserTab, css }
import server/scenarios { TestClient, anonymous, becomes_true, kill, start, wait }
import ../share/contribution { Contribution }
import ./account
import ./entries
import ./history
import ./main { play }
import ./people
import ./testing/companies { MonthEnd, Purchases, Team, after_bos_purchases, month_end }
import ./testing/helpers {
  ask_about, attach_file, bos_points, change_amount, confirm_payment, details, owed_rows, put_in,
  record_payment, seen,
}

fn asked(founder: TestClient, search: Str = "", filter: Str = "") -> Batch {
  founder.send(Server.bulk_vouching.preview(Query { search, filter }))
}

fn say_yes(founder: TestClient, batch: Batch) -> Int {
  founder.send(Server.bulk_vouching.vouch(batch.entries))
}

fn voucher(reader: TestClient, id: Str) -> Text? { details(reader, id).vouch?.by }

// Who is named in each line of the entry's history that's for a vouch.
fn vouch_lines(reader: TestClient, id: Str) -> List<Text> {
  reader.send(Server.history.of_entry(id))
    .filter(line => line.about is :entry(about) and about.deed is :vouched)
    .filter_map(line => copy line.by)
}

fn people(batch: Batch) -> List<(Text, Int, Points)> {
  batch.people.map(it => (it.founder, it.entry_count, it.points))
}

// How many are left for each reason, in the order that the reasons are tried.
fn left(batch: Batch) -> (Int, Int, Int, Int) {
  (batch.questioned, batch.taken_back, batch.possible_copies, batch.own)
}

test "the question covers what the search and filters find, whatever the page or the order"
    with scenarios {
  play(() => {
    MonthEnd { team, firmware, diodes, scope, .. } = month_end()
    all = asked(team.ada)
    expect all.entries.map(it => it.id) == firmware + [diodes, scope]
    expect people(all) == [("Bo", 31, 14_000), ("Cy", 1, 900)] and left(all) == (1, 0, 1, 0)

    last_page = Query { search: "FIRM bo", sort: "points", page: 6, page_size: 5 }
    paged = team.ada.send(Server.bulk_vouching.preview(last_page))
    expect paged.entries.map(it => it.id) == firmware and left(paged) == (0, 0, 0, 0)

    questioned = asked(team.ada, filter: "status:questioned")
    expect questioned.entries.is_empty() and left(questioned) == (1, 0, 0, 0)
    for nothing in [asked(team.ada, filter: "status:vouched"), asked(team.ada, "lidar")] {
      expect nothing.entries.is_empty()
        and nothing.people.is_empty()
        and left(nothing) == (0, 0, 0, 0)
    }
  })
}

test "an entry that's left is counted once, under its first reason" with scenarios {
  play(() => {
    MonthEnd { team, optics, scope, .. } = month_end()
    bos = asked(team.bo)
    expect people(bos) == [("Cy", 1, 900)] and left(bos) == (1, 0, 1, 31)

    ask_about(team.cy, optics)
    expect left(asked(team.ada)) == (2, 0, 0, 0) and left(asked(team.bo)) == (2, 0, 0, 31)

    // Neither of these is vouched for, so each is a possible copy of the other.
    _ = team.cy.send(Server.entries.log(put_in(:equipment, 900, "2027-02-24", "Scope")))
    expect asked(team.bo).entries.is_empty() and left(asked(team.bo)) == (2, 0, 2, 31)

    team.ada.send(Server.vouching.vouch(seen(team.ada, scope)))
    team.ada.send(Server.vouching.take_back(seen(team.ada, scope)))
    expect left(asked(team.cy)) == (2, 1, 1, 0)
  })
}

test "each is an ordinary vouch, which lasts a restart and can be taken back alone" with scenarios {
  play(() => {
    MonthEnd { team, firmware, diodes, scope, .. } = month_end()
    ada = team.ada
    expect say_yes(ada, asked(ada)) == 32
    wait(1h)
    kill()
    start([])
    ada.send(Server.vouching.take_back(seen(ada, diodes)))
    expect bos_points(ada) == 12_200 and voucher(ada, diodes) is none
    for id in firmware + [scope] {
      expect voucher(ada, id) == "Ada" and vouch_lines(ada, id) == ["Ada"]
    }
  })
}

test "what has changed since the question is skipped, and nothing is added" with scenarios {
  play(() => {
    MonthEnd { team, firmware, boards, .. } = month_end()
    Team { ada, bo, cy, .. } = team
    batch = asked(ada, filter: "founder:{team.bo_id}")

    change_amount(bo, firmware[0], 24)
    attach_file(bo, firmware[1])
    ask_about(cy, firmware[2])
    twin = bo.send(Server.entries.log(put_in(:hours, 8, "2027-01-04", "Soldering")))
    bo.send(Server.entries.delete(seen(bo, firmware[4])))
    late = bo.send(Server.entries.log(put_in(:hours, 8, "2027-01-31", "Firmware")))
    bo.send(Server.vouching.answer(seen(bo, boards), "The receiver."))

    expect say_yes(ada, batch) == 26 and bos_points(ada) == 200 + 25 * 400 + 2_000
    for id in firmware[..4] + [twin, late, boards] { expect voucher(ada, id) is none }
    expect details(ada, firmware[2]).status is :questioned
  })
}

test "a request that's made up gets no further than the button would" with scenarios {
  play(() => {
    MonthEnd { team, diodes, boards, lenses, optics, scope, .. } = month_end()
    Team { ada, cy, .. } = team
    vouch_before = details(ada, lenses).vouch
    wait(1h)
    var shown = [diodes, diodes, boards, lenses, optics, scope].map(id => details(ada, id).version)
    shown.push(Version { id: "nothing", revision: 0 })

    expect cy.send(Server.bulk_vouching.vouch([])) == 0
    expect cy.send(Server.bulk_vouching.vouch(shown)) == 1 and vouch_lines(ada, diodes) == ["Cy"]
    for id in [boards, optics, scope] { expect voucher(ada, id) is none }
    expect details(ada, lenses).vouch == vouch_before and vouch_lines(ada, lenses) == ["Cy"]
  })
}

test "of two founders who say yes at once, one vouches for each entry" with scenarios {
  play(() => {
    MonthEnd { team, firmware, .. } = month_end()
    founders = [copy team.ada, copy team.cy]
    batches = founders.map(founder => asked(founder, "firmware"))
    simulate(only: [], () => {
      told = tasks.map_index(2, i => say_yes(founders[i], batches[i]))
      expect told.sum() == 30 and bos_points(team.ada) == 12_200
      expect firmware.all(id => vouch_lines(team.ada, id).size == 1)
    })
  })
}

test "the vouches are saved whole and once, even if the server crashes or its disk fails"
    with scenarios {
  play(() => {
    ada = month_end().team.ada
    saying_yes = Server.bulk_vouching.vouch(asked(ada, "firmware").entries)
    same_call = ada.with_header("idempotency-key", "k1")
    _ = simulate(() => same_call.post_call(saying_yes))
    points = bos_points(ada)
    expect points == 200 or points == 12_200
    expect same_call.send(saying_yes) == 30 and bos_points(ada) == 12_200
  })
}

test "an observer is refused both requests, even one who was a founder when asked" with scenarios {
  play(() => {
    Team { ada, bo, olga, bo_id, .. } = month_end().team
    (adas, bos) = (asked(ada), asked(bo))
    ada.send(Server.people.set_role(bo_id, :observer))
    for (observer, batch) in [(olga, copy adas), (bo, bos)] {
      expect asked(observer) fails e and e.message == "Only a founder can do that."
      expect say_yes(observer, batch) fails e and e.message == "Only a founder can do that."
    }

    expect asked(anonymous()) fails e and e.kind is :signed_out
    expect say_yes(anonymous(), adas) fails e and e.kind is :signed_out
    expect asked(ada) == adas
  })
}

// ## Through the page

// Presses the button, and returns what the question says.
fn press(tab: BrowserTab) -> Text {
  tab.click("Vouch for these")
  tab.texts(css(".batch h2, .batch li > *, .batch p")).join(" | ")
}

fn activity_size(reader: TestClient) -> Int {
  var size = 0, before: Text? = none
  loop {
    page = reader.send(Server.history.recent(before))
    size += page.happenings.size
    before = copy page.older else return size
  }
}

test "the button asks about the whole ledger, and only a yes changes it" with scenarios, test_tabs {
  play(() => {
    MonthEnd { team, lenses, .. } = month_end()
    ada = team.ada
    (tab, lines_before, batch) = (ada.open_tab("/entries"), activity_size(ada), asked(ada))
    expect press(tab)
      == "Vouch for 32 entries? | Bo 31 entries | 14,000 points | Cy 1 entry | 900 points | "
        + "1 questioned entry is left. | 1 possible copy is left."

    tab.click("Cancel")
    expect tab.count(css(".batch")) == 0 and tab.texts(css("nav .badge")) == ["33"]
    expect asked(ada) == batch and activity_size(ada) == lines_before

    _ = press(tab)
    tab.click("Yes, vouch")
    expect tab.is_visible("You vouched for 32 entries.") and tab.count(css(".batch")) == 0
    expect tab.texts(css("nav .badge")) == ["1"] and tab.is_visible("36 entries · 20,100 points")
    expect activity_size(ada) == lines_before + 32 and voucher(ada, lenses) == "Cy"
    tab.visit("/")
    expect tab.texts(css(".share")) == ["24.88%", "70.65%", "4.48%"]
  })
}

test "the button covers every page of a search, even if its reply is lost"
    with scenarios, test_tabs {
  play(() => {
    MonthEnd { team, diodes, scope, .. } = month_end()
    tab = team.ada.open_tab("/entries")
    tab.type(css("input[type=search]"), "firmware")
    tab.click("Next page")
    expect tab.count(css("tbody .row-link")) == 5
    expect press(tab) == "Vouch for 30 entries? | Bo 30 entries | 12,000 points"
    tab.set_network(each(:ok, :lost_reply(1)))
    tab.click("Yes, vouch")
    expect becomes_true(15s, () => tab.is_visible("You vouched for 30 entries."))
    expect bos_points(team.ada) == 12_200
    for id in [diodes, scope] { expect details(team.ada, id).status is :waiting }
  })
}

test "the button follows the filters, and leaves a copy whose twin isn't found"
    with scenarios, test_tabs {
  play(() => {
    MonthEnd { team, boards, optics, .. } = month_end()
    ada = team.ada
    tab = ada.open_tab("/entries?filter=founder:{team.bo_id},kind:spending")
    expect press(tab)
      == "Vouch for 1 entry? | Bo 1 entry | 2,000 points | "
        + "1 questioned entry is left. | 1 possible copy is left."

    tab.click("Yes, vouch")
    expect bos_points(ada) == 2_200 and details(ada, boards).status is :questioned

    tab.type(css("input[type=search]"), "optics")
    expect press(tab) == "There's nothing to vouch for | 1 possible copy is left."
    expect tab.texts(css(".batch button")) == ["Close"]
    tab.click("Close")
    tab.visit("/entries/{optics}")
    tab.click("Vouch for Optics")
    expect bos_points(ada) == 2_400
  })
}

test "a vouch that arrives while the question is open is kept" with scenarios, test_tabs {
  play(() => {
    MonthEnd { team, firmware, .. } = month_end()
    Team { ada, cy, .. } = team
    tab = ada.open_tab("/entries?search=firmware")
    _ = press(tab)
    cy.send(Server.vouching.vouch(seen(cy, firmware[0])))
    expect becomes_true(15s, () => tab.has_text(css(".summary"), "400 points"))
    expect tab.is_visible("Vouch for 30 entries?")

    tab.click("Yes, vouch")
    expect tab.is_visible(
      "You vouched for 29 entries. 1 was skipped, since the ledger changed meanwhile."
    )
    expect bos_points(ada) == 12_200 and voucher(ada, firmware[0]) == "Cy"
  })
}

test "going back to another search drops the question" with scenarios, test_tabs {
  play(() => {
    tab = month_end().team.ada.open_tab("/entries?search=scope")
    tab.click("Ledger")
    expect press(tab).starts_with("Vouch for 32 entries?")
    tab.back()
    expect tab.address() == "/entries?search=scope" and tab.count(css(".batch")) == 0
  })
}

test "a founder is told that their own are left, and an observer has no button"
    with scenarios, test_tabs {
  play(() => {
    Team { bo, olga, .. } = month_end().team
    expect press(bo.open_tab("/entries?search=firmware"))
      == "There's nothing to vouch for | 30 entries of your own are left."

    tab = olga.open_tab("/entries")
    expect tab.is_visible("Download") and not tab.is_visible("Vouch for these")
  })
}

test "what's owed gains a row for each person and kind that's vouched for"
    with scenarios, test_tabs {
  play(() => {
    MonthEnd { team, lenses, .. } = month_end()
    Team { ada, bo, .. } = team
    adas_time = "Ada · Time | 50 h | 0 h | 50 h | 0 h"
    expect owed_rows(ada) == [adas_time, "Bo · Spending | $100.00 | $0.00 | $100.00 | $0.00"]
    record_payment(ada, lenses, 100)
    confirm_payment(bo, lenses)
    expect owed_rows(ada) == [adas_time, "Bo · Spending | $100.00 | $100.00 | $0.00 | $0.00"]

    expect say_yes(ada, asked(ada)) == 32
    expect owed_rows(ada) == [
      adas_time,
      "Bo · Time | 240 h | 0 h | 240 h | 0 h",
      "Bo · Spending | $600.00 | $100.00 | $500.00 | $0.00",
      "Cy · Equipment | $900.00 | $0.00 | $900.00 | $0.00",
    ]
  })
}

test "the question fits a phone, with the longest name and the most points"
    with scenarios, test_tabs {
  play(() => {
    Team { ada, bo, .. } = month_end().team
    _ = bo.send(Server.account.rename(calls.Edit.of("Bo", "W".repeat(60))))
    _ = bo.send(Server.entries.log(put_in(:spending, 999_999.99, "2026-05-04")))
    tab = ada.open_tab("/entries")
    tab.resize(360, 740)
    expect press(tab).contains("4,013,999.96 points")
    expect not tab.overflows_horizontally(css("dialog"))
    tab.click("Yes, vouch")
    expect tab.is_visible("You vouched for 33 entries.")
  })
}

// ## Doubts

test "an edit leaves a question open, so the button leaves the entry until it's answered"
    with scenarios, test_tabs {
  set_time_limit(3m)
  play(() => {
    Team { ada, bo, cy, .. } = after_bos_purchases().team
    logged = put_in(:spending, 300, "2026-09-10", "Boards")
    boards = bo.send(Server.entries.log(logged))
    ask_about(cy, boards)
    _ = bo.send(Server.entries.change(boards, calls.Edit.of(logged, Contribution {
      ..logged,
      notes: " ",
    })))

    expect details(ada, boards).status is :questioned
    change_amount(bo, boards, 250)
    expect details(ada, boards).status is :questioned

    (adas, bos) = (ada.open_tab("/entries"), bo.open_tab("/inbox"))
    expect bos.texts(css("[data-tray=to_answer] .about > *"))
      == ["Boards", "Bo · Spending · $250.00 · Sep 10, 2026", "Cy asks: “What was it for?”"]
    expect press(adas) == "There's nothing to vouch for | 1 questioned entry is left."
    adas.click("Close")

    bo.send(Server.vouching.answer(seen(bo, boards), "The receiver."))
    expect press(adas) == "Vouch for 1 entry? | Bo 1 entry | 1,000 points"
    adas.click("Yes, vouch")
    expect bos_points(ada) == 9_000
  })
}

test "the button leaves an entry whose vouch was taken back, even once it's edited"
    with scenarios, test_tabs {
  set_time_limit(3m)
  play(() => {
    Team { ada, bo, cy, .. } = after_bos_purchases().team
    lenses = bo.send(Server.entries.log(put_in(:spending, 100, "2027-02-10", "Lenses")))
    optics = bo.send(Server.entries.log(put_in(:spending, 200, "2027-02-10", "Optics")))
    expect say_yes(ada, asked(ada)) == 2 and bos_points(ada) == 8_600
    ada.send(Server.vouching.take_back(seen(ada, optics)))
    expect bos_points(ada) == 8_200

    for stage in ["at first", "restarted", "edited"] {
      if stage == "restarted" {
        kill()
        start([])
      }

      if stage == "edited" { change_amount(bo, optics, 150) }
      for founder in [ada, bo, cy] {
        expect press_as(founder)
          == "There's nothing to vouch for | 1 entry whose vouch was taken back is left."
      }

      // Nor does a request that's made up get any further.
      expect ada.send(Server.bulk_vouching.vouch([details(ada, optics).version])) == 0
    }

    expect ada.open_tab("/inbox").texts(css("[data-tray=to_vouch] .about > a")) == ["Optics"]
    ask_about(cy, optics)
    expect press_as(ada) == "There's nothing to vouch for | 1 questioned entry is left."
    cy.send(Server.vouching.vouch(seen(cy, optics)))
    expect bos_points(ada) == 8_500

    change_amount(bo, lenses, 120)
    expect press_as(ada) == "Vouch for 1 entry? | Bo 1 entry | 240 points"
  })
}

// Bo's points on the overview, and how many more are unvouched.
fn bos_card(reader: TestClient) -> List<Text> {
  card = ".standings > :nth-child(2)"
  reader.open_tab("/").texts(css("{card} .total, {card} .if-vouched > :first-child dd"))
}

test "a doubt outlasts an answer, but not deleting the entry and logging it afresh"
    with scenarios, test_tabs {
  set_time_limit(3m)
  play(() => {
    Purchases { team, purchases } = after_bos_purchases()
    Team { ada, bo, cy, olga, .. } = team
    cy.send(Server.vouching.take_back(seen(cy, purchases[3])))
    expect bos_card(olga) == ["6,000 points", "2,000"]
    ask_about(ada, purchases[3])
    expect bos_card(olga) == ["6,000 points"]
    bo.send(Server.vouching.answer(seen(bo, purchases[3]), "The receiver."))
    expect bos_card(olga) == ["6,000 points", "2,000"]
    expect press_as(ada)
      == "There's nothing to vouch for | 1 entry whose vouch was taken back is left."

    bo.send(Server.entries.delete(seen(bo, purchases[3])))
    _ = bo.send(Server.entries.log(put_in(:spending, 500, "2026-05-04")))
    expect say_yes(ada, asked(ada)) == 1 and bos_points(ada) == 8_000
  })
}

fn press_as(founder: TestClient) -> Text {
  tab = founder.open_tab("/entries")
  said = press(tab)
  tab.close()
  said
}
