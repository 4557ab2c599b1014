import tasks
import test_tabs { BrowserTab, css }
import extra/data_table { Query }
import server/scenarios { TestClient, becomes_true, kill, start, wait }
import ../share/contribution { Contribution }
import ../share/rates { date }
import ./entries
import ./history
import ./inbox
import ./ledger
import ./main { play }
import ./owed
import ./ownership
import ./people
import ./repayments
import ./vouching
import ./testing/companies { Grant, Team, before_the_grant }
import ./testing/helpers {
  ask_for_preview, bos_points, change_amount, confirm_payment, id_of, previewed, put_in,
  record_payment, record_payout, seen, terms_for, vouched,
}

// How much of Bo's spending is repaid, left and waiting.
fn bos_spending(reader: TestClient) -> (Hundredths, Hundredths, Hundredths) {
  found = reader.send(Server.owed.balances())
      .first_where(it => it.founder == "Bo" and it.kind is :spending)
    else panic("Bo has entries")
  (found.repaid, found.left, found.waiting)
}

fn inbox_count(reader: TestClient) -> Int { reader.send(Server.inbox.count()) }

fn written(parts: [PartDetails]) -> Text {
  parts.map(part => "{part.description} {part.amount}").join(", ")
}

fn too_much(most: Str) -> Text { "The entries that this can draw on can take {most} at most." }

test "a preview fills the oldest entries or the newest, and changes nothing" with scenarios {
  play(() => {
    Team { ada, bo_id, .. } = before_the_grant().team
    (balances, activity) = (ada.send(Server.owed.balances()), ada.send(Server.history.recent(none)))

    oldest = previewed(ada, terms_for(bo_id, 850))
    expect written(oldest.parts) == "Diodes 500.00, Boards 300.00, Lenses 50.00"
    expect oldest.parts.map(part => part.points) == [2_000, 1_200, 200]
    expect (oldest.points, oldest.points_in_other_order) == (3_400, 3_000)
    expect (oldest.waiting, oldest.too_recent) == (0, 0)

    newest = previewed(ada, Terms { ..terms_for(bo_id, 850), order: :newest_first })
    expect written(newest.parts) == "Cables 200.00, Lenses 100.00, Boards 300.00, Diodes 250.00"
    expect (newest.points, newest.points_in_other_order) == (3_000, 3_400)

    expect ada.send(Server.owed.balances()) == balances
    expect ada.send(Server.history.recent(none)) == activity
  })
}

test "a payout passes over later entries, and can't be more than the rest can take" with scenarios {
  play(() => {
    Team { ada, bo_id, .. } = before_the_grant().team
    early = previewed(ada, terms_for(bo_id, 900, "2027-02-09"))
    expect (early.points, early.waiting, early.too_recent) == (3_600, 0, 1)
    expect previewed(ada, terms_for(bo_id, 900.01, "2027-02-09")) fails e
      and e.message == too_much("$900.00")

    expect previewed(ada, terms_for(bo_id, 1_100, "2027-02-10")).points == 4_000
    expect previewed(ada, terms_for(bo_id, 1_100.01, "2027-02-10")) fails e
      and e.message == too_much("$1,100.00")
    expect previewed(ada, Terms { ..terms_for(bo_id, 20.01), kind: :hours }) fails e
      and e.message == too_much("20.00 hours")

    expect previewed(ada, terms_for(bo_id, 1, "2027-03-01")).points == 4
    for day in ["2027-03-02", "9999-12-31"] {
      expect previewed(ada, terms_for(bo_id, 1, day)) fails e
        and e.message.starts_with("That day hasn't come")
    }

    for terms in [
      Terms { ..terms_for(bo_id, 0.01), kind: :equipment },
      Terms { ..terms_for(bo_id, 0.01), founder_id: "nobody" },
      terms_for(bo_id, 0.01, "2026-05-03"),
    ] {
      expect previewed(ada, terms) fails e and e.message == too_much("$0.00")
    }
  })
}

test "a run of days is placed by its last, and only what's left of an entry is drawn on"
    with scenarios {
  play(() => {
    Grant { team, boards, diodes, lenses, .. } = before_the_grant()
    Team { ada, bo, cy, bo_id, .. } = team
    rent = Contribution { ..put_in(:spending, 40, "2026-03-01", "Rent"), until: date("2026-09-09") }
    _ = vouched(bo, cy, rent)
    for (id, amount) in [(diodes, Amount(499.99)), (boards, Amount(300))] {
      record_payment(ada, id, amount)
      confirm_payment(bo, id)
    }

    expect written(previewed(ada, terms_for(bo_id, 41)).parts)
      == "Diodes 0.01, Rent 40.00, Lenses 0.99"

    // Boards isn't counted, since nothing is left of it. Lenses is also too recent.
    record_payment(ada, lenses, 1)
    early = previewed(ada, terms_for(bo_id, 0.01, "2026-09-08"))
    expect (early.waiting, early.too_recent) == (1, 2)
  })
}

test "a payout waits for the person paid, and then each part is a repayment" with scenarios {
  play(() => {
    Grant { team, lenses, .. } = before_the_grant()
    Team { ada, bo, cy, bo_id, .. } = team
    id = record_payout(ada, terms_for(bo_id, 850))
    expect bos_points(ada) == 5_000 and bos_spending(ada) == (0, 1_100, 850)
    expect inbox_count(bo) == 1 and inbox_count(ada) == 1  // Hers is Motor, to vouch for.
    expect ada.send(Server.payouts.confirm(id)) fails e and e.kind is :forbidden
    expect cy.send(Server.payouts.confirm(id)) fails e and e.kind is :forbidden
    expect cy.send(Server.payouts.drop(id)) fails e and e.kind is :forbidden

    bo.send(Server.payouts.confirm(id))
    expect bos_points(ada) == 1_600 and bos_spending(ada) == (850, 250, 0)
    snapshots = ada.send(Server.ownership.timeline()).snapshots
    expect snapshots.last_where(it => it.day <= date("2027-02-19"))?.points == [5_000, 5_000]
    expect snapshots.last_where(it => it.day <= date("2027-02-20"))?.points == [5_000, 1_600]
    expect ada.send(Server.ledger.spreadsheet(Query { search: "lenses" }))
      .contains(",50.00,200.0000")

    for settling in [Server.payouts.confirm(id), Server.payouts.drop(id)] {
      expect bo.send(settling) fails e and e.message == "This payout has already been confirmed."
    }

    expect change_amount(bo, lenses, 900) fails e and e.kind is :forbidden
    record_payment(ada, lenses, 50)
    confirm_payment(bo, lenses)
    expect bos_points(ada) == 1_400
  })
}

test "a waiting payout holds its entries, and dropping it frees them all" with scenarios {
  play(() => {
    Grant { team, boards, diodes, lenses, .. } = before_the_grant()
    Team { ada, bo, cy, bo_id, .. } = team
    id = record_payout(ada, terms_for(bo_id, 850))
    expect confirm_payment(bo, diodes) fails e and e.message.starts_with("This is part of a payout")
    for side in [ada, bo] {
      expect side.send(Server.repayments.drop(seen(bo, diodes))) fails e and e.kind is :forbidden
    }

    expect change_amount(bo, boards, 301) fails e and e.kind is :forbidden
    expect bo.send(Server.entries.delete(seen(bo, boards))) fails e and e.kind is :forbidden
    expect cy.send(Server.vouching.take_back(seen(cy, boards))) fails e and e.kind is :forbidden
    expect record_payment(cy, lenses, 10) fails e and e.kind is :forbidden

    kill()
    start([])
    bo.send(Server.payouts.drop(id))
    expect bos_points(ada) == 5_000 and bos_spending(ada) == (0, 1_100, 0)
    expect ada.send(Server.payouts.list()).is_empty()
    expect bo.send(Server.payouts.confirm(id)) fails e and e.kind is :not_found
    change_amount(bo, boards, 301)
  })
}

test "several payouts and a repayment wait at once, on different entries" with scenarios {
  play(() => {
    Grant { team, diodes, .. } = before_the_grant()
    Team { ada, bo, cy, bo_id, .. } = team
    record_payment(cy, diodes, 100)
    shown = previewed(ada, terms_for(bo_id, 350))
    expect written(shown.parts) == "Boards 300.00, Lenses 50.00" and shown.waiting == 1
    first = record_payout(ada, terms_for(bo_id, 350))

    expect previewed(ada, terms_for(bo_id, 200.01)) fails e and e.message == too_much("$200.00")
    expect written(previewed(ada, terms_for(bo_id, 200)).parts) == "Cables 200.00"
    _ = record_payout(ada, terms_for(bo_id, 200))
    expect bos_spending(ada) == (0, 1_100, 650) and inbox_count(bo) == 3

    bo.send(Server.payouts.confirm(first))
    expect bos_points(ada) == 3_600 and bos_spending(ada) == (350, 750, 300)
  })
}

test "what's recorded is what was previewed" with scenarios {
  play(() => {
    Grant { team, lenses, motor, .. } = before_the_grant()
    Team { ada, cy, bo_id, .. } = team
    var plan = previewed(ada, terms_for(bo_id, 850)).plan
    match each("new parts", "same parts", "forged") {
      "new parts" => cy.send(Server.vouching.vouch(seen(cy, motor)))
      "same parts" => {
        record_payment(cy, lenses, 1)
        cy.send(Server.repayments.drop(seen(cy, lenses)))
      }
      else => plan.parts[0].points = 1
    }

    activity = ada.send(Server.history.recent(none))
    expect ada.send(Server.payouts.record(Seen.of(plan))) fails e and e.code == "changed_elsewhere"
    expect ada.send(Server.history.recent(none)) == activity and bos_spending(ada).2 == 0
  })
}

test "other changes don't get in the way, and of two who record at once, one does" with scenarios {
  play(() => {
    Grant { team, lenses, motor, .. } = before_the_grant()
    Team { ada, bo, cy, bo_id, .. } = team
    cy.send(Server.vouching.vouch(seen(cy, motor)))
    founders = [copy ada, copy cy]
    shown = founders.map(founder => previewed(founder, terms_for(bo_id, 850)))
    expect written(shown[0].parts) == "Motor 70.00, Diodes 500.00, Boards 280.00"

    _ = vouched(bo, cy, put_in(:spending, 900, "2027-02-11"))
    record_payment(cy, lenses, 1)
    simulate(only: [], () => {
      replies = tasks.map_index(
        2,
        i => founders[i].post_call(Server.payouts.record(Seen.of(shown[i].plan))),
      )
      expect replies.count(it => it.status() == 200) == 1 and bos_spending(ada).2 == 851
      expect ada.send(Server.payouts.list()).size == 1
    })
  })
}

test "a payout to oneself is confirmed or dropped by another founder, and never both"
    with scenarios {
  play(() => {
    Team { ada, bo, cy, bo_id, .. } = before_the_grant().team
    hours = Terms { ..terms_for(bo_id, 8), kind: :hours }
    expect written(previewed(bo, hours).parts) == "Firmware 8.00"
    id = record_payout(bo, hours)
    expect bo.send(Server.payouts.confirm(id)) fails e and e.kind is :forbidden

    expect [ada, bo, cy].map(it => it.send(Server.inbox.payouts_to_confirm()).size) == [1, 0, 1]
    simulate(only: [], () => {
      worked = tasks.map_index(2, i => if i == 0 {
        cy.post_call(Server.payouts.confirm(id)).status() == 200
      } else {
        ada.post_call(Server.payouts.drop(id)).status() == 200
      })

      expect worked[0] != worked[1] and bos_points(ada) == if worked[0] { 4_600 } else { 5_000 }
    })
  })
}

test "a payout is saved whole and once, even if the server crashes or its disk fails"
    with scenarios {
  play(() => {
    Team { ada, bo, bo_id, .. } = before_the_grant().team
    recording = Server.payouts.record(Seen.of(previewed(ada, terms_for(bo_id, 850)).plan))
    same_call = ada.with_header("idempotency-key", "k1")
    _ = simulate(() => same_call.post_call(recording))
    waiting = bos_spending(ada).2
    expect waiting == 0 or waiting == 850
    bo.send(Server.payouts.confirm(same_call.send(recording)))
    expect bos_points(ada) == 1_600 and bos_spending(ada) == (850, 250, 0)
  })
}

// ## Through the page

test "a payout is one item in the inbox, which opens to its parts and its effect"
    with scenarios, test_tabs {
  play(() => {
    Grant { team, lenses, .. } = before_the_grant()
    Team { ada, bo, bo_id, .. } = team
    id = record_payout(ada, terms_for(bo_id, 850))
    tab = bo.open_tab("/inbox")
    expect tab.texts(css("main h2")) == ["Payouts to confirm"]
    expect tab.texts(css(".about small")) == ["Spending · $850.00 · 3 entries"]
    expect tab.texts(css("nav .badge")) == ["1"] and tab.is_visible("−3,400 points")

    tab.click("Payout to Bo")
    expect tab.texts(css(".summary")) == ["Spending · $850.00 · 3 entries · paid on Feb 20, 2027"]
    expect tab.texts(css(".shift")) == ["50.00% → 75.76%", "50.00% → 24.24%"]
    expect tab.texts(css(".parts tbody td")).chunks(4).map(row => row.join(" | ")) == [
      "Diodes | May 4, 2026 | $500.00 | 2,000",
      "Boards | Sep 10, 2026 | $300.00 | 1,200",
      "Lenses | Sep 10, 2026 | $50.00 | 200",
    ]

    tab.visit("/entries/{lenses}")
    expect not tab.is_visible("Confirm") and not tab.is_visible("Turn down")
    tab.click("See the whole payout")
    tab.click("Confirm")
    expect tab.is_visible("It removes 3,400 points from Bo, and can't be undone.")
    tab.click("Yes, it was paid")
    expect tab.is_visible("Ada recorded this, and Bo confirmed it. It removed 3,400 points.")
    expect tab.count(css(".shift")) == 0 and tab.count(css("nav .badge")) == 0

    tab.visit("/entries/{lenses}")
    expect tab.attribute(css(".repayments a"), "href") == "/payouts/{id}"
  })
}

test "the list has the last recorded first, and loses one that's dropped"
    with scenarios, test_tabs {
  play(() => {
    Team { ada, bo, cy, bo_id, .. } = before_the_grant().team
    bo.send(Server.payouts.confirm(record_payout(ada, terms_for(bo_id, 500))))
    _ = record_payout(cy, terms_for(bo_id, 300, "2026-12-01"))
    last = record_payout(ada, Terms { ..terms_for(bo_id, 8), kind: :hours })
    tab = ada.open_tab("/payouts")
    expect tab.texts(css(".item .badge")) == ["Waiting", "Waiting", "Confirmed"]
    expect tab.texts(css(".item .number")) == ["−400 points", "−1,200 points", "−2,000 points"]

    tab.visit("/payouts/{last}")
    expect not tab.is_visible("Confirm")
    tab.click("Withdraw")
    expect tab.address() == "/payouts" and tab.count(css(".item")) == 2

    bos = bo.open_tab("/inbox")
    expect bos.is_visible("Cy says that it was paid on Dec 1, 2026.")
    bos.click("Turn down")
    expect bos.is_visible("Nothing is waiting for you.") and bos_spending(bo) == (500, 600, 0)
  })
}

test "an observer confirms a payout to them, and sees no other" with scenarios, test_tabs {
  play(() => {
    Team { ada, bo, cy, olga, bo_id } = before_the_grant().team
    adas_hours = Terms { ..terms_for(bo_id, 1), founder_id: id_of(ada, "Ada"), kind: :hours }
    to_ada = record_payout(bo, adas_hours)
    ada.send(Server.people.set_role(bo_id, :observer))
    plan = previewed(cy, terms_for(bo_id, 850)).plan
    expect previewed(bo, plan.terms) fails e and e.kind is :forbidden
    expect bo.send(Server.payouts.record(Seen.of(plan))) fails e and e.kind is :forbidden
    expect bo.send(Server.payouts.drop(to_ada)) fails e and e.kind is :not_found

    id = record_payout(ada, Terms { ..plan.terms, note: "From the grant" })
    tab = bo.open_tab("/payouts")
    expect not tab.has_text(css(".owed"), "Ada") and tab.count(css(".item")) == 1
    expect not tab.is_visible("Record a payout")
    expect bo.open_tab("/pay").is_visible("Only a founder can record a payout.")
    tab.click("Payout to Bo")
    expect tab.is_visible("From the grant")
    tab.click("Confirm")
    tab.click("Yes, it was paid")
    expect bos_points(olga) == 1_600

    expect olga.send(Server.payouts.list()).is_empty()
    expect olga.send(Server.payouts.one(id)) fails e and e.kind is :not_found
    expect olga.open_tab("/payouts/{id}").texts(css("h1"))
      == ["There's no such payout. It may have been dropped."]
  })
}

fn shown_parts(tab: BrowserTab) -> Text {
  tab.texts(css(".parts tbody td")).chunks(4).map(row => "{row[0]} {row[2]}").join(", ")
}

test "a founder previews a payout in each order, and records the one that's shown"
    with scenarios, test_tabs {
  play(() => {
    Team { ada, bo, cy, .. } = before_the_grant().team
    tab = ada.open_tab("/payouts")
    tab.click("Record a payout")
    ask_for_preview(tab, "850")
    expect shown_parts(tab) == "Diodes $500.00, Boards $300.00, Lenses $50.00"
    expect tab.texts(css(".stats dt")) == ["Oldest first removes", "Newest first would remove"]
    expect tab.texts(css(".stats dd")) == ["3,400", "points", "3,000", "points"]
    expect tab.texts(css(".shift")) == ["50.00% → 75.76%", "50.00% → 24.24%"]
    expect tab.is_visible("Spending · $850.00 · 3 entries · paid on Feb 20, 2027")
    expect tab.is_visible("No entry is passed over.")

    tab.type("Order", "Newest first")
    expect not tab.is_visible("Record this payout")
    tab.type("Note (optional)", "From the grant")
    tab.click("Preview")
    expect shown_parts(tab) == "Cables $200.00, Lenses $100.00, Boards $300.00, Diodes $250.00"
    expect tab.texts(css(".shift")) == ["50.00% → 71.43%", "50.00% → 28.57%"]
    expect bos_spending(ada).2 == 0

    // This changes the split, but none of the parts.
    _ = vouched(bo, cy, put_in(:hours, 1, "2027-02-11"))
    expect becomes_true(15s, () => tab.texts(css(".shift b")) == ["70.92%", "29.08%"])
    tab.set_network(each(:ok, :lost_reply(1)))
    tab.click("Record this payout")
    wait(45s)
    expect tab.is_visible("Ada recorded this. Once it's confirmed, it removes 3,000 points.")
    expect tab.is_visible("From the grant") and bos_spending(ada).2 == 850

    // Nothing is left in the form, to be recorded twice.
    tab.visit("/pay")
    expect tab.value("Repaid (USD)") == ""
  })
}

test "the form says what's passed over, and why a payout is refused" with scenarios, test_tabs {
  play(() => {
    Grant { team, diodes, lenses, .. } = before_the_grant()
    Team { ada, cy, .. } = team
    record_payment(cy, diodes, 100)
    tab = ada.open_tab("/pay")
    for (total, day, refusal) in [
      ("0", "2027-02-20", "Enter an amount from 0.01 to 1,000,000."),
      ("1", "2027-03-02", "That day hasn't come yet."),
      ("400.01", "2027-02-09", "can take $400.00 at most."),
    ] {
      ask_for_preview(tab, total, day)
      expect tab.has_text(css("main"), refusal) and not tab.is_visible("Record this payout")
    }

    ask_for_preview(tab, "400", "2027-02-09")
    expect tab.texts(css(".passed-over")) == [
      "2 entries are passed over: 1 with a repayment waiting, and 1 whose last day is after the day paid.",
    ]

    record_payment(cy, lenses, 1)
    expect becomes_true(15s, () => tab.has_text(css("main"), "can take $300.00 at most."))
    expect not tab.is_visible("Record this payout")
  })
}

test "a preview that's out of date saves nothing, and the new one is shown"
    with scenarios, test_tabs {
  play(() => {
    Grant { team, motor, .. } = before_the_grant()
    Team { ada, cy, .. } = team
    tab = ada.open_tab("/pay")
    ask_for_preview(tab, "850")
    vouching_for_motor = Server.vouching.vouch(seen(cy, motor))

    // The server catches a change that the page hasn't had, and the page one that it has.
    if each(false, true) {
      tab.set_network(:late_request(5s))
      tab.click("Record this payout")
      cy.send(vouching_for_motor)
      tab.set_network(:ok)
      wait(15s)
    } else {
      cy.send(vouching_for_motor)
      wait(15s)
      tab.click("Record this payout")
    }

    expect tab.has_text(css("body"), "changed since") and bos_spending(ada).2 == 0
    expect shown_parts(tab) == "Motor $70.00, Diodes $500.00, Boards $280.00"
    tab.click("Record this payout")
    expect bos_spending(ada).2 == 850
  })
}
