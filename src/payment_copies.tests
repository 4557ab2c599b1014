import test_tabs { BrowserTab, css }
import server/scenarios { TestClient, becomes_true }
import ../share/contribution { Amount }
import ../share/rates { date }
import ./entries { seen }
import ./main { play }
import ./owed { Team, after_bos_purchases, rows }
import ./payout { Terms }
import ./payouts { ask_for_preview, record_payout }
import ./periods { bos_points }
import ./repayments { record_payment }
import ./people
import ./roles

const day_paid = "2027-02-20"

const warning = "It may be a copy, since another payout or repayment has the same person paid, kind, amount and day paid."

fn to_bo(team: Team, total: Amount) -> Terms {
  Terms { founder_id: team.bo_id, kind: :spending, total, day: date(day_paid) }
}

// Where the screen's one mark leads, if it has a mark.
fn mark(tab: BrowserTab) -> Text? {
  link = css(".possible-copy a")
  if tab.count(link) == 0 { none } else { tab.attribute(link, "href") }
}

fn mark_at(reader: TestClient, address: Str) -> Text? { mark(reader.open_tab(address)) }

test "a payout that's recorded twice is marked, and can still be confirmed"
    with scenarios, test_tabs {
  play(() => {
    (team, _) = after_bos_purchases()
    Team { ada, bo, .. } = team
    bos: Text = "/payouts/{record_payout(bo, to_bo(team, 1_000))}"
    expect mark_at(bo, bos) is none and mark_at(ada, "/inbox") is none

    tab = ada.open_tab("/pay")
    ask_for_preview(tab, "1000")
    expect mark(tab) == bos
    tab.click("Record this payout")
    adas = tab.address()
    expect mark(tab) == bos and mark_at(bo, "/inbox") == bos and mark_at(bo, bos) == adas
    expect tab.texts(css(".possible-copy"))
      == ["Possible copy of a payout, which has the same person paid, kind, amount and day paid."]

    tab.visit("/inbox")
    expect mark(tab) == adas and bos_points(ada) == 8_000
    tab.click("Confirm")
    expect tab.has_text(css("dialog"), warning)
    tab.click("Yes, it was paid")
    expect bos_points(ada) == 4_000 and mark_at(ada, bos) is none

    bos_tab = bo.open_tab(adas)
    expect mark(bos_tab) == bos
    if each(false, true) {
      bos_tab.click("Turn down")
      expect bos_points(ada) == 4_000
      expect rows(ada)[1] == "Bo · Spending | $2,000.00 | $1,000.00 | $1,000.00 | $0.00"
    } else {
      bos_tab.click("Confirm")
      expect bos_tab.has_text(css("dialog"), warning)
      bos_tab.click("Yes, it was paid")
      expect bos_points(ada) == 0
    }
  })
}

test "single repayments match each other, but not a payout's part" with scenarios, test_tabs {
  play(() => {
    (team, purchases) = after_bos_purchases()
    Team { ada, bo, cy, olga, .. } = team
    screens = purchases.map(id => Text("/entries/{id}"))
    payout: Text = "/payouts/{record_payout(ada, to_bo(team, 600))}"
    record_payment(cy, purchases[3], 500, day_paid)
    everywhere: List<Text> = screens + [copy payout, "/inbox"]
    expect everywhere.all(address => mark_at(bo, address) is none)

    record_payment(cy, purchases[2], 500, day_paid)
    for role in [roles.Role.founder, :observer] {
      ada.send(Server.people.set_role(team.bo_id, role))
      expect screens.map(address => mark_at(bo, address)) == [none, none, screens[3], screens[2]]
      expect mark_at(bo, payout) is none
      expect bo.open_tab("/inbox").texts(css(".item:has(.possible-copy) .about > a"))
        == ["Purchase 3", "Purchase 4"]
    }

    expect everywhere.all(address => mark_at(olga, address) is none)

    tab = bo.open_tab(screens[2])
    tab.click("Confirm")
    expect tab.has_text(css("dialog"), warning)
    tab.click("Cancel")
    tab.click("Turn down")
    expect everywhere.all(address => mark_at(bo, address) is none)

    for (amount, day) in [(Amount(499.99), day_paid), (Amount(500), "2027-02-21")] {
      record_payment(cy, purchases[2], amount, day)
      expect everywhere.all(address => mark_at(bo, address) is none)
      cy.send(Server.repayments.drop(seen(cy, purchases[2])))
    }

    tab.visit(screens[3])
    tab.click("Confirm")
    expect tab.is_visible("It removes 2,000 points from Bo, and can't be undone.")
  })
}

test "a repayment that repeats a confirmed payout is marked, and that fits a phone"
    with scenarios, test_tabs {
  play(() => {
    (team, purchases) = after_bos_purchases()
    Team { ada, bo, .. } = team
    payout = record_payout(ada, to_bo(team, 200))
    bo.send(Server.payouts.confirm(payout))
    record_payment(bo, purchases[3], 200, day_paid)
    expect bos_points(ada) == 7_200

    tab = ada.open_tab("/")
    tab.resize(360, 740)
    for address in ["/inbox", "/entries/{purchases[3]}"] {
      tab.visit(address)
      expect mark(tab) == "/payouts/{payout}" and not tab.overflows_horizontally(css("html"))
    }
  })
}
