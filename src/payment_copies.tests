import test_tabs { BrowserTab, css }
import server/scenarios { TestClient }
import ../share/rates { date }
import ./inbox
import ./main { play }
import ./payouts
import ./people
import ./repayments
import ./roles
import ./testing/companies { Purchases, Team, after_adas_week, after_bos_purchases }
import ./testing/helpers {
  ask_for_preview, bos_points, confirm_payment, day_paid, details, id_of, owed_rows, put_in,
  record_payment, record_payout, seen, terms_for, vouched,
}

const warning = "It may be a copy, since another payout or repayment has the same person paid, kind, amount and day paid."

// Where the screen's one mark leads, if it has a mark.
fn mark(tab: BrowserTab) -> Text? {
  link = css(".possible-copy a")
  if tab.count(link) == 0 { none } else { tab.attribute(link, "href") }
}

fn mark_at(reader: TestClient, address: Str) -> Text? {
  tab = reader.open_tab(address)
  found = mark(tab)
  tab.close()
  found
}

test "a payout that's recorded twice is marked, and can still be confirmed"
    with scenarios, test_tabs {
  set_time_limit(3m)
  play(() => {
    team = after_bos_purchases().team
    Team { ada, bo, .. } = team
    bos: Text = "/payouts/{record_payout(bo, terms_for(team.bo_id, 1_000))}"
    expect mark_at(bo, bos) is none and mark_at(ada, "/inbox") is none

    tab = ada.open_tab("/pay")
    ask_for_preview(tab, "1000")
    expect mark(tab) == bos
    tab.click("Record this payout")
    adas = tab.address()
    expect mark(tab) == bos and mark_at(bo, "/inbox") == bos and mark_at(bo, bos) == adas
    expect tab.texts(css(".possible-copy"))
      == ["Possible copy of a payout, which has the same person paid, kind, amount and day paid."]

    tab.visit("/inbox")
    expect mark(tab) == adas and bos_points(ada) == 8_000
    tab.click("Confirm")
    expect tab.has_text(css("dialog"), warning)
    tab.click("Yes, it was paid")
    expect bos_points(ada) == 4_000 and mark_at(ada, bos) is none

    bos_tab = bo.open_tab(adas)
    expect mark(bos_tab) == bos
    if each(false, true) {
      bos_tab.click("Turn down")
      expect bos_points(ada) == 4_000
      expect owed_rows(ada)[1] == "Bo · Spending | $2,000.00 | $1,000.00 | $1,000.00 | $0.00"
    } else {
      bos_tab.click("Confirm")
      expect bos_tab.has_text(css("dialog"), warning)
      bos_tab.click("Yes, it was paid")
      expect bos_points(ada) == 0
    }
  })
}

test "single repayments match each other, but not a payout's part" with scenarios, test_tabs {
  set_time_limit(3m)
  play(() => {
    Purchases { team, purchases } = after_bos_purchases()
    Team { ada, bo, cy, olga, .. } = team
    screens = purchases.map(id => Text("/entries/{id}"))
    payout: Text = "/payouts/{record_payout(ada, terms_for(team.bo_id, 600))}"
    record_payment(cy, purchases[3], 500, day_paid)
    everywhere: List<Text> = screens + [copy payout, "/inbox"]
    expect everywhere.all(address => mark_at(bo, address) is none)

    record_payment(cy, purchases[2], 500, day_paid)
    for role in [roles.Role.founder, :observer] {
      ada.send(Server.people.set_role(team.bo_id, role))
      expect screens.map(address => mark_at(bo, address)) == [none, none, screens[3], screens[2]]
      expect mark_at(bo, payout) is none
      expect bo.open_tab("/inbox").texts(css(".item:has(.possible-copy) .about > a"))
        == ["Purchase 3", "Purchase 4"]
    }

    expect everywhere.all(address => mark_at(olga, address) is none)

    tab = bo.open_tab(screens[2])
    tab.click("Confirm")
    expect tab.has_text(css("dialog"), warning)
    tab.click("Cancel")
    tab.click("Turn down")
    expect everywhere.all(address => mark_at(bo, address) is none)

    for (amount, day) in [(Amount(499.99), day_paid), (Amount(500), "2027-02-21")] {
      record_payment(cy, purchases[2], amount, day)
      expect everywhere.all(address => mark_at(bo, address) is none)
      cy.send(Server.repayments.drop(seen(cy, purchases[2])))
    }

    tab.visit(screens[3])
    tab.click("Confirm")
    expect tab.is_visible("It removes 2,000 points from Bo, and can't be undone.")
  })
}

test "a repayment that repeats a confirmed payout is marked, and that fits a phone"
    with scenarios, test_tabs {
  play(() => {
    Purchases { team, purchases } = after_bos_purchases()
    Team { ada, bo, .. } = team
    payout = record_payout(ada, terms_for(team.bo_id, 200))
    bo.send(Server.payouts.confirm(payout))
    record_payment(bo, purchases[3], 200, day_paid)
    expect bos_points(ada) == 7_200

    tab = ada.open_tab("/")
    tab.resize(360, 740)
    for address in ["/inbox", "/entries/{purchases[3]}"] {
      tab.visit(address)
      expect mark(tab) == "/payouts/{payout}" and not tab.overflows_horizontally(css("html"))
    }
  })
}

test "a repayment that repeats one on its own entry links to that entry" with scenarios, test_tabs {
  play(() => {
    Purchases { team, purchases } = after_bos_purchases()
    Team { ada, bo, cy, .. } = team
    record_payment(ada, purchases[0], 200, "2027-01-08")
    confirm_payment(bo, purchases[0])
    expect bos_points(ada) == 7_200

    payment = Payment { amount: 200, day: date("2027-01-08"), note: "Cash" }
    bo.send(Server.repayments.record(seen(bo, purchases[0]), payment))
    screen: Text = "/entries/{purchases[0]}"
    tab = cy.open_tab(screen)
    expect mark(tab) == screen and mark_at(cy, "/inbox") == screen
    expect tab.texts(css(".possible-copy")) == [
      "Possible copy of a single repayment, which has the same person paid, kind, amount and day paid.",
    ]

    tab.click("Confirm")
    tab.click("Yes, it was paid")
    expect mark(tab) is none and bos_points(ada) == 6_400 and details(cy, purchases[0]).left == 100
  })
}

test "payouts match whatever their orders and notes, until one is withdrawn"
    with scenarios, test_tabs {
  play(() => {
    Team { ada, bo, cy, bo_id, .. } = after_bos_purchases().team
    terms = terms_for(bo_id, 600, "2027-01-08")
    adas = record_payout(ada, terms)
    cys = record_payout(cy, Terms { ..terms, order: :newest_first, note: "Grant" })
    parts = [adas, cys].flat_map(id => ada.send(Server.payouts.one(id)).parts)
    expect parts.map(part => "{part.description} {part.amount}")
      == ["Purchase 1 500.00", "Purchase 2 100.00", "Purchase 4 500.00", "Purchase 3 100.00"]

    tab = ada.open_tab("/payouts/{adas}")
    expect mark(tab) == "/payouts/{cys}" and mark_at(cy, "/payouts/{cys}") == "/payouts/{adas}"
    tab.click("Withdraw")
    expect mark_at(cy, "/payouts/{cys}") is none and mark_at(bo, "/inbox") is none
    bo.send(Server.payouts.confirm(cys))
    expect bos_points(ada) == 5_600
  })
}

// ## Against a plain list of the payments

type Slot = Int where 0 <= it <= 2

// A payment differs from the usual one in at most one of these, so that many match.
type Detail = person | kind | amount | day
type Outcome = waits | confirmed | dropped

// A payout, or with a slot, a single repayment of that entry.
data Drawn { slot: Slot?, differs_in: Detail?, outcome: Outcome }

// `address` is its screen's.
data Listed { address: Text, paid: PaymentLikeness, is_waiting: Bool }

fn address_of(twin: PaymentTwin) -> Text {
  match twin {
    :payout(id) => "/payouts/{id}"
    :waiting_on(id) | :confirmed_on(id) => "/entries/{id}"
  }
}

// Checks a mark against all the payments but the one at position `own`.
fn check_mark(twin: PaymentTwin?, listed: [Listed], own: Int?, paid: PaymentLikeness) {
  var others = List<Text>()
  for i, other in listed {
    if own != i and other.paid == paid { others.push(other.address) }
  }

  expect if twin is some(other) { others.has(address_of(other)) } else { others.is_empty() }
}

fn check_marks(listed: [Listed], cy: TestClient, payees: [TestClient]) {
  var in_inbox = Map<Text, PaymentTwin?>()
  for payee in payees {
    for item in payee.send(Server.inbox.payouts_to_confirm()) {
      in_inbox["/payouts/{item.summary.id}"] = item.twin
    }

    for item in payee.send(Server.inbox.list()).filter(it => it.tray is :to_confirm) {
      in_inbox["/entries/{item.entry.version.id}"] = item.entry.proposal_twin
    }
  }

  for i, it in listed {
    id = it.address.cut_last('/').1 else never
    on_screen = if it.address.starts_with("/payouts") {
      cy.send(Server.payouts.one(id)).twin
    } else {
      details(cy, id).proposal_twin
    }

    if it.is_waiting {
      for twin in [on_screen, copy in_inbox[it.address]] { check_mark(twin, listed, i, it.paid) }
    } else if not listed.any(other => other.address == it.address and other.is_waiting) {
      expect on_screen is none
    }
  }
}

test "whatever is recorded, a waiting payment is marked just when another matches it" (
  draws: [Drawn; 8],
) with scenarios {
  set_time_limit(3m)
  play(() => {
    Team { ada, bo, cy, bo_id, .. } = after_adas_week()
    (payees, ids) = ([copy bo, copy ada], [bo_id, id_of(ada, "Ada")])

    // A payout splits over the first two entries, so that one part is like the smaller payments.
    var entries = Map<(Int, Kind), List<Text>>()
    for (who, kind) in [(0, Kind.spending), (0, Kind.equipment), (1, Kind.spending)] {
      entries[(who, kind)] = [Amount(1), 20, 21].map(
        amount => vouched(payees[who], cy, put_in(kind, amount, "2026-05-01"))
      )
    }

    var listed = List<Listed>()
    for Drawn { slot, differs_in, outcome } in draws {
      who = if differs_in == :person { 1 } else { 0 }
      paid = PaymentLikeness {
        founder_id: ids[who],
        kind: if differs_in == :kind { :equipment } else { :spending },
        amount: if differs_in == :amount { 1 } else { 2 },
        day: date(if differs_in == :day { "2027-02-21" } else { day_paid }),
      }

      is_waiting = outcome is :waits
      if slot is some(position) {
        id = entries[(who, paid.kind)][position]
        found = details(cy, id)
        if found.proposal is not none or found.left < paid.amount { continue }
        record_payment(cy, id, paid.amount, "{paid.day}")
        if outcome is :confirmed { confirm_payment(payees[who], id) }
        if outcome is :dropped { cy.send(Server.repayments.drop(seen(cy, id))) }
        listed.push(Listed { address: "/entries/{id}", paid, is_waiting })
      } else {
        terms = Terms { founder_id: ids[who], kind: paid.kind, total: paid.amount, day: paid.day }
        :fits(preview) = cy.send(Server.payouts.preview(terms)) else continue
        check_mark(preview.twin, listed, none, paid)
        id = record_payout(cy, terms)
        if outcome is :confirmed { payees[who].send(Server.payouts.confirm(id)) }
        if outcome is :dropped { cy.send(Server.payouts.drop(id)) }
        listed.push(Listed { address: "/payouts/{id}", paid, is_waiting })
      }

      if outcome is :dropped { _ = listed.pop() }
      check_marks(listed, cy, payees)
    }
  })
}
