import calls { Edit }
import test_tabs
import server/scenarios { TestClient, wait }
import ../share/contribution { Amount, Contribution }
import ../share/rates { Period, Rates, date }
import ./account
import ./entries
import ./main { play }
import ./people
import ./periods { lead_with_rates }
import ./vouching
import ./testing/helpers {
  confirm_payment, invited, owed_rows, put_in, record_payment, seen, signed_in, vouched,
}

// The texts are ids.
pub data Grant {
  ada: TestClient,
  bo: TestClient,
  cy: TestClient,
  olga: TestClient,
  bo_id: Text,
  boards: Text,
  diodes: Text,
  lenses: Text,
  motor: Text,
}

pub data Team { ada: TestClient, bo: TestClient, cy: TestClient, olga: TestClient, bo_id: Text }

// Ada leads, and Olga observes. The only entry is a week of Ada's, at 100 points an hour.
pub fn after_adas_week(hours: Amount = 50) -> Team {
  ada = signed_in("ada")
  _ = ada.send(Server.account.rename(Edit.of("Lead founder", "Ada")))
  for (name, starts, rates) in [
    ("Garage", "2026-03-01", Rates { hours: 100, spending: 4, equipment: 2 }),
    ("Seed", "2027-01-01", Rates { hours: 50, spending: 2, equipment: 1 }),
  ] {
    ada.send(Server.periods.add(Period { name, starts: date(starts), rates }))
  }

  ((bo, bo_id), cy, olga) = (invited("Bo"), invited("Cy").0, invited("Olga", :observer).0)
  week = Contribution { ..put_in(:hours, hours, "2026-04-06"), until: date("2026-04-10") }
  _ = vouched(ada, cy, week)
  Team { ada, bo, cy, olga, bo_id }
}

// Ada has 6,000 points. Bo has 8,000, from four purchases of $500, whose ids are returned too.
pub fn after_bos_purchases() -> (Team, List<Text>) {
  team = after_adas_week(hours: 60)
  purchases = List.filled_by(4, i => {
    vouched(team.bo, team.cy, put_in(:spending, 500, "2026-05-0{i + 1}", "Purchase {i + 1}"))
  })

  (team, purchases)
}

// Ada and Bo have 5,000 points each. An hour ago, Cy vouched for everything but Motor.
pub fn before_the_grant() -> Grant {
  Team { ada, bo, cy, olga, bo_id } = after_adas_week()
  boards = vouched(bo, cy, put_in(:spending, 300, "2026-09-10", "Boards"))
  diodes = vouched(bo, cy, put_in(:spending, 500, "2026-05-04", "Diodes"))
  lenses = vouched(bo, cy, put_in(:spending, 100, "2026-09-10", "Lenses"))
  _ = vouched(bo, cy, put_in(:spending, 200, "2027-02-10", "Cables"))
  motor = bo.send(Server.entries.log(put_in(:spending, 70, "2026-04-01", "Motor")))
  _ = vouched(bo, cy, put_in(:hours, 20, "2027-01-15", "Firmware"))
  wait(1h)
  Grant { ada, bo, cy, olga, bo_id, boards, diodes, lenses, motor }
}

test "what's owed is in hours or money, and leaves out what isn't vouched for"
    with scenarios, test_tabs {
  play(() => {
    Grant { ada, bo, cy, boards, diodes, .. } = before_the_grant()
    expect owed_rows(cy)[1..] == [
      "Bo · Time | 20 h | 0 h | 20 h | 0 h",
      "Bo · Spending | $1,100.00 | $0.00 | $1,100.00 | $0.00",
    ]

    record_payment(ada, diodes, 120)
    confirm_payment(bo, diodes)
    record_payment(ada, boards, 45.5)
    _ = cy.send(Server.entries.log(put_in(:equipment, 9, "2027-02-01")))
    expect owed_rows(ada) == [
      "Ada · Time | 50 h | 0 h | 50 h | 0 h",
      "Bo · Time | 20 h | 0 h | 20 h | 0 h",
      "Bo · Spending | $1,100.00 | $120.00 | $980.00 | $45.50",
    ]
  })
}

test "a row comes with its first vouch, and stays once it's fully repaid"
    with scenarios, test_tabs {
  play(() => {
    (ada, (bo, _)) = (lead_with_rates(), invited("Bo"))
    id = bo.send(Server.entries.log(put_in(:spending, 0.01, "2027-02-01")))
    expect ada.open_tab("/payouts").is_visible("Nothing has been vouched for yet.")

    ada.send(Server.vouching.vouch(seen(ada, id)))
    expect owed_rows(ada) == ["Bo · Spending | $0.01 | $0.00 | $0.01 | $0.00"]
    record_payment(ada, id, 0.01)
    confirm_payment(bo, id)
    expect owed_rows(ada) == ["Bo · Spending | $0.01 | $0.01 | $0.00 | $0.00"]
  })
}

test "an observer sees only what they're owed" with scenarios, test_tabs {
  play(() => {
    Grant { ada, bo, olga, bo_id, .. } = before_the_grant()
    ada.send(Server.people.set_role(bo_id, :observer))
    expect bo.send(Server.owed.balances()).map(it => (it.founder, it.left))
      == [("Bo", 20), ("Bo", 1_100)]
    expect olga.send(Server.owed.balances()).is_empty()
    expect olga.open_tab("/payouts").is_visible("Nothing of yours has been vouched for yet.")
  })
}

test "a large team's amounts are all there" with scenarios, test_tabs {
  play(() => {
    ada = lead_with_rates()
    for n in 1..=12 {
      founder = invited("F{n}").0
      for kind in Kind.all { _ = vouched(founder, ada, put_in(kind, 7, "2027-02-01")) }
    }

    expect owed_rows(ada).size == 36
      and owed_rows(ada)[35] == "F12 · Equipment | $7.00 | $0.00 | $7.00 | $0.00"
  })
}
