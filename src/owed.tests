import test_tabs
import server/scenarios
import ./entries
import ./main { play }
import ./people
import ./vouching
import ./testing/companies { Grant, Team, before_the_grant, lead_with_rates }
import ./testing/helpers {
  confirm_payment, invited, owed_rows, put_in, record_payment, seen, vouched,
}

test "what's owed is in hours or money, and leaves out what isn't vouched for"
    with scenarios, test_tabs {
  play(() => {
    Grant { team, boards, diodes, .. } = before_the_grant()
    Team { ada, bo, cy, .. } = team
    expect owed_rows(cy)[1..] == [
      "Bo · Time | 20 h | 0 h | 20 h | 0 h",
      "Bo · Spending | $1,100.00 | $0.00 | $1,100.00 | $0.00",
    ]

    record_payment(ada, diodes, 120)
    confirm_payment(bo, diodes)
    record_payment(ada, boards, 45.5)
    _ = cy.send(Server.entries.log(put_in(:equipment, 9, "2027-02-01")))
    expect owed_rows(ada) == [
      "Ada · Time | 50 h | 0 h | 50 h | 0 h",
      "Bo · Time | 20 h | 0 h | 20 h | 0 h",
      "Bo · Spending | $1,100.00 | $120.00 | $980.00 | $45.50",
    ]
  })
}

test "a row comes with its first vouch, and stays once it's fully repaid"
    with scenarios, test_tabs {
  play(() => {
    (ada, (bo, _)) = (lead_with_rates(), invited("Bo"))
    id = bo.send(Server.entries.log(put_in(:spending, 0.01, "2027-02-01")))
    expect ada.open_tab("/payouts").is_visible("Nothing has been vouched for yet.")

    ada.send(Server.vouching.vouch(seen(ada, id)))
    expect owed_rows(ada) == ["Bo · Spending | $0.01 | $0.00 | $0.01 | $0.00"]
    record_payment(ada, id, 0.01)
    confirm_payment(bo, id)
    expect owed_rows(ada) == ["Bo · Spending | $0.01 | $0.01 | $0.00 | $0.00"]
  })
}

test "an observer sees only what they're owed" with scenarios, test_tabs {
  play(() => {
    Team { ada, bo, olga, bo_id, .. } = before_the_grant().team
    ada.send(Server.people.set_role(bo_id, :observer))
    expect bo.send(Server.owed.balances()).map(it => (it.founder, it.left))
      == [("Bo", 20), ("Bo", 1_100)]
    expect olga.send(Server.owed.balances()).is_empty()
    expect olga.open_tab("/payouts").is_visible("Nothing of yours has been vouched for yet.")
  })
}

test "a large team's amounts are all there" with scenarios, test_tabs {
  play(() => {
    ada = lead_with_rates()
    for n in 1..=12 {
      founder = invited("F{n}").0
      for kind in Kind.all { _ = vouched(founder, ada, put_in(kind, 7, "2027-02-01")) }
    }

    expect owed_rows(ada).size == 36
      and owed_rows(ada)[35] == "F12 · Equipment | $7.00 | $0.00 | $7.00 | $0.00"
  })
}
