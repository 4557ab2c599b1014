import tasks
import test_tabs { css }
import server/scenarios { becomes_true, kill, start, wait }
import ../share/rates { Kind, date }
import ./entries
import ./main { play }
import ./people
import ./vouching
import ./testing/companies { Pair, small_company }
import ./testing/helpers {
  bos_points, change_amount, confirm_payment, details, id_of, invited, put_in, record_payment, seen,
  vouched,
}

test "each repayment removes its fraction of the points that were first earned" with scenarios {
  play(() => {
    team = small_company()
    record_payment(team.ada, team.diodes, 125)
    expect details(team.bo, team.diodes).points == 1_500
    confirm_payment(team.bo, team.diodes)
    expect details(team.bo, team.diodes).points == 1_125
    expect details(team.bo, team.diodes).status is :partly_repaid

    // This is a quarter of the first 500 again, and not a third of what's left.
    record_payment(team.bo, team.diodes, 125)
    confirm_payment(team.ada, team.diodes)
    kill()
    start([])
    expect details(team.bo, team.diodes).points == 750

    expect record_payment(team.ada, team.diodes, 250.01) fails e
      and e.message == "Only 250.00 is left to repay."
    record_payment(team.ada, team.diodes, 250)
    confirm_payment(team.bo, team.diodes)
    expect details(team.bo, team.diodes).points == 0
      and details(team.bo, team.diodes).status is :repaid
    expect record_payment(team.ada, team.diodes, 0.01) fails e
      and e.message == "This has been repaid in full."
  })
}

test "a repayment takes two people, one of whom was paid" with scenarios {
  play(() => {
    (team, (cy, _)) = (small_company(), invited("Cy"))
    record_payment(team.ada, team.diodes, 500)
    expect confirm_payment(team.ada, team.diodes) fails e and e.kind is :forbidden
    expect confirm_payment(cy, team.diodes) fails e and e.kind is :forbidden
    expect cy.send(Server.repayments.drop(seen(cy, team.diodes))) fails e and e.kind is :forbidden
    team.bo.send(Server.repayments.drop(seen(team.bo, team.diodes)))
    expect confirm_payment(team.bo, team.diodes) fails e and e.message == "No repayment is waiting."

    record_payment(team.bo, team.diodes, 500)
    expect confirm_payment(team.bo, team.diodes) fails e and e.kind is :forbidden
    expect details(cy, team.diodes).points == 1_500
    confirm_payment(cy, team.diodes)
  })
}

test "a former founder confirms their own repayment, but can't record one" with scenarios {
  play(() => {
    team = small_company()
    team.ada.send(Server.people.set_role(id_of(team.ada, "Bo"), :observer))
    expect record_payment(team.bo, team.diodes, 100) fails e and e.kind is :forbidden
    record_payment(team.ada, team.diodes, 100)
    confirm_payment(team.bo, team.diodes)
    expect details(team.bo, team.diodes).points == 1_200
  })
}

test "a repayment needs a vouched entry, and a day since it was put in" with scenarios {
  play(() => {
    team = small_company()
    expect record_payment(team.ada, team.unvouched, 1) fails e and e.kind is :forbidden
    expect record_payment(team.ada, team.diodes, 1, each("2027-01-09", "2027-03-02")) fails e
      and e.field == "day"
    record_payment(team.ada, team.diodes, 1, "2027-01-10")
  })
}

test "an entry with a repayment can't be edited, deleted or lose its vouch" with scenarios {
  play(() => {
    Pair { ada, bo, diodes, .. } = small_company()
    record_payment(ada, diodes, 100)
    if each(false, true) { confirm_payment(bo, diodes) }
    expect change_amount(bo, diodes, 900) fails e and e.kind is :forbidden
    expect bo.send(Server.entries.delete(seen(bo, diodes))) fails e and e.kind is :forbidden
    expect ada.send(Server.vouching.take_back(seen(ada, diodes))) fails e and e.kind is :forbidden
  })
}

test "a repayment that was swapped for a larger one isn't confirmed unseen" with scenarios {
  play(() => {
    Pair { ada, bo, diodes, .. } = small_company()
    record_payment(ada, diodes, 5)
    as_it_was = seen(bo, diodes)
    ada.send(Server.repayments.drop(seen(ada, diodes)))
    record_payment(ada, diodes, 500)
    expect bo.send(Server.repayments.confirm(as_it_was)) fails e and e.code == "changed_elsewhere"
  })
}

test "a payment that two people record at once, and two confirm, counts once" with scenarios {
  play(() => {
    Pair { ada, bo, diodes, .. } = small_company()
    others = [ada, invited("Cy").0]
    simulate(only: [], () => {
      recording =
        Server.repayments.record(seen(bo, diodes), Payment { amount: 200, day: date("2027-03-01") })
      expect tasks.map_index(2, i => others[i].post_call(recording)).count(it => it.status() == 200)
        == 1
      confirming = Server.repayments.confirm(seen(bo, diodes))
      expect tasks.map_index(2, _ => bo.post_call(confirming)).count(it => it.status() == 200) == 1
      expect details(bo, diodes).points == 900
    })
  })
}

test "a confirmation is saved once, even if the server crashes or its disk fails" with scenarios {
  play(() => {
    Pair { ada, bo, diodes, .. } = small_company()
    record_payment(ada, diodes, 100)
    (same_call, confirming) =
      (bo.with_header("idempotency-key", "k1"), Server.repayments.confirm(seen(bo, diodes)))
    _ = simulate(() => same_call.post_call(confirming))
    same_call.send(confirming)
    expect details(bo, diodes).points == 1_200
  })
}

// ## Through the page

test "the preview shows the split after a repayment, and changes nothing"
    with scenarios, test_tabs {
  play(() => {
    team = small_company()
    tab = team.bo.open_tab("/entries/{team.diodes}")
    expect tab.texts(css(".shift")) == ["60.00% → 85.71%", "40.00% → 14.29%"]

    tab.type("Percent of what's left", "40")
    expect tab.value("Repaid (USD)") == "200.00"
    expect tab.is_visible("That's 40.00% of the entry, so it would remove 600 of its 1,500 points.")
    expect tab.texts(css(".shift")) == ["60.00% → 68.18%", "40.00% → 31.82%"]
    expect tab.texts(css(".change")) == ["+8.18", "−8.18"]
    expect tab.count(css(".bars > :nth-child(2) > .founder-2[style*='40']")) == 1
    expect tab.count(css(".bars > :nth-child(4) > .founder-2[style*='31.82']")) == 1

    tab.type("Repaid (USD)", each("500.01", "0", "-1", "", "90000000000000000"))
    expect tab.is_visible("Choose an amount up to the $500.00 that's left.")
    expect tab.is_disabled("Record this repayment")
    expect details(team.bo, team.diodes).points == 1_500
  })
}

test "a repayment does what its preview said" with scenarios, test_tabs {
  play(() => {
    team = small_company()
    (adas, bos) =
      (team.ada.open_tab("/entries/{team.diodes}"), team.bo.open_tab("/entries/{team.diodes}"))
    adas.type("Repaid (USD)", "200")
    adas.click("Record this repayment")
    adas.set_network(each(:ok, :lost_reply(1)))
    adas.click("Record it")
    wait(45s)
    expect adas.is_enabled("Withdraw") and not adas.is_visible("Confirm")
    expect bos.texts(css(".shift")) == ["60.00% → 68.18%", "40.00% → 31.82%"]

    bos.click("Confirm")
    expect bos.is_visible("It removes 600 points from Bo, and can't be undone.")
    bos.click("Yes, it was paid")
    expect bos.texts(css(".points")) == ["900"] and bos.is_visible("−600 points")
    expect bos.is_visible("Recorded by Lead founder, confirmed by Bo")
    expect bos.is_visible("That's 60.00% of the entry, so it would remove 900 of its 1,500 points.")
    bos.visit("/")
    expect bos.texts(css(".standings .share")) == ["68.18%", "31.82%"]
  })
}

test "Confirm is stopped once if the repayment is swapped, even while it's asking"
    with scenarios, test_tabs {
  play(() => {
    Pair { ada, bo, diodes, .. } = small_company()
    record_payment(ada, diodes, 5)
    (tab, is_asking) = (bo.open_tab("/entries/{diodes}"), each(false, true))
    if is_asking { tab.click("Confirm") }

    // The page is kept from seeing the gap between the two, in which it has no Confirm.
    tab.set_network(:offline)
    ada.send(Server.repayments.drop(seen(ada, diodes)))
    record_payment(ada, diodes, 500)
    tab.set_network(:ok)
    expect becomes_true(1m, () => tab.has_text(css(".payback"), "it removes 1,500 points"))
    if not is_asking { tab.click("Confirm") }
    tab.click("Yes, it was paid")
    expect tab.has_text(css("body"), "has changed since") and bos_points(ada) == 2_000

    tab.click("Confirm")
    tab.click("Yes, it was paid")
    expect bos_points(ada) == 500
  })
}

// No two rates are the same, and the second repayment starts from an entry that's partly repaid.
test "for each kind and period, the preview is what a repayment then does"
    with scenarios, test_tabs {
  play(() => {
    Pair { ada, bo, .. } = small_company()
    (kind, day) = (each(Kind.hours, :spending, :equipment), each("2026-11-02", "2027-02-02"))
    id = vouched(bo, ada, put_in(kind, 23.99, day))
    tab = bo.open_tab("/")
    for amount in ["7.33", "16.66"] {
      points_before = details(bo, id).points
      tab.visit("/entries/{id}")
      tab.type(if kind is :hours { "Hours paid for" } else { "Repaid (USD)" }, amount)
      (effect, split_after) = (tab.texts(css(".effect")), tab.texts(css(".shift b")))
      tab.click("Record this repayment")
      tab.click("Record it")
      expect tab.texts(css(".shift b")) == split_after

      confirm_payment(ada, id)
      expect details(bo, id).repayments.last()?.points == points_before - details(bo, id).points
      tab.reload()
      removed = tab.texts(css(".repayments .number")).last() else panic("none is listed")
      expect effect[0].contains(removed.replace("−", "would remove ").replace("points", "of its"))
      tab.visit("/")
      expect tab.texts(css(".standings .share")) == split_after
    }

    expect details(bo, id).points == 0
  })
}
