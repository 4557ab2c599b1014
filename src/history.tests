import test_tabs { css }
import server/scenarios
import ../share/company { Company }
import ./entries { change_amount, put_in, seen }
import ./main { play }
import ./ownership { Team, small_company }
import ./people { id_of, invited }
import ./periods { lead_with_rates }
import ./repayments { confirm_payment, record_payment }
import ./vouching
import ./workspace { describe_company }

test "an entry's history has each thing that was done to it, newest first"
    with scenarios, test_tabs {
  play(() => {
    Team { ada, bo, diodes, .. } = small_company()
    ada.send(Server.vouching.take_back(seen(ada, diodes)))
    change_amount(bo, diodes, 450)
    ada.send(Server.vouching.vouch(seen(ada, diodes)))
    record_payment(ada, diodes, 50)
    confirm_payment(bo, diodes)

    tab = bo.open_tab("/entries/{diodes}")
    expect tab.texts(css(".history p")) == [
      "Bo confirmed a repayment of this",
      "Lead founder recorded a repayment of this",
      "Lead founder vouched for this",
      "Bo changed this",
      "Lead founder took back their vouch for this",
      "Lead founder vouched for this",
      "Bo logged this",
    ]
    details = tab.texts(css(".history small"))
    expect details[0] == "$50.00 · Mar 1, 2027"
      and details[3] == "Spending · $450.00 · Jan 10, 2027"
    expect details[6] == "Spending · $500.00 · Jan 10, 2027"
  })
}

test "a deleted entry stays in the company's activity" with scenarios, test_tabs {
  play(() => {
    Team { ada, bo, diodes, .. } = small_company()
    bo.send(Server.entries.delete(seen(bo, diodes)))
    tab = ada.open_tab("/activity")
    expect tab.texts(css(".history p"))[..2] == ["Bo deleted Laser diodes", "Bo logged Test rig"]
    expect tab.count(css(".history del")) == 3
  })
}

test "a deleted entry's history stays in its own currency" with scenarios, test_tabs {
  play(() => {
    ada = lead_with_rates()
    id = ada.send(Server.entries.log(put_in(:spending, 500, "2027-02-01")))
    ada.send(Server.entries.delete(seen(ada, id)))
    describe_company(ada, Company { name: "Halo", currency: :eur, time_zone: "UTC" })
    _ = ada.send(Server.entries.log(put_in(:spending, 460, "2027-02-01")))
    expect ada.open_tab("/activity").texts(css(".history small")) == [
      "Spending · €460.00 · Feb 1, 2027",
      "Spending · $500.00 · Feb 1, 2027",
      "Spending · $500.00 · Feb 1, 2027",
    ]
  })
}

test "the second page of activity starts where the first one ends" with scenarios {
  play(() => {
    ada = lead_with_rates()
    for n in 1..=32 {
      _ = ada.send(Server.entries.log(put_in(:hours, 1, "2027-03-01", "{n}")))
    }

    second = ada.send(Server.history.recent(ada.send(Server.history.recent(none)).older))
    expect second.happenings.map(it => it.contribution.description) == ["2", "1"]
      and second.older is none
  })
}

test "an observer sees the history of only their own entries" with scenarios {
  play(() => {
    (Team { ada, bo, diodes, .. }, (olga, _)) = (small_company(), invited("Olga", :observer))
    ada.send(Server.people.set_role(id_of(ada, "Bo"), :observer))
    expect bo.send(Server.history.of_entry(diodes)).size == 2
    expect olga.send(Server.history.of_entry(diodes)).is_empty()
    expect bo.send(Server.history.recent(none)) fails e and e.kind is :forbidden
  })
}
