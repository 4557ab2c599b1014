import calls
import test_tabs { css }
import server/scenarios
import ../share/company { Company }
import ../share/rates { Period, pilot, with_rates }
import ./entries
import ./main { play }
import ./payouts
import ./people
import ./periods
import ./vouching
import ./testing/companies {
  Grant, Pair, Team, before_the_grant, lead_with_rates, mistyped_startup, seed, small_company,
}
import ./testing/helpers {
  activity, change_amount, change_period, confirm_payment, describe_company, id_of, invited, put_in,
  record_payment, record_payout, seen, signed_in, terms_for, vouched,
}

test "an entry's history has each thing that was done to it, newest first"
    with scenarios, test_tabs {
  play(() => {
    Pair { ada, bo, diodes, .. } = small_company()
    ada.send(Server.vouching.take_back(seen(ada, diodes)))
    change_amount(bo, diodes, 450)
    ada.send(Server.vouching.vouch(seen(ada, diodes)))
    record_payment(ada, diodes, 50)
    confirm_payment(bo, diodes)

    tab = bo.open_tab("/entries/{diodes}")
    expect tab.texts(css(".history p")) == [
      "Bo confirmed a repayment of this",
      "Lead founder recorded a repayment of this",
      "Lead founder vouched for this",
      "Bo changed this",
      "Lead founder took back their vouch for this",
      "Lead founder vouched for this",
      "Bo logged this",
    ]
    details = tab.texts(css(".history small"))
    expect details[0] == "$50.00 · Mar 1, 2027"
      and details[3] == "Spending · $450.00 · Jan 10, 2027"
    expect details[6] == "Spending · $500.00 · Jan 10, 2027"
  })
}

test "a deleted entry stays in the company's activity" with scenarios, test_tabs {
  play(() => {
    Pair { ada, bo, diodes, .. } = small_company()
    bo.send(Server.entries.delete(seen(bo, diodes)))
    tab = ada.open_tab("/activity")
    expect tab.texts(css(".history p"))[..2] == ["Bo deleted Laser diodes", "Bo logged Test rig"]
    expect tab.count(css(".history del")) == 3
  })
}

test "a deleted entry's history stays in its own currency" with scenarios, test_tabs {
  play(() => {
    ada = lead_with_rates()
    id = ada.send(Server.entries.log(put_in(:spending, 500, "2027-02-01")))
    ada.send(Server.entries.delete(seen(ada, id)))
    describe_company(ada, Company { name: "Halo", currency: :eur, time_zone: "UTC" })
    _ = ada.send(Server.entries.log(put_in(:spending, 460, "2027-02-01")))
    expect ada.open_tab("/activity").texts(css(".history small")) == [
      "Spending · €460.00 · Feb 1, 2027",
      "Spending · $500.00 · Feb 1, 2027",
      "Spending · $500.00 · Feb 1, 2027",
    ]
  })
}

fn description(line: Happening) -> Text? {
  :entry(done) = line.about else return none
  done.contribution.description
}

test "the second page of activity starts where the first one ends" with scenarios {
  play(() => {
    ada = lead_with_rates()
    for n in 1..=32 {
      _ = ada.send(Server.entries.log(put_in(:hours, 1, "2027-03-01", "{n}")))
    }

    second = ada.send(Server.history.recent(ada.send(Server.history.recent(none)).older))

    // The other two are the periods'.
    expect second.happenings.map(description) == ["2", "1", none, none] and second.older is none
  })
}

test "an observer sees the history of only their own entries" with scenarios {
  play(() => {
    (Pair { ada, bo, diodes, .. }, (olga, _)) = (small_company(), invited("Olga", :observer))
    ada.send(Server.people.set_role(id_of(ada, "Bo"), :observer))
    expect bo.send(Server.history.of_entry(diodes)).size == 2
    expect olga.send(Server.history.of_entry(diodes)).is_empty()
    expect bo.send(Server.history.recent(none)) fails e and e.kind is :forbidden
  })
}

test "a change to the company adds one line with its values, and a save of the same adds none"
    with scenarios, test_tabs {
  play(() => {
    ada = signed_in("ada")
    halo = Company { name: "Halo", currency: :eur, time_zone: "UTC" }
    describe_company(ada, halo)
    describe_company(ada, halo)
    expect describe_company(ada, Company { ..halo, time_zone: "Mars/Olympus" }) fails _
    describe_company(ada, Company { ..halo, time_zone: "Asia/Tokyo" })
    expect activity(ada) == [
      "Lead founder changed the company's time zone from UTC to Asia/Tokyo",
      "Lead founder changed the company's name from “Our company” to “Halo”, and its currency from USD to EUR",
    ]
  })
}

test "the pages have each line once, in order, however the two sorts are mixed" with scenarios {
  (count, entry_every) = each((30, 2), (61, 2), (65, 33))
  play(() => {
    ada = lead_with_rates()
    start = ada.send(Server.history.recent(none)).happenings.size
    for n in start..count {
      if n % entry_every == 0 {
        _ = ada.send(Server.entries.log(put_in(:hours, 1, "2027-03-01", "{n}")))
      } else {
        describe_company(ada, Company { name: "{n}", currency: :usd, time_zone: "UTC" })
      }
    }

    first = ada.send(Server.history.recent(none))
    var page = copy first, lines = copy first.happenings
    while page.older is not none {
      expect page.happenings.size == 30
      page = ada.send(Server.history.recent(page.older))
      lines.extend(page.happenings)
    }

    numbers = lines.filter_map(line => match line.about {
      :company(:described(_, now)) => some(Text(now.name))
      else => description(line)
    })

    expect numbers == List.filled_by(count - start, i => "{count - 1 - i}")
    expect lines.size == count and not page.happenings.is_empty()
    for unknown in ["", "0", "x".repeat(40_000)] {
      expect ada.send(Server.history.recent(unknown)) == first
    }
  })
}

test "each change to a period adds a line with its values" with scenarios, test_tabs {
  play(() => {
    Team { ada, bo, .. } = mistyped_startup().team
    earlier = activity(bo)
    added = with_rates(pilot("2027-06-01"), 0, 1, 1)
    changed = with_rates(added, 0, 1.5, 1)
    ada.send(Server.periods.add(added))
    change_period(ada, added, changed)
    change_period(ada, changed, changed)
    ada.send(Server.periods.remove(calls.Seen.of(changed)))
    describe_company(ada, Company { ..company.unnamed, time_zone: "Asia/Tokyo" })
    expect activity(bo)
      == [
        "Ada changed the company's time zone from UTC to Asia/Tokyo",
        "Ada removed the period Pilot, from Jun 1, 2027, with hours at 0, spending at 1.5 and equipment at 1",
        "Ada changed Pilot's spending from 1 to 1.5",
        "Ada added the period Pilot, from Jun 1, 2027, with hours at 0, spending at 1 and equipment at 1",
      ] + earlier
  })
}

test "a correction, a new name and a new first day each give the old value and the new"
    with scenarios, test_tabs {
  play(() => {
    Team { ada, bo, .. } = mistyped_startup().team
    change_period(ada, seed(), seed())
    change_period(ada, seed(), with_rates(seed(), 60, 2, 1))
    expect activity(bo)[..2] == ["Ada changed Seed's hours from 0 to 60", "Cy vouched for Lenses"]

    ada.send(Server.periods.add(pilot("2027-06-01")))
    change_period(ada, pilot("2027-06-01"), Period { ..pilot("2027-07-01"), name: "Trial" })
    expect activity(bo)[0]
      == "Ada changed Pilot's name from “Pilot” to “Trial”, and its first day from Jun 1, 2027 to Jul 1, 2027"
  })
}

test "a payout has a line for each step, and its parts are only in their entries' histories"
    with scenarios, test_tabs {
  play(() => {
    Grant { team, lenses, .. } = before_the_grant()
    Team { ada, bo, cy, bo_id, .. } = team
    earlier = activity(cy)
    bo.send(Server.payouts.drop(record_payout(cy, terms_for(bo_id, 1))))
    bo.send(Server.payouts.confirm(record_payout(ada, terms_for(bo_id, 850))))

    tab = cy.open_tab("/activity")
    expect tab.texts(css(".history p"))
      == [
        "Bo confirmed a payout to Bo",
        "Ada recorded a payout to Bo",
        "Bo dropped a payout to Bo",
        "Cy recorded a payout to Bo",
      ] + earlier
    expect tab.texts(css(".history small"))[1..3]
      == ["Spending · $850.00 · 3 entries", "Spending · $1.00 · 1 entry"]
    expect tab.count(css(".history del")) == 2

    tab.visit("/entries/{lenses}")
    expect tab.texts(css(".history p"))[..3] == [
      "Bo confirmed a repayment of this",
      "Ada recorded a repayment of this",
      "Cy vouched for this",
    ]
    expect tab.texts(css(".history small"))[..2]
      .all(line => line == "$50.00 · Feb 20, 2027 · part of a payout")
  })
}

test "a dropped payout's lines stay in their own currency" with scenarios, test_tabs {
  play(() => {
    (ada, (bo, bo_id)) = (lead_with_rates(), invited("Bo"))
    id = vouched(bo, ada, put_in(:spending, 500, "2027-02-01"))
    ada.send(Server.payouts.drop(record_payout(ada, terms_for(bo_id, 20, "2027-03-01"))))
    bo.send(Server.entries.delete(seen(bo, id)))
    describe_company(ada, Company { name: "Halo", currency: :eur, time_zone: "UTC" })
    expect ada.open_tab("/activity").texts(css(".history small"))[1]
      == "Spending · $20.00 · 1 entry"
  })
}
