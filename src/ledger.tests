import test_tabs { BrowserTab, css }
import server/scenarios { TestClient }
import ./entries
import ./main { play }
import ./payouts
import ./people
import ./testing/companies { Team, after_bos_purchases, lead_with_rates }
import ./testing/helpers {
  confirm_payment, invited, ledger_lines, put_in, record_payment, record_payout, terms_for, vouched,
}

fn titles(tab: BrowserTab) -> List<Text> { tab.texts(css("tbody .row-link")) }

// Returns the lines that Download gives, without their quotes.
fn download(tab: BrowserTab) -> List<Text> {
  tab.click("Download")
  newest = tab.downloads().last() else panic("nothing was downloaded")
  newest.text().replace("\"", "").lines().map(line => Text(line))
}

// Returns the lead, Bo, and Bo's id.
fn with_three_entries() -> (TestClient, TestClient, Text) {
  (ada, (bo, bo_id)) = (lead_with_rates(), invited("Bo"))
  _ = vouched(bo, ada, put_in(:spending, 250, "2027-01-15", "Laser diodes"))
  _ = ada.send(Server.entries.log(put_in(:equipment, 900, "2027-02-20", "Oscilloscope")))
  _ = vouched(ada, bo, put_in(:hours, 12.5, "2026-10-02", "Laser driver"))
  (ada, bo, bo_id)
}

test "the ledger lists every entry, latest first, and adds up what counts"
    with scenarios, test_tabs {
  play(() => {
    tab = with_three_entries().0.open_tab("/entries")
    expect tab.texts(css("tbody td")).chunks(7).map(cells => cells.join(" | ")) == [
      "Oscilloscope | Lead founder | Feb 20, 2027 | Equipment | $900.00 | Waiting | 0",
      "Laser diodes | Bo | Jan 15, 2027 | Spending | $250.00 | Vouched | 750",
      "Laser driver | Lead founder | Oct 2, 2026 | Time | 12.5 h | Vouched | 1,250",
    ]
    expect tab.texts(css(".summary")) == ["3 entries · 2,000 points"]
  })
}

test "the ledger is searched, filtered and sorted" with scenarios, test_tabs {
  play(() => {
    (ada, _, bo_id) = with_three_entries()
    tab = ada.open_tab("/entries?search=laser&sort=-points")
    expect titles(tab) == ["Laser driver", "Laser diodes"]
    tab.visit("/entries?filter=founder:{bo_id}")
    expect titles(tab) == ["Laser diodes"] and tab.is_visible("1 entry · 750 points")
    tab.visit("/entries?filter=status:vouched,kind:hours,kind:equipment")
    expect titles(tab) == ["Laser driver"]
  })
}

test "each column sorts by what it shows" with scenarios {
  play(() => {
    (sort, expected) = each(
      ("description", "Laser diodes, Laser driver, Oscilloscope"),
      ("founder", "Laser diodes, Laser driver, Oscilloscope"),
      ("day", "Laser driver, Laser diodes, Oscilloscope"),
      ("-amount", "Oscilloscope, Laser diodes, Laser driver"),
      ("status", "Oscilloscope, Laser driver, Laser diodes"),
      ("points", "Oscilloscope, Laser diodes, Laser driver"),
    )
    found = with_three_entries().0.send(Server.ledger.search(Query { sort }))
    expect found.page.rows.map(line => line.description).join(", ") == expected
  })
}

test "the total covers every page" with scenarios {
  play(() => {
    found = with_three_entries().0.send(Server.ledger.search(Query { page: 2, page_size: 2 }))
    expect found.page.rows.map(line => line.description) == ["Laser driver"]
      and found.points == 2_000
  })
}

test "a founder who becomes an observer sees only their own entries" with scenarios {
  play(() => {
    (ada, bo, bo_id) = with_three_entries()
    ada.send(Server.people.set_role(bo_id, :observer))
    expect ledger_lines(bo).map(line => line.description) == ["Laser diodes"]
  })
}

test "the entries that match are downloaded as a spreadsheet" with scenarios, test_tabs {
  play(() => {
    (ada, bo, _) = with_three_entries()
    record_payment(ada, ledger_lines(ada)[1].id, 100)
    confirm_payment(bo, ledger_lines(ada)[1].id)
    _ = bo.send(Server.entries.log(put_in(:hours, 1, "2027-01-20", "=laser()")))
    expect download(ada.open_tab("/entries?search=laser"))[1..] == [
      "'=laser(),Bo,2027-01-20,2027-01-20,hours,1.00,hours,60.00,,0.00,0.0000",
      "Laser diodes,Bo,2027-01-15,2027-01-15,spending,250.00,USD,3.00,Lead founder,100.00,450.0000",
      "Laser driver,Lead founder,2026-10-02,2026-10-02,hours,12.50,hours,100.00,Bo,0.00,1250.0000",
    ]
  })
}

test "an observer filters, sorts and downloads just their own entries" with scenarios, test_tabs {
  set_time_limit(3m)
  play(() => {
    Team { ada, bo, olga, bo_id, .. } = after_bos_purchases().team
    bo.send(Server.payouts.confirm(record_payout(ada, terms_for(bo_id, 600, "2027-01-08"))))
    ada.send(Server.people.set_role(bo_id, :observer))
    tab = bo.open_tab("/entries?filter=status:repaid,status:partly_repaid&sort=points")
    expect tab.texts(css("tbody td")).chunks(7).map(cells => cells.join(" | ")) == [
      "Purchase 1 | Bo | May 1, 2026 | Spending | $500.00 | Repaid | 0",
      "Purchase 2 | Bo | May 2, 2026 | Spending | $500.00 | Partly repaid | 1,600",
    ]
    expect download(tab)[1..] == [
      "Purchase 1,Bo,2026-05-01,2026-05-01,spending,500.00,USD,4.00,Cy,500.00,0.0000",
      "Purchase 2,Bo,2026-05-02,2026-05-02,spending,500.00,USD,4.00,Cy,100.00,1600.0000",
    ]

    tab.visit("/entries")
    expect download(tab)[1..].map(line => Text(line.cut(',').0))
      == ["Purchase 4", "Purchase 3", "Purchase 2", "Purchase 1"]
    expect download(olga.open_tab("/entries"))
      == ["Contribution,Founder,First day,Last day,Kind,Amount,Unit,Rate,Vouched by,Repaid,Points"]
  })
}
