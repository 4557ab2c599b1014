import test_tabs { css }
import server/scenarios { TestClient, becomes_true }
import ./account { signed_in }
import ./entries { put_in, seen }
import ./main { play }
import ./people { invited }
import ./periods { lead_with_rates }
import ./vouching { vouched }

pub data Team { ada: TestClient, bo: TestClient, diodes: Text, unvouched: Text }

// Ada has 1,000 + 2,000 points, and Bo has 1,500 + 500, with 600 more waiting.
pub fn small_company() -> Team {
  (ada, (bo, _)) = (lead_with_rates(), invited("Bo"))
  diodes = vouched(bo, ada, put_in(:spending, 500, "2027-01-10", "Laser diodes"))
  _ = vouched(ada, bo, put_in(:hours, 10, "2026-10-01", "Laser driver"))
  _ = vouched(ada, bo, put_in(:equipment, 1_000, "2026-12-01", "Oscilloscope"))
  _ = vouched(bo, ada, put_in(:hours, 5, "2026-12-01", "Firmware"))
  unvouched = bo.send(Server.entries.log(put_in(:hours, 10, "2027-02-01", "Test rig")))
  Team { ada, bo, diodes, unvouched }
}

test "the split counts vouched entries, and follows a new vouch" with scenarios, test_tabs {
  play(() => {
    team = small_company()
    tab = team.bo.open_tab("/")
    expect tab.texts(css(".summary")) == ["From 5,000 points that founders have vouched for"]
    expect tab.texts(css(".standings h3")) == ["Lead founder", "Bo"]
    expect tab.texts(css(".standings .share")) == ["60.00%", "40.00%"]
    expect tab.texts(css(".standings .total")) == ["3,000 points", "2,000 points"]
    expect tab.texts(css(".standings dd"))
      == ["1,000", "0", "2,000", "0", "53.57%", "500", "1,500", "0", "600", "46.43%"]
    expect tab.attribute(css(".split-bar .founder-2"), "style")?.contains("40") == true

    team.ada.send(Server.vouching.vouch(seen(team.ada, team.unvouched)))
    expect becomes_true(15s, () => tab.texts(css(".standings .share")) == ["53.57%", "46.43%"])
    expect tab.count(css(".if-vouched")) == 0
  })
}

test "with nothing vouched for, nobody owns anything" with scenarios, test_tabs {
  play(() => {
    ada = lead_with_rates()
    _ = ada.send(Server.entries.log(put_in(:hours, 10, "2027-02-01")))
    expect ada.open_tab("/").texts(css(".standings .share")) == ["0.00%"]
  })
}

test "an observer sees the same split, with no way to log" with scenarios, test_tabs {
  play(() => {
    (team, (olga, _)) = (small_company(), invited("Olga", :observer))
    tab = olga.open_tab("/")
    expect tab.texts(css(".standings .share")) == ["60.00%", "40.00%"]
    expect team.bo.open_tab("/").is_visible("Log a contribution")
      and not tab.is_visible("Log a contribution")
  })
}

test "a new company's lead is shown what's left to set up" with scenarios, test_tabs {
  play(() => {
    tab = signed_in("ada").open_tab("/")
    expect tab.is_visible("Set the rates") and tab.count(css(".steps .badge")) == 0
    _ = (lead_with_rates(), invited("Bo"))
    tab.reload()
    expect tab.count(css(".steps .badge")) == 2
  })
}
