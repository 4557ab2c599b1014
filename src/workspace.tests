import test_tabs { css }
import server/scenarios { anonymous }
import ./entries
import ./main { play }
import ./testing/companies { lead_with_rates }
import ./testing/helpers { describe_company, invited, put_in, signed_in }

test "the lead names the company, and its time zone decides the date" with scenarios, test_tabs {
  play(() => {
    ada = signed_in("ada")
    tab = ada.open_tab("/company")
    tab.type("Company name", "Halo Lidar")
    tab.type(css("[role=combobox]"), "honolulu")
    tab.click("Pacific/Honolulu")
    tab.click("Save")
    expect tab.is_visible("Halo Lidar")
    expect "{ada.send(Server.workspace.context()).today}" == "2027-02-28"
  })
}

test "only the lead describes the company, and only with a real time zone" with scenarios {
  play(() => {
    details = Company { name: "Halo", currency: :eur, time_zone: "Mars/Olympus" }
    expect describe_company(invited("Bo").0, details) fails e and e.kind is :forbidden
    expect describe_company(signed_in("ada"), details) fails e and e.field == "time_zone"
    expect anonymous().send(Server.workspace.context()) fails e and e.kind is :signed_out
  })
}

test "once something is logged, the currency stays and the date can't go back" with scenarios {
  play(() => {
    ada = lead_with_rates()
    _ = ada.send(Server.entries.log(put_in(:spending, 10, "2027-03-01")))
    expect describe_company(ada, Company { name: "Halo", currency: :eur, time_zone: "UTC" }) fails e
      and e.message == "Amounts have already been logged in USD."

    in_hawaii = Company { name: "Halo", currency: :usd, time_zone: "Pacific/Honolulu" }
    expect describe_company(ada, in_hawaii) fails e and e.message.contains("still yesterday")
    scenarios.wait(1h)
    describe_company(ada, in_hawaii)
  })
}
