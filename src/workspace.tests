import test_tabs
import server/scenarios { TestClient, anonymous }
import ./account { signed_in }
import ./main { play }
import ./people { invited }

pub fn describe_company(lead: TestClient, details: Company) {
  saved = lead.send(Server.workspace.context()).company
  _ = lead.send(Server.workspace.save(Edit.of(saved, details)))
}

test "the lead names the company, and its time zone decides the date" with scenarios, test_tabs {
  play(() => {
    ada = signed_in("ada")
    tab = ada.open_tab("/company")
    tab.type("Company name", "Halo Lidar")
    tab.type("Time zone", "Pacific/Honolulu")
    tab.click("Save")
    expect tab.is_visible("Halo Lidar")
    expect "{ada.send(Server.workspace.context()).today}" == "2027-02-28"
  })
}

test "only the lead describes the company, and only with a real time zone" with scenarios {
  play(() => {
    details = Company { name: "Halo", currency: :eur, time_zone: "Mars/Olympus" }
    expect describe_company(invited("Bo").0, details) fails e and e.kind is :forbidden
    expect describe_company(signed_in("ada"), details) fails e and e.field == "time_zone"
    expect anonymous().send(Server.workspace.context()) fails e and e.kind is :signed_out
  })
}
