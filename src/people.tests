import test_tabs { css }
import server/scenarios { TestClient, anonymous, checkpoint }
import ./account { mailed_code, signed_in }
import ./main { play }
import ./reset
import ./workspace

// Returns someone whom the lead has invited, and their account's id.
pub fn invited(name: Str, role: Role = :founder) -> (TestClient, Text) {
  (lead, since) = (signed_in("ada"), checkpoint())
  lead.send(Server.people.invite(name, "{name.lower_ascii()}@example.com", role))
  anonymous().send(Server.reset.set_password(mailed_code(name, since), "a-password"))
  (signed_in(name), id_of(lead, name))
}

pub fn id_of(lead: TestClient, name: Str) -> Text {
  everyone = lead.send(Server.people.list())
  address: Text = "{name.lower_ascii()}@example.com"
  copy (everyone.first_where(it => it.email == address) else panic("not listed")).id
}

test "the lead invites a founder, makes them an observer, and disables them"
    with scenarios, test_tabs {
  play(() => {
    (tab, since) = (signed_in("ada").open_tab("/team"), checkpoint())
    tab.type("Their name", "Bo")
    tab.type("Their email", "bo@example.com")
    tab.click("Invite")
    expect tab.texts(css(".team .badge")) == ["Lead founder", "Invited", "Founder"]
    anonymous().send(Server.reset.set_password(mailed_code("bo", since), "a-password"))

    bo = signed_in("bo")
    expect bo.send(Server.workspace.context()).my_role is :founder
    tab.click("Manage Bo")
    tab.click("Make observer")
    expect bo.send(Server.workspace.context()).my_role is :observer
    tab.click("Manage Bo")
    tab.click("Disable")
    expect bo.send(Server.people.list()) fails e and e.kind is :signed_out
  })
}

test "a founder sees who is on the team, but can't invite or change anyone" with scenarios {
  play(() => {
    (bo, _) = invited("Bo")
    everyone = bo.send(Server.people.list())
    expect everyone.size == 2 and everyone.all(it => it.email is none and not it.may_change)
    expect bo.send(Server.people.invite("Cy", "cy@example.com", :founder)) fails e
      and e.kind is :forbidden
    for person in everyone {
      expect bo.send(Server.people.set_disabled(person.id, true)) fails e and e.kind is :forbidden
      expect bo.send(Server.people.set_role(person.id, :lead)) fails e and e.kind is :forbidden
    }
  })
}

test "a lead can disable another, even the first, but not themselves" with scenarios {
  play(() => {
    ((bo, bo_id), first) = (invited("Bo", :lead), signed_in("ada"))
    bo.send(Server.people.set_disabled(id_of(bo, "ada"), true))
    expect first.send(Server.people.list()) fails e and e.kind is :signed_out
    expect bo.send(Server.people.set_disabled(bo_id, true)) fails e and e.kind is :forbidden
  })
}

test "an invitation can't be withdrawn or sent again once it's been accepted" with scenarios {
  play(() => {
    (ada, (bo, bo_id)) = (signed_in("ada"), invited("Bo"))
    expect ada.send(Server.people.withdraw(bo_id)) fails e and e.code == "in_use"
    expect ada.send(Server.people.invite("Robert", "bo@example.com", :observer)) fails e
      and e.code == "taken"
    context = bo.send(Server.workspace.context())
    expect context.my_name == "Bo" and context.my_role is :founder
  })
}
