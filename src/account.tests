import test_tabs { open_tab }
import server/scenarios
import ./main { play }
import ./people
import ./workspace
import ./testing/helpers { invited, sign_in_by_form, signed_in }

test "signing in takes the right password, which its owner can change" with scenarios, test_tabs {
  play(() => {
    (_, tab) = (invited("ann"), open_tab("/"))
    sign_in_by_form(tab, "ann", "a-wrong-one")
    expect tab.is_visible("Those details don't match an account.")
    sign_in_by_form(tab, "ann", "a-password")
    tab.visit("/account")
    tab.type("Current password", "a-password")
    tab.type("New password", "another-password")
    tab.click("Change password")
    expect tab.is_visible("Your password has been changed.")
  })
}

test "someone changes their name, but not to one that's taken" with scenarios, test_tabs {
  play(() => {
    (ada, _) = (signed_in("ada"), invited("Bo"))
    tab = ada.open_tab("/account")
    tab.type("Your name", "BO")
    tab.click("Save name")
    expect tab.has_text(test_tabs.css("main"), "Someone on the team already has that name.")
    tab.type("Your name", "Ada Okafor")
    tab.click("Save name")
    expect ada.send(Server.workspace.context()).my_name == "Ada Okafor"
    expect ada.send(Server.people.invite("Bo", "other@example.com", :founder)) fails e
      and e.field == "name"
  })
}

test "nobody takes a name that reads like another's, or that hides a character" with scenarios {
  play(() => {
    (ada, (bo, _)) = (signed_in("ada"), invited("Bo"))
    for name in ["Lead  founder", "Lead\u{a0}founder", "Lead founder\u{200b}", "Bo\u{202e}"] {
      expect bo.send(Server.account.rename(Edit.of("Bo", name))) fails e and e.field == "name"
      expect ada.send(Server.people.invite(name, "cy@example.com", :founder)) fails e
        and e.field == "name"
    }
  })
}

test "a name is saved without its stray spaces" with scenarios, test_tabs {
  play(() => {
    ada = signed_in("ada")
    tab = ada.open_tab("/account")
    tab.type("Your name", " Ada \u{a0}Okafor ")
    tab.click("Save name")
    expect tab.is_visible("Your name is saved.") and tab.value("Your name") == "Ada Okafor"
    expect ada.send(Server.workspace.context()).my_name == "Ada Okafor"
  })
}

test "any name is either saved or refused at its field" (name: UserName) {
  var db = State {}
  saved = set_name(edit db, "bo", name) catch e {
    expect e.field == "name" and db.names.size() == 0
    return
  }

  expect db.name_of("bo") == saved and naming.key(saved) == naming.key(name)
}

test "each lead that the settings add gets a name of their own" with scenarios {
  play(() => {
    for lead in ["bo", "cy"] {
      scenarios.kill()
      scenarios.start(["ADMIN_EMAIL={lead}@example.com"])
    }

    expect signed_in("cy").send(Server.people.list()).map(person => person.name)
      == ["Lead founder", "Lead founder 2", "Lead founder 3"]
  })
}
