import calls { Edit }
import tasks
import test_tabs { css }
import server/scenarios { anonymous, checkpoint, kill, start }
import ./entries
import ./history
import ./main { play }
import ./reset
import ./workspace
import ./testing/companies { Team, mistyped_startup }
import ./testing/helpers {
  activity, describe_company, id_of, invited, mailed_code, put_in, signed_in,
}

test "the lead invites a founder, makes them an observer, and disables them"
    with scenarios, test_tabs {
  play(() => {
    (tab, since) = (signed_in("ada").open_tab("/team"), checkpoint())
    tab.type("Their name", "Bo")
    tab.type("Their email", "bo@example.com")
    tab.click("Invite")
    expect tab.texts(css(".team .badge")) == ["Lead founder", "Invited", "Founder"]
    anonymous().send(Server.reset.set_password(mailed_code("bo", since), "a-password"))

    bo = signed_in("bo")
    expect bo.send(Server.workspace.context()).my_role is :founder
    tab.click("Manage Bo")
    tab.click("Make observer")
    expect bo.send(Server.workspace.context()).my_role is :observer
    tab.click("Manage Bo")
    tab.click("Disable")
    expect bo.send(Server.people.list()) fails e and e.kind is :signed_out
  })
}

test "a founder sees who is on the team, but can't invite or change anyone" with scenarios {
  play(() => {
    (bo, _) = invited("Bo")
    everyone = bo.send(Server.people.list())
    expect everyone.size == 2 and everyone.all(it => it.email is none and not it.may_change)
    expect bo.send(Server.people.invite("Cy", "cy@example.com", :founder)) fails e
      and e.kind is :forbidden
    for person in everyone {
      expect bo.send(Server.people.set_disabled(person.id, true)) fails e and e.kind is :forbidden
      expect bo.send(Server.people.set_role(person.id, :lead)) fails e and e.kind is :forbidden
    }
  })
}

test "a lead can disable another, even the first, but not themselves" with scenarios {
  play(() => {
    ((bo, bo_id), first) = (invited("Bo", :lead), signed_in("ada"))
    bo.send(Server.people.set_disabled(id_of(bo, "ada"), true))
    expect first.send(Server.people.list()) fails e and e.kind is :signed_out
    expect bo.send(Server.people.set_disabled(bo_id, true)) fails e and e.kind is :forbidden
  })
}

test "an invitation can't be withdrawn or sent again once it's been accepted" with scenarios {
  play(() => {
    (ada, (bo, bo_id)) = (signed_in("ada"), invited("Bo"))
    expect ada.send(Server.people.withdraw(bo_id)) fails e and e.code == "in_use"
    expect ada.send(Server.people.invite("Robert", "bo@example.com", :observer)) fails e
      and e.code == "taken"
    context = bo.send(Server.workspace.context())
    expect context.my_name == "Bo" and context.my_role is :founder
  })
}

test "a change of role is in the activity, in order among the entries' lines"
    with scenarios, test_tabs {
  play(() => {
    Team { ada, bo, olga, .. } = mistyped_startup().team
    (earlier, cy_id) = (activity(bo), id_of(ada, "Cy"))
    ada.send(Server.people.set_role(cy_id, :observer))
    _ = bo.send(Server.entries.log(put_in(:hours, 1, "2027-03-01")))
    ada.send(Server.people.set_role(cy_id, :founder))
    describe_company(ada, company.unnamed)
    expect activity(bo)
      == [
        "Ada changed Cy's role from observer to founder",
        "Bo logged Optics",
        "Ada changed Cy's role from founder to observer",
      ] + earlier
    expect olga.send(Server.history.recent(none)) fails e and e.kind is :forbidden
  })
}

test "a withdrawn invitation and a new name stay in the activity, with no address"
    with scenarios, test_tabs {
  play(() => {
    Team { ada, bo, cy, .. } = mistyped_startup().team
    ada.send(Server.people.invite("Zed", "zed@example.com", :founder))
    ada.send(Server.people.withdraw(id_of(ada, "Zed")))
    _ = bo.send(Server.account.rename(Edit.of("Bo", "Bo Lind")))
    kill()
    start([])
    lines = activity(cy)
    expect lines[..3] == [
      "Bo Lind changed their name from “Bo” to “Bo Lind”",
      "Ada withdrew Zed's invitation",
      "Ada invited Zed as a founder",
    ]
    expect lines.has("Ada invited Bo Lind as a founder")
      and lines.has("Ada invited Olga as an observer")

    reply = cy.post_call(Server.history.recent(none))
    expect reply.contains("Zed") and not reply.contains("@") and not reply.contains("example.com")
  })
}

test "inviting someone again tells of any new role or name" with scenarios, test_tabs {
  play(() => {
    ada = signed_in("ada")
    ada.send(Server.people.invite("Zed", "zed@example.com", :observer))
    ada.send(Server.people.invite("Zed", "zed@example.com", :observer))
    ada.send(Server.people.invite("Zedd", "zed@example.com", :lead))
    ada.send(Server.people.withdraw(id_of(ada, "Zed")))
    expect activity(ada) == [
      "Lead founder withdrew Zedd's invitation",
      "Lead founder invited Zedd as a lead founder",
      "Lead founder changed Zedd's role from observer to lead founder",
      "Lead founder changed Zedd's name from “Zed” to “Zedd”",
      "Lead founder invited Zed as an observer",
      "Lead founder invited Zed as an observer",
    ]
  })
}

test "a change to an account adds a line only if it's saved and makes a difference"
    with scenarios, test_tabs {
  play(() => {
    (ada, (bo, bo_id)) = (signed_in("ada"), invited("Bo"))
    ada.send(Server.people.set_role(bo_id, :founder))
    _ = bo.send(Server.account.rename(Edit.of("Bo", " Bo ")))
    expect bo.send(Server.account.rename(Edit.of("Bo", "Lead founder"))) fails _
    expect ada.send(Server.people.withdraw(bo_id)) fails _
    expect ada.send(Server.people.invite("Bo", "other@example.com", :founder)) fails _
    expect ada.send(Server.people.set_role("nobody", :founder)) fails e and e.kind is :not_found
    expect ada.send(Server.people.set_role(id_of(ada, "ada"), each(:lead, :founder))) fails e
      and e.kind is :forbidden
    for is_disabled in [false, true, true, false] {
      ada.send(Server.people.set_disabled(bo_id, is_disabled))
    }

    expect activity(ada) == [
      "Lead founder enabled Bo's account again",
      "Lead founder disabled Bo's account",
      "Lead founder invited Bo as a founder",
    ]
  })
}

test "a further lead from the settings is the server's doing" with scenarios, test_tabs {
  play(() => {
    expect activity(signed_in("ada")).is_empty()
    for _ in 0..2 {
      kill()
      start(["ADMIN_EMAIL=bo@example.com"])
    }

    expect activity(signed_in("bo"))
      == ["The server added Lead founder 2 as a lead founder, from its settings"]
  })
}

test "leads who change a role at once leave lines that follow on from each other" with scenarios {
  play(() => {
    (ada, (bo, _), (cy, cy_id)) = (signed_in("ada"), invited("Bo", :lead), invited("Cy"))
    simulate(only: [], () => {
      _ = tasks.map_index(3, i => match i {
        0 => ada.send(Server.people.set_role(cy_id, :observer))
        1 => bo.send(Server.people.set_role(cy_id, :observer))
        else => bo.send(Server.people.set_role(cy_id, :lead))
      })

      var role = Role.founder
      for line in ada.send(Server.history.recent(none)).happenings.reversed() {
        :company(:account(AccountAct { step: :set_role(was, now), .. })) = line.about else continue
        expect was == role and now != was
        role = now
      }

      expect cy.send(Server.workspace.context()).my_role == role and role is not :founder
    })
  })
}
