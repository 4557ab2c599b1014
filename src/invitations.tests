import tasks
import test_tabs
import server/scenarios { TestClient, anonymous, checkpoint, consistently, kill, start, wait }
import ./main { play }
import ./people
import ./reset
import ./roles { Role }
import ./workspace
import ./testing/companies { Team, after_bos_purchases }
import ./testing/helpers {
  activity, bos_points, id_of, invite_by, invited, link_works, mailed_code, signed_in, team_names,
}

test "a lead who is disabled or demoted loses the invitations that they were the last to send"
    with scenarios, test_tabs {
  set_time_limit(3m)
  play(() => {
    Team { ada, bo, bo_id, .. } = after_bos_purchases().team
    ada.send(Server.people.set_role(bo_id, :lead))
    (dis, eds) = (invite_by(bo, "Di", :lead), invite_by(bo, "Ed", :observer))
    expect link_works(invite_by(bo, "Fay", :founder))
    _ = invite_by(bo, "Gus", :founder)
    (guss, earlier) = (invite_by(ada, "Gus", :founder), activity(ada))

    (removing, line, restoring) = each(
      (
        Server.people.set_disabled(bo_id, true),
        "Ada disabled Bo's account",
        Server.people.set_disabled(bo_id, false),
      ),
      (
        Server.people.set_role(bo_id, :founder),
        "Ada changed Bo's role from lead founder to founder",
        Server.people.set_role(bo_id, :lead),
      ),
    )
    ada.send(removing)
    expect not link_works(dis) and not link_works(eds)
    expect activity(ada)[..4]
      == ["Ada withdrew Ed's invitation", "Ada withdrew Di's invitation", line, earlier[0]]

    ada.send(restoring)
    expect team_names(ada) == ["Ada", "Bo", "Cy", "Olga", "Fay", "Gus"]
    expect not link_works(dis) and not link_works(eds) and link_works(guss)
    expect signed_in("Fay").send(Server.workspace.context()).my_role is :founder

    // Fay's mail shows that the others' would have come by then.
    wait(1h)
    since = checkpoint()
    for name in ["di", "ed", "fay"] {
      anonymous().send(Server.reset.send_link("{name}@example.com"))
    }

    _ = mailed_code("fay", since)
    expect consistently(20s, () => since.outgoing_calls("MAIL").size == 1)
  })
}

test "someone whom a demoted lead invited can be invited again, and gets only the new role"
    with scenarios {
  play(() => {
    Team { ada, bo, bo_id, .. } = after_bos_purchases().team
    ada.send(Server.people.set_role(bo_id, :lead))
    first = invite_by(bo, "Di", :lead)
    ada.send(Server.people.set_role(bo_id, :observer))
    second = invite_by(ada, "Di", :founder)
    expect not link_works(first) and link_works(second)
    expect signed_in("Di").send(Server.workspace.context()).my_role is :founder
    expect bos_points(ada) == 8_000
  })
}

test "an invitation that races its sender's removal doesn't outlast it" with scenarios {
  play(() => {
    (ada, (bo, bo_id)) = (signed_in("ada"), invited("Bo", :lead))
    removing =
      each(Server.people.set_disabled(bo_id, true), Server.people.set_role(bo_id, :founder))
    simulate(only: [], () => {
      _ = tasks.map_index(2, i => if i == 0 {
        _ = bo.post_call(Server.people.invite("Di", "di@example.com", :lead))
      } else {
        ada.send(removing)
      })

      expect team_names(ada) == ["Lead founder", "Bo"]
    })
  })
}

// ## Against a plain list of the invitations

// Ada is always a lead, and Bo and Cy begin as leads.
type Lead = ada | bo | cy
type Invitee = di | ed | fay

type Step =
  | invite(Lead, Invitee, Role)
  | accept(Invitee)
  | promote(Lead, Invitee)
  | disable(Lead, Invitee)
  | remove(Lead, Removal)
  | crash

// `keep` saves their role again, and enables them though they aren't disabled.
type Removal = disable | make_founder | make_observer | keep

data Sent { by: Lead, code: Text, is_accepted: Bool = false, is_disabled: Bool = false }

fn try_step(edit team: Map<Invitee, Sent>, edit leads: List<TestClient>, step: Step) {
  match step {
    :invite(by, who, role) => if not team.has(who)
        or not (team[who].is_accepted or team[who].is_disabled) {
      team[who] = Sent { by, code: invite_by(leads[Int(by)], who.name, role) }
    }
    :accept(who) => if edit team.get(who) is some(sent) and not sent.is_accepted {
      sent.is_accepted = link_works(sent.code)
      expect sent.is_accepted != sent.is_disabled
    }
    :promote(by, who) => if team.has(who) {
      leads[Int(by)].send(Server.people.set_role(id_of(leads[0], who.name), :lead))
    }
    :disable(by, who) => if edit team.get(who) is some(sent) {
      leads[Int(by)].send(Server.people.set_disabled(id_of(leads[0], who.name), true))
      sent.is_disabled = true
    }
    :remove(who, removal) => if who is not :ada { remove(edit team, edit leads, who, removal) }
    :crash => {
      kill()
      start([])
    }
  }
}

// Ada puts them back at once, which restores nothing.
fn remove(
  edit team: Map<Invitee, Sent>,
  edit leads: List<TestClient>,
  who: Lead,
  removal: Removal,
) {
  (ada, id) = (copy leads[0], id_of(leads[0], who.name))
  match removal {
    :disable => ada.send(Server.people.set_disabled(id, true))
    :make_founder => ada.send(Server.people.set_role(id, :founder))
    :make_observer => ada.send(Server.people.set_role(id, :observer))
    :keep => {}
  }

  ada.send(Server.people.set_disabled(id, false))
  ada.send(Server.people.set_role(id, :lead))
  if removal is :keep { return }
  if removal is :disable { leads[Int(who)] = signed_in(who.name) }
  for _, sent in team {
    if sent.by == who and not sent.is_accepted { expect not link_works(sent.code) }
  }

  team.retain((_, sent) => sent.by != who or sent.is_accepted)
}

test "whatever the leads do, an invitation lasts just as long as its last sender does" (
  first: [(Lead, Role); 3],
  steps: [Step; 8],
) with scenarios {
  set_time_limit(3m)
  play(() => {
    var leads: List<TestClient> = [signed_in("ada"), invited("bo", :lead).0, invited("cy", :lead).0]
    var team = Map<Invitee, Sent>()
    for i, (by, role) in first {
      try_step(edit team, edit leads, :invite(by, Invitee.all[i], role))
    }

    for step in steps[..] + [Step.remove(:bo, :disable), :remove(:cy, :make_founder)] {
      try_step(edit team, edit leads, step)
      expect team_names(leads[0])[3..] == team.keys().map(who => Text(who.name))
    }

    for who in Invitee.all { try_step(edit team, edit leads, :accept(who)) }
  })
}
