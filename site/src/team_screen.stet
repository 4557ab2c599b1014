// Who has an account. The lead founder invites people and gives out roles here.
import avatar { Avatar }
import icons { Icon }
import widgets/menus
import widgets/toasts
import ../../src/people { Person }
import ../../src/roles { Role }
import ../../src/workspace
import ./layout { Field, Shell }
import ./wording

table powers(role: Role) -> Str {
  :observer => "An adviser or a former founder. Sees the split and the rates, but not the others' entries."
  :founder  => "Logs contributions, vouches for the others' and records repayments."
  :lead     => "Also sets the rates and manages accounts, even another lead's."
}

view TeamScreen() at "/team" in Shell {
  live everyone = await Server.people.list()
  live context = await Server.workspace.context()

  <title>"Team"</title>
  <header>
    <hgroup><h1>"Team"</h1><p>"Everyone who can sign in to {@context.company.name}."</p></hgroup>
    if @context.my_role is :lead {
      <a class="button" href="/company"><Icon name={icons.settings}/>"Company details"</a>
    }
  </header>
  <div class="columns">
    <div class="wide stack">
      <ul class="list team" tabindex="-1">
        for person in @everyone { <PersonRow person={person}/> }
      </ul>
      <dl class="roles">
        for role in Role.all key role {
          <div><dt>{wording.role(role)}</dt><dd>{powers(role)}</dd></div>
        }
      </dl>
    </div>
    if @context.my_role is :lead { <InviteForm/> }
  </div>
}

view PersonRow(person: Person) {
  <li>
    <Avatar name={person.name}/>
    <div>
      {person.name}
      if person.email is some(email) { <small>{email}</small> }
    </div>
    if person.is_invited { <span class="badge warning">"Invited"</span> }
    if person.is_disabled { <span class="badge danger">"Disabled"</span> }
    <span class="badge" class.primary={person.role is :lead}>{wording.role(person.role)}</span>
    if person.may_change { <PersonMenu person={person}/> }
  </li>
}

view PersonMenu(person: Person) {
  <menus.Menu class="ghost icon" aria-label="Manage {person.name}">
    view label() { <Icon name={icons.ellipsis}/> }
    for role in Role.all if role != person.role key role {
      <menus.MenuItem on.click={await Server.people.set_role(person.id, role)}>
        "Make {wording.role(role).lower_ascii()}"
      </menus.MenuItem>
    }
    <menus.MenuItem on.click={await Server.people.set_disabled(person.id, not person.is_disabled)}>
      if person.is_disabled { "Enable" } else { "Disable" }
    </menus.MenuItem>
    if person.is_invited {
      <menus.MenuItem on.click={await Server.people.withdraw(person.id)}>
        "Withdraw invitation"
      </menus.MenuItem>
    }
  </menus.Menu>
}

view InviteForm() {
  <form
    class="card"
    on.submit={
      await Server.people.invite(form)
      form.reset()
      toasts.show("The invitation is on its way.", kind: :success)
    }
  >
    <h2>"Invite someone"</h2>
    <Field label="Their name" name="name" required autocomplete="off"/>
    <Field label="Their email" name="email" type="email" required autocomplete="off"/>
    <label>
      "Their role"
      <select name="role" value="founder">
        for role in Role.all key role { <option value={role}>{wording.role(role)}</option> }
      </select>
    </label>
    <footer><button class="primary">"Invite"</button></footer>
  </form>
}
