// What the screens share.
import avatar { Avatar }
import icons { Icon }
import router
import widgets/dialog
import widgets/toasts
import widgets/tooltips
import ../../src/inbox
import ../../src/roles { Role }
import ../../src/workspace
import ./sign_in { SignInAgain }

// Goes around every screen, including the sign-in form.
pub view Layout(children: view()) {
  <title>"Founders' Ledger"</title>
  if Server.session_ended { <SignInAgain/> }

  // An invisible screen keeps its typing and its scroll position.
  <div class.signed-out={Server.session_ended}>children()</div>
  <dialog.ConfirmDialog/>
  <toasts.ToastList/>
  <tooltips.Tooltips/>

  // The last title wins, and the screen's may be private.
  if Server.session_ended { <title>"Sign in again"</title> }
}

// Goes around the screens that a visitor can open.
pub view Narrow(children: view()) in Layout { <main class="flow narrow">children()</main> }

// Goes around the screens that need an account.
pub view Shell(children: view()) in Layout {
  live context = await Server.workspace.context()
  live waiting = await Server.inbox.count()

  // Shows what the others do meanwhile.
  task live { await Server.follow_changes() }

  <div class="shell side">
    <header>
      <a class="brand" href="/"><Icon name={icons.radar}/>{@context.company.name}</a>
      <nav>
        <a href="/" aria-current={current("")}><Icon name={icons.chart_area}/>"Overview"</a>
        <a href="/inbox" aria-current={current("inbox")}>
          <Icon name={icons.inbox}/>
          "Inbox"
          if @waiting > 0 { <span class="badge primary">"{@waiting}"</span> }
        </a>
        <a href="/entries" aria-current={current("entries")}>
          <Icon name={icons.book_open}/>"Ledger"
        </a>
        <a href="/payouts" aria-current={current("payouts")}>
          <Icon name={icons.hand_coins}/>"Payouts"
        </a>
        if @context.my_role is not :observer {
          <a href="/activity" aria-current={current("activity")}>
            <Icon name={icons.history}/>"Activity"
          </a>
        }
        <a href="/rates" aria-current={current("rates")}>
          <Icon name={icons.trending_down}/>"Rates"
        </a>
        <a href="/team" aria-current={current("team")}><Icon name={icons.users}/>"Team"</a>
      </nav>
      <div class="row me">
        <a href="/account" aria-label="Your account">
          <Avatar name={@context.my_name}/>
          <span class="wide-only">{@context.my_name}</span>
        </a>
        <button
          class="ghost icon"
          aria-label="Sign out"
          data-tip="Sign out"
          on.click={Server.sign_out("/")}
        >
          <Icon name={icons.log_out}/>
        </button>
      </div>
    </header>
    <main class="flow">children()</main>
  </div>
}

fn current(section: Str) -> Literal? {
  if (router.segments().first() else "") == section { "page" } else { none }
}

pub view LogButton(role: Role) {
  if role is not :observer {
    <a class="button primary" href="/log"><Icon name={icons.plus}/>"Log a contribution"</a>
  }
}

// An input and its label. If what's typed is refused, Stet puts the reason after the label, inside
// the div.
pub view Field(label: Str, ...input) {<div><label>{label} <input .../></label></div>}
