// The first screen, with the suggested split.
import icons { Icon }
import locale
import ../../share/company
import ../../share/rates { Period }
import ../../src/ownership
import ../../src/people
import ../../src/periods
import ../../src/roles { Role }
import ../../src/workspace { Context }
import ./chart { Chart }
import ./layout { LogButton, Shell }
import ./split_views { Split }
import ./wording

view OverviewScreen() at "/" in Shell {
  live context = await Server.workspace.context()
  live timeline = await Server.ownership.timeline()
  live schedule = await Server.periods.list()
  live founders = @timeline.founders
  live total = @founders.sum(founder => founder.points)

  <title>"Overview"</title>
  <header>
    <hgroup>
      <h1>"Suggested ownership"</h1>
      <p class="summary">"From {wording.points(@total)} points that founders have vouched for"</p>
    </hgroup>
    if not @schedule.is_empty() { <LogButton role={@context.my_role}/> }
  </header>
  if not @founders.is_empty() {
    <Split founders={@founders}/>
    if @timeline.snapshots.is_empty() {
      <p class="empty">"The chart begins with the first entry that's vouched for."</p>
    } else {
      <Chart
        founders={@founders}
        snapshots={@timeline.snapshots}
        schedule={@schedule}
        today={@context.today}
      />
    }
    <Pointers next={rates.period_after(@schedule, @context.today)} role={@context.my_role}/>
  } else if @context.my_role is :lead {
    <FirstSteps context={@context} has_rates={not @schedule.is_empty()}/>
  } else {
    <p class="empty">"The split appears here once founders have logged what they've put in."</p>
  }
}

view Pointers(next: Period?, role: Role) {
  <div class="columns">
    if role is not :observer {
      <p class="alert">
        <Icon name={icons.hand_coins}/>
        <span>
          "To see what being paid back would change, open any "
          <a href="/entries?filter=status:vouched,status:partly_repaid">"vouched entry"</a> "."
        </span>
      </p>
    }
    if next is some(period) {
      <p class="alert upcoming">
        <Icon name={icons.trending_down}/>
        <span>
          "“{period.name}” begins on {locale.date(period.starts)}, with "
          <a href="/rates">"lower rates"</a> "."
        </span>
      </p>
    }
  </div>
}

// What the lead founder of a new company has to do.
view FirstSteps(context: Context, has_rates: Bool) {
  live everyone = Server.people.list()

  <div class="card stack measure">
    <h2>"Set up your ledger"</h2>
    <ol class="list steps">
      <Step
        to="/account"
        title="Give your name"
        is_done={not context.my_name.starts_with(company.placeholder_name)}
      >
        "It goes on your entries and vouches."
      </Step>
      <Step to="/company" title="Describe the company" is_done={context.company != company.unnamed}>
        "Its name, currency and time zone."
      </Step>
      <Step to="/rates" title="Set the rates" is_done={has_rates}>
        "Add past periods now, since they're fixed once anything is logged."
      </Step>
      <Step to="/team" title="Invite your co-founders" is_done={(@everyone?.size else 0) > 1}>
        "It takes another founder to vouch for you."
      </Step>
      <Step to="/log" title="Log the first contribution" is_done={false}>
        "Hours, spending or equipment."
      </Step>
    </ol>
  </div>
}

view Step(to: Href, title: Str, is_done: Bool, children: view()) {
  <li>
    <Icon
      name={if is_done { icons.circle_check } else { icons.circle_dashed }}
      class.success={is_done}
    />
    <div><a href={to}>{title}</a><small>children()</small></div>
    if is_done { <span class="badge success">"Done"</span> }
  </li>
}
