// The periods and their rates.
import calls
import icons { Icon }
import locale
import time { Date }
import widgets/dialog
import ../../share/rates { Kind, Period, Rates }
import ../../src/periods
import ../../src/workspace { Context }
import ./layout { Shell }
import ./period_forms { CorrectionDialog, NewPeriodDialog, PeriodEditor }
import ./wording

view RatesScreen() at "/rates" in Shell {
  live schedule = await Server.periods.list()
  live context = await Server.workspace.context()
  var is_adding = false

  <title>"Rates"</title>
  <header>
    <hgroup>
      <h1>"Rates"</h1>
      <p>
        "The points that each kind of contribution earns. Earlier periods were riskier, so they're worth more."
      </p>
    </hgroup>
    if @context.my_role is :lead {
      <button class="primary" on.click={@is_adding = true}>
        <Icon name={icons.plus}/>"Add a period"
      </button>
    }
  </header>
  if @schedule.first() is some(first) {
    <ol class="periods" tabindex="-1">
      for period in @schedule key period.starts {
        <PeriodCard
          period={period}
          next_starts={rates.period_after(@schedule, period.starts)?.starts}
          highest={first.rates}
          context={@context}
        />
      }
    </ol>
    <p class="muted">
      if @context.has_entries {
        "New rates never change what's already been logged. A lead can raise one of the current period's rates until something of that kind is logged in it. Otherwise a period is fixed once it has begun."
      } else {
        "Add any past periods now. Once something has been logged, every period that has begun is fixed."
      }
    </p>
  } else {
    <p class="empty">
      "There are no rates yet. Nothing can be logged until the lead founder adds the first period."
    </p>
  }
  if @is_adding {
    <NewPeriodDialog latest={@schedule.last()} context={@context} on.close={@is_adding = false}/>
  }
}

view PeriodCard(period: Period, next_starts: Date?, highest: Rates, context: Context) {
  live has_begun = period.starts <= context.today
  live has_ended = next_starts is some(day) and day <= context.today

  <li class="card period" class.current={@has_begun and not @has_ended}>
    <div>
      <div class="row">
        <h2>{period.name}</h2>
        if @has_ended {
          <span class="badge">"Ended"</span>
        } else if @has_begun {
          <span class="badge primary">"Current"</span>
        } else {
          <span class="badge warning">"Upcoming"</span>
        }
      </div>
      <p class="muted dates">
        if next_starts?.plus_days(-1) is some(last_day) {
          {wording.days(period.starts, last_day)}
        } else {
          "From {locale.date(period.starts)}"
        }
      </p>
    </div>
    <dl>
      for kind in Kind.all {
        rate = period.rates.of_kind(kind)
        <div>
          <dt>"For {wording.unit(kind, context.company.currency)}"</dt>
          <dd>{locale.number(rate)}</dd>
          <div class="gauge" aria-hidden="true">
            <span style.width="{100 * rate.units / max(1, highest.of_kind(kind).units)}%"></span>
          </div>
        </div>
      }
    </dl>
    <div class="row actions">
      if @has_ended and context.has_entries {
        <Fixed/>
      } else if context.my_role is :lead {
        if @has_begun and context.has_entries {
          <CorrectButton period={period} context={context}/>
        } else {
          <PeriodButtons period={period} context={context}/>
        }
      }
    </div>
  </li>
}

view Fixed() {
  <span class="muted fixed"><Icon name={icons.lock}/>"Fixed"</span>
}

view CorrectButton(period: Period, context: Context) {
  live correctable = Server.periods.correctable()
  var is_correcting = false

  kinds = @correctable else return

  if kinds.is_empty() {
    <Fixed/>
  } else {
    <button aria-label="Correct {period.name}" on.click={@is_correcting = true}>
      <Icon name={icons.pencil}/>"Correct"
    </button>
  }

  // This stays open if an entry takes the last rate meanwhile, so that saving says why it can't.
  if @is_correcting {
    <CorrectionDialog
      period={period}
      kinds={kinds}
      context={context}
      on.close={@is_correcting = false}
    />
  }
}

view PeriodButtons(period: Period, context: Context) {
  live decision = calls.deciding_on(period)
  var is_editing = false

  <button
    class="ghost icon"
    aria-label="Edit {period.name}"
    data-tip="Edit"
    on.click={@is_editing = true}
  >
    <Icon name={icons.pencil}/>
  </button>
  <button
    class="ghost icon"
    aria-label="Remove {period.name}"
    data-tip="Remove"
    on.click={
      if await dialog.confirm("Remove {period.name}?", accept: "Remove", is_destructive: true) {
        await Server.periods.remove(@decision.seen)
      }
    }
  >
    <Icon name={icons.trash_2}/>
  </button>
  if @is_editing {
    <PeriodEditor period={period} context={context} on.close={@is_editing = false}/>
  }
}
