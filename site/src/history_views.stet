// Who did what: on an entry's own screen, and for the whole company.
import avatar { Avatar }
import locale
import widgets/relative_time
import ../../src/event { Deed }
import ../../src/history { Happening }
import ./layout { Shell }
import ./wording

view ActivityScreen(before: Text? = none) at "/activity" in Shell {
  live activity = await Server.history.recent(before)

  <title>"Activity"</title>
  <header>
    <hgroup>
      <h1>"Activity"</h1>
      <p>"Everything that's been done to an entry, even one that has been deleted."</p>
    </hgroup>
  </header>
  if @activity.happenings.is_empty() { <p class="empty">"Nothing has happened yet."</p> }
  <History happenings={@activity.happenings} names_entries={true}/>
  <nav class="row">
    if before is not none { <a href="/activity">"Newest"</a> }
    if @activity.older is some(older) { <a href="/activity?before={older}" class="end">"Older"</a> }
  </nav>
}

pub view History(happenings: List<Happening>, names_entries: Bool = false) {
  <ol class="list history">
    for happening in happenings {
      <li>
        <Avatar name={happening.by}/>
        <div>
          <p>
            "{happening.by} {verb(happening.deed)} "
            if not names_entries {
              "this"
            } else if happening.entry_id is some(id) {
              <a href="/entries/{id}">{happening.contribution.description}</a>
            } else {
              <del>{happening.contribution.description}</del>
            }
          </p>
          <small class="notes">{detail(happening)}</small>
        </div>
        <relative_time.RelativeTime class="muted when" at={happening.at} is_past={true}/>
      </li>
    }
  </ol>
}

table verb(deed: Deed) -> Str {
  :logged        => "logged"
  :changed       => "changed"
  :deleted       => "deleted"
  :questioned(_) => "asked about"
  :answered(_)   => "answered a question about"
  :attached      => "attached a receipt to"
  :detached      => "removed the receipt from"
  :vouched       => "vouched for"
  :took_back     => "took back their vouch for"
  :recorded(_)   => "recorded a repayment of"
  :confirmed(_)  => "confirmed a repayment of"
  :dropped(_)    => "dropped a repayment of"
}

fn detail(happening: Happening) -> Text {
  (logged, currency) = (happening.contribution, happening.currency)
  match happening.deed {
    :recorded(payment) | :confirmed(payment) | :dropped(payment) =>
      "{wording.amount(logged.kind, payment.amount, currency)} · {locale.date(payment.day)}"
    :questioned(text) | :answered(text) => "“{text}”"
    else => wording.summary(logged, currency)
  }
}
