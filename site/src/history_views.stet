// Who did what: on an entry's own screen, and for the whole company.
import avatar { Avatar }
import icons { Icon }
import locale
import widgets/relative_time
import ../../src/event { Deed }
import ../../src/history { EntryDeed, Happening, PayoutDeed }
import ./layout { Shell }
import ./notice_wording
import ./wording

view ActivityScreen(before: Text? = none) at "/activity" in Shell {
  live activity = await Server.history.recent(before)

  <title>"Activity"</title>
  <header>
    <hgroup>
      <h1>"Activity"</h1>
      <p>
        "Every change to the team, the rates, the company, the payouts and the entries, even deleted ones."
      </p>
    </hgroup>
  </header>
  if @activity.happenings.is_empty() { <p class="empty">"Nothing has happened yet."</p> }
  <History happenings={@activity.happenings} names_entries={true}/>
  <nav class="row">
    if before is not none { <a href="/activity">"Newest"</a> }
    if @activity.older is some(older) { <a href="/activity?before={older}" class="end">"Older"</a> }
  </nav>
}

pub view History(happenings: List<Happening>, names_entries: Bool = false) {
  <ol class="list history">
    for happening in happenings {
      <li>
        if happening.by is some(name) {
          <Avatar name={name}/>
        } else {
          <span class="avatar"><Icon name={icons.server}/></span>
        }
        <div>
          by = happening.by else "The server"
          match happening.about {
            :entry(done) => <EntryLine by={by} done={done} names_entry={names_entries}/>
            :payout(done) => <PayoutLine by={by} done={done}/>
            :company(act) => <p>"{by} {notice_wording.sentence(by, act)}"</p>
          }
        </div>
        <relative_time.RelativeTime class="muted when" at={happening.at} is_past={true}/>
      </li>
    }
  </ol>
}

view EntryLine(by: Str, done: EntryDeed, names_entry: Bool) {
  <p>
    "{by} {verb(done.deed)} "
    if not names_entry {
      "this"
    } else if done.entry_id is some(id) {
      <a href="/entries/{id}">{done.contribution.description}</a>
    } else {
      <del>{done.contribution.description}</del>
    }
  </p>
  <small class="notes">{detail(done)}</small>
}

view PayoutLine(by: Str, done: PayoutDeed) {
  live act = done.act

  <p>
    "{by} {@act.step.name} "
    if done.is_listed {
      <a href="/payouts/{@act.id}">"a payout to {done.founder}"</a>
    } else {
      <del>"a payout to {done.founder}"</del>
    }
  </p>
  <small>{wording.payout_summary(@act.kind, @act.total, @act.entry_count, @act.currency)}</small>
}

table verb(deed: Deed) -> Str {
  :logged        => "logged"
  :changed       => "changed"
  :deleted       => "deleted"
  :questioned(_) => "asked about"
  :answered(_)   => "answered a question about"
  :reopened      => "reopened an unanswered question about"
  :attached      => "attached a receipt to"
  :detached      => "removed the receipt from"
  :vouched       => "vouched for"
  :took_back     => "took back their vouch for"
  :recorded(_)   => "recorded a repayment of"
  :confirmed(_)  => "confirmed a repayment of"
  :dropped(_)    => "dropped a repayment of"
}

fn detail(done: EntryDeed) -> Text {
  (logged, currency) = (done.contribution, done.currency)
  match done.deed {
    :recorded(payment) | :confirmed(payment) | :dropped(payment) => {
      paid: Text =
        "{wording.amount(logged.kind, payment.amount, currency)} · {locale.date(payment.day)}"
      if done.is_in_payout { "{paid} · part of a payout" } else { paid }
    }
    :questioned(text) | :answered(text) => "“{text}”"
    else => wording.summary(logged, currency)
  }
}
