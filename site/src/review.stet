// Whether an entry has been vouched for, and the buttons that decide it.
import calls
import icons { Icon }
import locale
import ../../src/entries { EntryDetails }
import ../../src/entry { Status }
import ../../src/vouching
import ./wording

pub view StatusBadge(status: Status) {
  <span class="badge" class.warning={status is :waiting} class.success={status is :vouched}>
    {wording.status(status)}
  </span>
}

pub view Review(entry: EntryDetails) {
  <div class="review" class.is-vouched={entry.vouch is not none} tabindex="-1">
    if entry.vouch is some(vouch) {
      <Icon name={icons.badge_check}/>
      <p>"{vouch.by} vouched for this on {locale.moment_date(vouch.at)}."</p>
    } else {
      <Icon name={icons.hourglass}/>
      <p>"This earns nothing until a founder other than {entry.founder} vouches for it."</p>
    }
    <ReviewButtons entry={entry}/>
  </div>
}

pub view ReviewButtons(entry: EntryDetails) {
  live decision = calls.deciding_on(entry.version)

  <div class="row">
    if entry.allowed.has(:vouch) {
      <button
        class="primary"
        aria-label="Vouch for {entry.contribution.description}"
        on.click={await Server.vouching.vouch(@decision.seen)}
      >
        <Icon name={icons.check}/>
        "Vouch"
      </button>
    }
    if entry.allowed.has(:take_back) {
      <button on.click={await Server.vouching.take_back(@decision.seen)}>
        "Take back my vouch"
      </button>
    }
  </div>
}
