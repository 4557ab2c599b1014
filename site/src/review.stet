// Whether an entry has been vouched for, and the buttons that decide it.
import calls
import icons { Icon }
import locale
import widgets/dialog
import ../../share/contribution { Remark }
import ../../src/entries { EntryDetails }
import ../../src/entry { Status }
import ../../src/vouching
import ./wording

pub view StatusBadge(status: Status) {
  <span
    class="badge"
    class.warning={status is :waiting}
    class.danger={status is :questioned}
    class.success={status is :vouched}
  >
    {wording.status(status)}
  </span>
}

pub view Review(entry: EntryDetails) {
  <div class="review" class.is-agreed={entry.vouch is not none} tabindex="-1">
    if entry.vouch is some(vouch) {
      <Icon name={icons.badge_check}/>
      <p>"{vouch.by} vouched for this on {locale.moment_date(vouch.at)}."</p>
    } else if entry.question is some(question) {
      <Icon name={icons.message_circle_question_mark}/>
      <p class="notes">"{question.by} asks: “{question.text}”"</p>
    } else {
      <Icon name={icons.hourglass}/>
      <p>"This earns nothing until a founder other than {entry.founder} vouches for it."</p>
    }
    <ReviewButtons entry={entry}/>
  </div>
}

pub view ReviewButtons(entry: EntryDetails) {
  live decision = calls.deciding_on(entry.version)
  live description = entry.contribution.description
  var is_writing = false

  <div class="row">
    if entry.allowed.has(:question) {
      <button aria-label="Ask about {@description}" on.click={@is_writing = true}>"Ask"</button>
    }
    if entry.allowed.has(:answer) {
      <button
        class="primary"
        aria-label="Answer about {@description}"
        on.click={@is_writing = true}
      >
        "Answer"
      </button>
    }
    if entry.allowed.has(:vouch) {
      <button
        class="primary"
        aria-label="Vouch for {@description}"
        on.click={await Server.vouching.vouch(@decision.seen)}
      >
        <Icon name={icons.check}/>
        "Vouch"
      </button>
    }
    if entry.allowed.has(:take_back) {
      <button on.click={await Server.vouching.take_back(@decision.seen)}>
        "Take back my vouch"
      </button>
    }
  </div>
  if @is_writing {
    <RemarkDialog
      entry={entry}
      on.close={@is_writing = false}
      on.send={
        if entry.allowed.has(:answer) {
          await Server.vouching.answer(@decision.seen, value)
        } else {
          await Server.vouching.question(@decision.seen, value)
        }
      }
    />
  }
}

// For a question, or for the answer to one.
view RemarkDialog(entry: EntryDetails, on.send: Remark, on.close) {
  action send(text: Remark) {
    skip if running

    await on.send(text)
    await on.close()
  }

  <dialog.AlertDialog aria-label={entry.contribution.description} on.close={on.close()}>
    <form on.submit={send(form)}>
      <h2>{entry.contribution.description}</h2>
      if entry.question is some(question) {
        <p class="notes">"{question.by} asks: “{question.text}”"</p>
      }
      <label>
        if entry.allowed.has(:answer) { "Your answer" } else { "Your question for {entry.founder}" }
        <textarea name="text" required autofocus></textarea>
      </label>
      <footer>
        <button type="button" on.click={on.close()}>"Cancel"</button>
        <button class="primary">"Send"</button>
      </footer>
    </form>
  </dialog.AlertDialog>
}
