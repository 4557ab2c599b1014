// The ledger's button that vouches for all that it's showing, and the question that it asks first.
import icons { Icon }
import extra/data_table { Query }
import widgets/dialog
import widgets/toasts
import ../../src/bulk_vouching { Batch }
import ./wording

pub view VouchForThese(query: Query) {
  // This doesn't follow the ledger, so a yes is always to the question that was read.
  var asked: Batch? = none

  action vouch(batch: Batch) {
    skip if running

    count = await Server.bulk_vouching.vouch(batch.entries)
    @asked = none
    toasts.show(outcome(count, batch.entries.size - count))
  }

  <button on.click={@asked = await Server.bulk_vouching.preview(query)}>
    <Icon name={icons.check_check}/>
    "Vouch for these"
  </button>
  if @asked is some(batch) {
    <Question
      batch={batch}
      is_saving={vouch.running}
      on.yes={vouch(batch)}
      on.close={@asked = none}
    />
  }
}

view Question(batch: Batch, is_saving: Bool, on.yes, on.close) {
  live title: Text = if batch.entries.is_empty() {
    "There's nothing to vouch for"
  } else {
    "Vouch for {entries(batch.entries.size)}?"
  }

  <dialog.AlertDialog aria-label={@title} on.close={on.close()}>
    <form class="batch" on.submit={on.yes()}>
      <h2>{@title}</h2>
      if not batch.people.is_empty() {
        <ul class="list">
          for person in batch.people {
            <li>
              <div>{person.founder}<small>{entries(person.entry_count)}</small></div>
              <b class="number">"{wording.points(person.points)} points"</b>
            </li>
          }
        </ul>
      }
      for reason in reasons(batch) key reason { <p>{reason}</p> }
      <footer>
        <button type="button" autofocus disabled={is_saving} on.click={on.close()}>
          if batch.entries.is_empty() { "Close" } else { "Cancel" }
        </button>
        if not batch.entries.is_empty() { <button class="primary">"Yes, vouch"</button> }
      </footer>
    </form>
  </dialog.AlertDialog>
}

fn entries(count: Int) -> Text { count.with_noun("entry", "entries") }

fn reasons(batch: Batch) -> List<Text> {
  var lines = List<Text>()
  for (count, one, many) in [
    (batch.questioned, "questioned entry is", "questioned entries are"),
    (
      batch.taken_back,
      "entry whose vouch was taken back is",
      "entries whose vouches were taken back are",
    ),
    (batch.possible_copies, "possible copy is", "possible copies are"),
    (batch.own, "entry of your own is", "entries of your own are"),
  ] {
    if count > 0 { lines.push("{count.with_noun(one, many)} left.") }
  }

  lines
}

fn outcome(vouched: Int, skipped: Int) -> Text {
  told: Text = "You vouched for {entries(vouched)}."
  if skipped == 0 { return told }
  "{told} {skipped.with_noun("was", "were")} skipped, since the ledger changed meanwhile."
}
