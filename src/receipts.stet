// A picture or a PDF that backs up an entry. It's part of what's vouched for, so it can only be
// attached or removed before that.
import calls { Seen }
import server/backend { After, Request, Tx, User }
import server/backend_uploads { SavedFile }
import server/http
import server/private_rows { Private }
import ./access
import ./entry { Version }
import ./state { database, State }

pub type Receipt = calls.Upload<10_000_000>

export mutation attach(_: User, id: Text, file: Receipt) -> After<Attaching, ()> {
  run in background

  After(Attaching { id, file })
}

data Attaching { id: Text, file: Receipt }

Attaching is backend_uploads.Change {
  fn save(self, user: User, edit db: State, edit tx: Tx, file: SavedFile) {
    saved = access.entry_to(db, user, tx.now, @id, :attach)
    if not file.is_picture() and file.media_type != "application/pdf" {
      fail calls.invalid("Choose a picture or a PDF.")
    }

    db.receipts.put(@id, Private(user.id, file))
    db.save_entry(edit tx, @id, saved, :attached)
  }
}

export mutation remove(user: User, edit db: State, edit tx: Tx, seen: Seen<Version>) {
  saved = access.seen_entry(db, user, tx.now, seen, :attach)
  if not db.receipts.has(seen.value.id) { return }
  db.receipts.remove(seen.value.id)
  db.save_entry(edit tx, seen.value.id, saved, :detached)
}

pub fn send(caller: http.SignedIn<Text>, edit out: http.Stream, request: Request, id: Str) {
  folder = database.upload_folder()
  backend_uploads.send(request, caller, database.state(), folder, edit out, (db, user) => {
    access.receipt(db, user, id) else fail calls.not_found()
  })
}
