// A picture or a PDF that backs up an entry. It's part of what's vouched for, so it can only be
// attached or removed before that.
import calls { Seen }
import server/backend { After, Request, Tx, User }
import server/backend_uploads { SavedFile }
import server/http
import server/private_rows { Private }
import ./access
import ./entry { Version }
import ./state { database, State }

pub type Receipt = calls.Upload<10_000_000>

export mutation attach(_: User, id: Text, file: Receipt) -> After<Attaching, ()> {
  run in background

  After(Attaching { id, file })
}

data Attaching { id: Text, file: Receipt }

Attaching is backend_uploads.Change {
  fn save(self, user: User, edit db: State, edit tx: Tx, file: SavedFile) {
    saved = access.entry_to(db, user, tx.now, @id, :attach)
    if endings_for(file.media_type).is_empty() { fail calls.invalid("Choose a picture or a PDF.") }
    db.receipts.put(@id, Private(user.id, file))
    db.save_entry(edit tx, @id, saved, :attached)
  }
}

export mutation remove(user: User, edit db: State, edit tx: Tx, seen: Seen<Version>) {
  saved = access.seen_entry(db, user, tx.now, seen, :attach)
  if not db.receipts.has(seen.value.id) { return }
  db.receipts.remove(seen.value.id)
  db.save_entry(edit tx, seen.value.id, saved, :detached)
}

pub fn send(caller: http.SignedIn<Text>, edit out: http.Stream, request: Request, id: Str) {
  folder = database.upload_folder()
  backend_uploads.send(request, caller, database.state(), folder, edit out, (db, user) => {
    file = access.receipt(db, user, id) else fail calls.not_found()
    SavedFile { ..file, name: name_to_save_as(file) }
  })
}

// A computer opens a file by the end of its name, which the sender chose. So a script that begins
// like a PDF has to be saved as one. The cut leaves room for the ending in 255 bytes.
fn name_to_save_as(file: SavedFile) -> Text {
  endings = endings_for(file.media_type)
  if endings.any(ending => file.name.lower_ascii().ends_with(ending)) { return file.name }
  "{file.name.first_bytes(200)}{endings.first() else panic("attach refuses other types")}"
}

// The types of file that a receipt can be, and how their names end.
table endings_for(media_type: Str) -> List<Text> {
  "application/pdf" => [".pdf"]
  "image/png"       => [".png"]
  "image/jpeg"      => [".jpg", ".jpeg"]
  "image/gif"       => [".gif"]
  "image/webp"      => [".webp"]
  else              => []
}
