// An entry's receipt, and the controls for attaching one.
import calls
import icons { Icon }
import uploads
import ../../src/entries { EntryDetails }
import ../../src/receipts

action attach(file: File, id: Text) {
  overlap if running

  _ = await uploads.send(file, () => await Server.receipts.attach(id, file), group: id)
}

pub view Receipt(entry: EntryDetails) {
  live id = entry.version.id
  live decision = calls.deciding_on(entry.version)
  live may_attach = entry.allowed.has(:attach)

  if entry.receipt is some(receipt) {
    if receipt.is_picture {
      // The revision makes the browser fetch a picture that has been replaced.
      <img src="/receipts/{@id}?revision={entry.version.revision}" alt="The receipt"/>
    }
    <div class="row">
      <ReceiptLink id={@id} name={receipt.name}/>
      if @may_attach {
        <button class="ghost small" on.click={await Server.receipts.remove(@decision.seen)}>
          "Remove receipt"
        </button>
      }
    </div>
  } else if @may_attach {
    <uploads.DropZone class="empty" on.files={if value.first() is some(file) { attach(file, @id) }}>
      "A picture or a PDF of up to 10 MB makes this easier to vouch for."
      <uploads.FileButton
        accept="image/*,.pdf"
        multiple={false}
        on.files={if value.first() is some(file) { attach(file, @id) }}
      >
        "Attach a receipt"
      </uploads.FileButton>
      <uploads.UploadList group={@id}/>
    </uploads.DropZone>
  }
}

pub view ReceiptLink(id: Str, name: Str) {
  <a class="with-icon" href="/receipts/{id}" target="_blank" rel="external">
    <Icon name={icons.paperclip}/>{name}
  </a>
}
