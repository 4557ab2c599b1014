import test_tabs { css }
import server/scenarios { TestClient, anonymous, kill, start }
import ./entries
import ./main { play }
import ./vouching
import ./testing/companies { Pair, small_company }
import ./testing/helpers { attach_file, details, invited, invoice, seen }

test "a founder attaches a receipt, which the others see in their inbox" with scenarios, test_tabs {
  play(() => {
    Pair { ada, bo, unvouched, .. } = small_company()
    tab = bo.open_tab("/entries/{unvouched}")
    tab.add_file("invoice.pdf", "application/pdf", invoice.bytes)
    tab.drop_files(css(".drop-zone"), ["invoice.pdf"])
    expect tab.is_visible("Bo attached a receipt to this")
    expect ada.open_tab("/inbox").attribute("invoice.pdf", "href") == "/receipts/{unvouched}"

    tab.click("Remove receipt")
    expect ada.get("/receipts/{unvouched}").status() == 404
  })
}

test "a receipt outlasts a restart, is hidden from outsiders, and goes with its entry"
    with scenarios {
  play(() => {
    (Pair { ada, bo, unvouched, .. }, (olga, _)) = (small_company(), invited("Olga", :observer))
    attach_file(bo, unvouched)
    kill()
    start([])
    path: Text = "/receipts/{unvouched}"
    expect ada.get(path).contains("20 laser diodes")
    expect olga.get(path).status() == 404 and anonymous().get(path).status() == 401
    bo.send(Server.entries.delete(seen(bo, unvouched)))
    expect ada.get(path).status() == 404
  })
}

test "only its founder changes a receipt, and not under a vouch" with scenarios {
  play(() => {
    Pair { ada, bo, unvouched, .. } = small_company()
    expect attach_file(ada, unvouched) fails e and e.kind is :forbidden
    expect attach_file(bo, unvouched, "<script>") fails e
      and e.message == "Choose a picture or a PDF."

    without_receipt = seen(ada, unvouched)
    attach_file(bo, unvouched)
    expect ada.send(Server.vouching.vouch(without_receipt)) fails e
      and e.code == "changed_elsewhere"
    expect ada.send(Server.receipts.remove(seen(ada, unvouched))) fails e and e.kind is :forbidden

    ada.send(Server.vouching.vouch(seen(ada, unvouched)))
    expect attach_file(bo, unvouched) fails e and e.kind is :forbidden
    expect bo.send(Server.receipts.remove(seen(bo, unvouched))) fails e and e.kind is :forbidden
    expect details(ada, unvouched).receipt?.name == "invoice.pdf"
  })
}

// Returns the name under which this person's browser would save the entry's receipt.
fn download_name(reader: TestClient, id: Str) -> Text {
  header = reader.get("/receipts/{id}").header("content-disposition")
  Text(header.cut_text("filename*=UTF-8''").1 else panic("{header} names no file"))
}

test "a script that begins like a PDF isn't downloaded as a script" with scenarios {
  play(() => {
    Pair { ada, bo, unvouched, .. } = small_company()
    attach_file(bo, unvouched, "%PDF-1.4\ncalc.exe\n", name: "invoice.bat")
    expect download_name(ada, unvouched) == "invoice.bat.pdf"
  })
}

test "whatever a receipt was called, it's downloaded as the kind of file that it is"
    with scenarios {
  (first_bytes, endings) = each<(List<u8>, List<Text>)>(
    (concat(["%PDF-1.4\n"]), [".pdf"]),
    (concat([[0x89], "PNG\r\n\u{1a}\n"]), [".png"]),
    ([0xff, 0xd8, 0xff, 0xe0], [".jpg", ".jpeg"]),
    (concat(["GIF89a"]), [".gif"]),
    (concat(["RIFF0000WEBPVP8 "]), [".webp"]),
  )
  play(() => {
    Pair { ada, bo, unvouched, .. } = small_company()
    fair_names = endings.flat_map(ending => ["scan{ending}", "SCAN{ending.upper_ascii()}"])

    // A name is cut off at 255 bytes, which could bare an ending that was in the middle.
    long_names = [247, 251].map(size => "{"a".repeat(size)}.bat{endings[0]}")
    odd_names: List<Text> = [
      "scan",
      "scanpdf",
      "scan.html",
      "scan.pdf.exe",
      "scan.png",
      "s\u{202e}fdp.bat",
    ]
    for name in fair_names + long_names + odd_names {
      bytes = concat([first_bytes, "<script>alert(1)</script>"])
      file: Receipt = calls.Upload { client_file_name: name, client_content_type: "a/b", bytes }
      bo.send(Server.receipts.attach(unvouched, file))
      given = download_name(ada, unvouched)
      expect endings.any(ending => given.lower_ascii().ends_with(ending)) and given.size <= 255
      expect given == name or not fair_names.has(name)
    }
  })
}

test "a receipt of 10 MB is kept, and a larger one is refused" with scenarios {
  set_time_limit(2m)
  play(() => {
    Pair { bo, unvouched, .. } = small_company()
    largest = invoice.pad_end(10_000_000)
    expect attach_file(bo, unvouched, "{largest} ") fails _
    attach_file(bo, unvouched, largest)
    expect details(bo, unvouched).receipt is not none
  })
}
