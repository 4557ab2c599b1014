// What the scenes' people do and read, with one helper for each job. A helper that only one file
// needs stays in that file.
import calls { Edit, Seen }
import test_tabs { BrowserTab, css }
import extra/data_table { Query }
import server/scenarios {
  Checkpoint, TestClient, anonymous, as_user, becomes_true, checkpoint, last_as_reply,
}
import ../../share/company { Company }
import ../../share/contribution { Amount, Contribution, Payment, Points }
import ../../share/rates { Kind, Period, date }
import ../account
import ../entries { EntryDetails }
import ../entry { Version }
import ../ledger { Line }
import ../ownership
import ../payout { Plan, Terms }
import ../payouts { Preview }
import ../people
import ../periods
import ../receipts { Receipt }
import ../repayments
import ../reset
import ../roles { Role }
import ../vouching
import ../workspace

// ## Signing in

fn email_of(name: Str) -> Text { "{name.lower_ascii()}@example.com" }

// The settings in `play` add the lead founder, who is `signed_in("ada")`.
pub fn signed_in(name: Str) -> TestClient {
  signing_in = Server.account.sign_in(email_of(name), "a-password")
  as_user(name).with_login(anonymous().post_call(signing_in))
}

pub fn sign_in_by_form(tab: BrowserTab, name: Str, password: Str) {
  tab.type("Email", email_of(name))
  tab.type("Password", password)
  tab.click("Sign in")
}

// Returns the code in the newest mail to them, which starts with that or with a link that ends in
// it.
pub fn mailed_code(name: Str, since: Checkpoint) -> Text {
  to_them: Text = "MAIL {email_of(name)}"
  expect becomes_true(20s, () => not since.outgoing_calls(to_them).is_empty())
  line = copy last_as_reply(since.outgoing_calls(to_them)).body.lines()[0]
  Text(line.cut('#').1 else line)
}

// ## The team

// Returns the code in their link.
pub fn invite_by(lead: TestClient, name: Str, role: Role) -> Text {
  since = checkpoint()
  lead.send(Server.people.invite(name, email_of(name), role))
  mailed_code(name, since)
}

pub fn link_works(code: Str) -> Bool {
  anonymous().send(Server.reset.set_password(code, "a-password")) catch e {
    expect e.code == "bad-link"
    return false
  }

  true
}

// Returns someone who has accepted Ada's invitation, and their account's id.
pub fn invited(name: Str, role: Role = :founder) -> (TestClient, Text) {
  lead = signed_in("ada")
  expect link_works(invite_by(lead, name, role))
  (signed_in(name), id_of(lead, name))
}

pub fn id_of(lead: TestClient, name: Str) -> Text {
  everyone = lead.send(Server.people.list())
  address = email_of(name)
  copy (everyone.first_where(it => it.email == address) else panic("not listed")).id
}

pub fn team_names(reader: TestClient) -> List<Text> {
  reader.send(Server.people.list()).map(person => person.name)
}

// ## The company and its rates

pub fn describe_company(lead: TestClient, details: Company) {
  saved = lead.send(Server.workspace.context()).company
  _ = lead.send(Server.workspace.save(Edit.of(saved, details)))
}

pub fn change_period(lead: TestClient, was: Period, now: Period) {
  _ = lead.send(Server.periods.change(was.starts, Edit.of(was, now)))
}

// ## Entries

pub fn put_in(kind: Kind, amount: Amount, day: Str, description: Str = "Optics") -> Contribution {
  Contribution { kind, description, amount, day: date(day) }
}

pub fn details(reader: TestClient, id: Str) -> EntryDetails { reader.send(Server.entries.one(id)) }

pub fn seen(reader: TestClient, id: Str) -> Seen<Version> { Seen.of(details(reader, id).version) }

pub fn change_amount(founder: TestClient, id: Str, amount: Amount) {
  saved = details(founder, id).contribution
  _ = founder.send(Server.entries.change(id, Edit.of(saved, Contribution { ..saved, amount })))
}

// Logs a contribution, has someone vouch for it, and returns its id.
pub fn vouched(founder: TestClient, voucher: TestClient, logged: Contribution) -> Text {
  id = founder.send(Server.entries.log(logged))
  voucher.send(Server.vouching.vouch(seen(voucher, id)))
  id
}

pub fn ask_about(founder: TestClient, id: Str) {
  founder.send(Server.vouching.question(seen(founder, id), "What was it for?"))
}

pub const invoice = "%PDF-1.4\n20 laser diodes\n%%EOF\n"

pub fn attach_file(
  founder: TestClient,
  id: Str,
  contents: Str = invoice,
  name: Str = "invoice.pdf",
) {
  file: Receipt = calls.Upload {
    client_file_name: name,
    client_content_type: "application/pdf",
    bytes: contents.bytes,
  }

  founder.send(Server.receipts.attach(id, file))
}

// ## Paying back

pub fn record_payment(recorder: TestClient, id: Str, amount: Amount, day: Str = "2027-03-01") {
  payment = Payment { amount, day: date(day) }
  recorder.send(Server.repayments.record(seen(recorder, id), payment))
}

pub fn confirm_payment(confirmer: TestClient, id: Str) {
  confirmer.send(Server.repayments.confirm(seen(confirmer, id)))
}

// The day of a payout, unless a test gives another.
pub const day_paid = "2027-02-20"

// A payout to this person for spending, oldest first.
pub fn terms_for(founder_id: Str, total: Amount, day: Str = day_paid) -> Terms {
  Terms { founder_id, kind: :spending, total, day: date(day) }
}

pub fn previewed(founder: TestClient, terms: Terms) -> Preview {
  match founder.send(Server.payouts.preview(terms)) {
    :fits(preview) => preview
    :refused(reason) => {
      // Recording it is refused in the same words.
      _ = founder.send(Server.payouts.record(Seen.of(Plan { terms, parts: [] }))) catch e {
        expect e.kind is :invalid and e.message == reason
        fail e
      }

      panic("it was recorded")
    }
  }
}

// Returns the payout's id.
pub fn record_payout(founder: TestClient, terms: Terms) -> Text {
  founder.send(Server.payouts.record(Seen.of(previewed(founder, terms).plan)))
}

// Fills in a payout to Bo for spending, and asks for its preview.
pub fn ask_for_preview(tab: BrowserTab, total: Str, day: Str = day_paid) {
  tab.type("Person paid", "Bo")
  tab.type("Repaid (USD)", total)
  tab.type("Paid on", day)
  tab.click("Preview")
}

// ## Reading the figures

pub fn bos_points(reader: TestClient) -> Points? {
  reader.send(Server.ownership.standings()).first_where(it => it.name == "Bo")?.points
}

pub fn ledger_lines(reader: TestClient) -> List<Line> {
  reader.send(Server.ledger.search(Query {})).page.rows
}

// The rows of What's owed, each with its cells joined.
pub fn owed_rows(reader: TestClient) -> List<Text> {
  cells = reader.open_tab("/payouts").texts(css(".owed tbody td"))
  cells.chunks(5).map(row => row.join(" | "))
}

// The first line of each item in this founder's activity, newest first.
pub fn activity(founder: TestClient) -> List<Text> {
  founder.open_tab("/activity").texts(css(".history p"))
}
