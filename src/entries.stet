// Logging, reading, editing and deleting one entry.
import calls { Edit, Seen }
import server/backend { Now, Tx, User }
import ../share/contribution { Contribution, Payment, Points }
import ../share/rates { Hundredths, Rate }
import ./access
import ./copies { EntryTwin }
import ./entry { Entry, Status, Version }
import ./payment_copies { PaymentTwin }
import ./pricing
import ./roles
import ./state { State }

pub data VouchDetails { by: Text, at: Moment }
pub data QuestionDetails { by: Text, text: Text }
pub data ReceiptDetails { name: Text, is_picture: Bool }

// `points` is how many the payment removes.
pub data PaymentDetails {
  payment: Payment,
  points: Points,
  recorded_by: Text,
  confirmed_by: Text?,
  payout_id: Text?,
}

// `twin` is there if this is a possible copy, and `proposal_twin` if its waiting repayment is.
pub data EntryDetails {
  version: Version,
  founder_id: Text,
  founder: Text,
  contribution: Contribution,
  period: Text,
  rate: Rate,
  worth: Points,
  points: Points,
  status: Status,
  twin: EntryTwin?,
  vouch: VouchDetails?,
  question: QuestionDetails?,
  receipt: ReceiptDetails?,
  left: Hundredths,
  repayments: List<PaymentDetails>,
  proposal: PaymentDetails?,
  proposal_twin: PaymentTwin?,
  allowed: List<access.Action>,
}

export query one(user: User, db: State, now: Now, id: Text) -> EntryDetails {
  claim if succeeds {
    visible = access.visible_rows(db, user).map(((key, stored)) => (key, state.inside(stored)))
    db.entry_at(id) is some(saved)
      and identical(result, describe(db, user, now, id, saved, result.twin, result.proposal_twin))
      and result.twin == copies.expected_twin(visible, id, saved)
      and payment_copies.is_repayments_mark(db, user, id, saved, result.proposal_twin)
  }

  saved = access.entry(db, user, id)

  // A vouched entry is never marked, so that saves reading the rest.
  twin = if saved.vouch is none {
    copies.twin_of(access.entries(db, user), id, saved)
  } else {
    none
  }

  proposal_twin = payment_copies.mark_on_repayment(db, user, id, saved)
  describe(db, user, now, id, saved, twin, proposal_twin)
}

pub fn describe(
  db: State,
  user: User,
  now: Moment,
  id: Str,
  saved: Entry,
  twin: EntryTwin?,
  proposal_twin: PaymentTwin?,
) -> EntryDetails {
  claim result.version.id == id and result.twin == twin and result.proposal_twin == proposal_twin

  // The preview is worked out from these.
  claim result.contribution == saved.contribution
    and result.rate == saved.rate
    and result.left == saved.left()
  claim result.worth == saved.worth() and result.points == saved.points()
  claim result.proposal?.points == saved.proposal.map(proposed => saved.points_of(proposed.payment))
  claim result.repayments.size == saved.repayments.size and every i, paid in saved.repayments {
    result.repayments[i].payment == paid.payment
      and result.repayments[i].points == saved.points_of(paid.payment)
  }

  EntryDetails {
    version: Version { id, revision: saved.revision },
    founder_id: saved.founder_id,
    founder: db.name_of(saved.founder_id),
    contribution: saved.contribution,
    period: rates.period_on(db.schedule, saved.contribution.day)?.name else "",
    rate: saved.rate,
    worth: saved.worth(),
    points: saved.points(),
    status: saved.status(),
    twin,
    vouch: saved.vouch.map(vouch => VouchDetails { by: db.name_of(vouch.by), at: vouch.at }),
    question: saved.question.map(asked => QuestionDetails {
      by: db.name_of(asked.by),
      text: asked.text,
    }),
    receipt: access.receipt(db, user, id)
      .map(file => ReceiptDetails { name: file.name, is_picture: file.is_picture() }),
    left: saved.left(),
    repayments: saved.repayments.map(paid => PaymentDetails {
      payment: paid.payment,
      points: saved.points_of(paid.payment),
      recorded_by: db.name_of(paid.recorded_by),
      confirmed_by: db.name_of(paid.confirmed_by),
      payout_id: paid.payout_id,
    }),
    proposal: saved.proposal.map(proposed => PaymentDetails {
      payment: proposed.payment,
      points: saved.points_of(proposed.payment),
      recorded_by: db.name_of(proposed.by),
      confirmed_by: none,
      payout_id: proposed.payout_id,
    }),
    proposal_twin,
    allowed: access.allowed(user, now, saved),
  }
}

// allow(mass-assignment): a founder sets every field of their own contribution.
export mutation log(user: User, edit db: State, edit tx: Tx, logged: Contribution) -> Text {
  claim succeeds
    == (roles.is_founder(user.role)
      and pricing.can_be_logged(old db.schedule, old db.today(tx.now), logged))
  claim if succeeds { db.entry_at(result)?.contribution == logged }

  access.check_is_founder(user)
  rate = pricing.rate_for(db.schedule, db.today(tx.now), logged)
  db.add_entry(edit tx, Entry { founder_id: user.id, contribution: logged, rate })
}

// allow(mass-assignment): a founder sets every field of their own contribution.
export mutation change(
  user: User,
  edit db: State,
  edit tx: Tx,
  id: Text,
  edited: Edit<Contribution>,
) -> Contribution {
  claim if succeeds { db.entry_at(id)?.contribution == result }

  saved = access.entry_to(db, user, tx.now, id, :change)
  logged = edited.over(saved.contribution)
  if logged != saved.contribution {
    rate = pricing.rate_for(db.schedule, db.today(tx.now), logged)
    db.save_entry(edit tx, id, Entry { ..saved, contribution: logged, rate, vouch: none }, :changed)
  }

  logged
}

export mutation delete(user: User, edit db: State, edit tx: Tx, seen: Seen<Version>) {
  saved = access.seen_entry(db, user, tx.now, seen, :change)
  db.delete_entry(edit tx, seen.value.id, saved)
}
