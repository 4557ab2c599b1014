// The rules about saved data. They run after every change, whichever mutation made it, and if one
// is broken, nothing is saved. `stet prove` shows that no mutation breaks one.
part of state

pub State is saved_state.Stored {
  keeps_members = true
  keeps_jobs = true
  staff_role = Role.lead.rank()

  fn rules(before: State, after: State, edit tx: saved_state.Tx) {
    State { company: details, schedule, names } = after
    is_lead = roles.is_lead(tx.role)

    only_own_name = names.all_changes(before.names, (id, _, _) => id == tx.user_id)
    tx.guard_rule("only a lead can set someone else's name", is_lead or only_own_name)

    kept_company =
      tx.keeps_rule("only a lead describes the company", is_lead or details == before.company)
    proved require kept_company

    kept_rates = tx.keeps_rule("only a lead sets the rates", is_lead or schedule == before.schedule)
    proved require kept_rates
  }
}
