# Notes

## Open questions
- The ticket's five rules apply "to what's already saved". That's taken to cover what an earlier release has already let through: a question that an edit closed is opened again, and an invitation from a lead who was already removed is refused. So a founder may have to answer an old question that their edit did settle. Is that wanted?

## Rules that always hold

### Who may see and do what
- Nobody joins without an invitation from the lead founder, and a visitor sees nothing.
- Once a lead is disabled or demoted, nobody gets in by an unaccepted invitation that the activity shows they were the last to send. Enabling or promoting them again restores none.
- An **observer**, such as an adviser or a former founder, sees the split, the rates and who is on the team. They see no entries, amounts owed or payouts but their own, and all that they can do is settle a repayment or a payout that's waiting.
- A **founder** also sees every entry and payout, logs their own entries, vouches for or questions the others', records repayments, and previews and records payouts.
- The **lead founder** is a founder who also sets the rates and the company's details, invites people and gives out roles. Only a lead sees email addresses.

### Entries
- Nobody vouches for their own entry, not even the lead.
- An entry that nobody has vouched for earns nothing.
- A vouched entry earns its amount times the rate of the period in which it was put in, however late it's logged or vouched for.
- Nobody logs, edits or deletes an entry for someone else.
- A vouch is for the entry as it stood. Changing the entry takes the vouch away.
- Only an answer or a vouch closes a question. An edit leaves it open.
- A receipt is part of what's vouched for. Only its founder attaches or removes it, and only while the entry is unvouched.
- Whoever vouched can take it back for 24 hours, if they're still a founder and the entry has no repayment, waiting or confirmed. Those hours never pause, even while it can't be done. After that, nobody can take points from you without your agreement.
- **Vouch for these** vouches only for entries that the ledger's search and filters found, as they stood when it asked. It never vouches for one that has an open question or is a possible copy, or whose vouch has ever been taken back, by anyone and whatever edits have followed. It never replaces a vouch.
- Nobody logs a day that hasn't come.
- There's no vesting, so someone who leaves keeps their points.

### Repayments
- Repaying part of an entry removes exactly that fraction of the points that it first earned.
- Nobody is repaid more than they put in, or for an entry that isn't vouched for.
- A repayment counts once two people agree on it, one of whom is the person who was paid. That holds even though they could refuse it falsely, and someone who has left has to stay on as an observer to confirm theirs.
- Until then, whoever recorded it or anyone who could confirm it can drop it, and nobody else can. Someone who is no longer a founder can only do so on their own entry.
- A confirmed repayment is never changed or removed, and nor is the entry that it repays.
- A preview changes nothing.

### Payouts
- A **payout** is one repayment spread over one person's entries of one kind. Each of its parts is a repayment of its entry, dated the day paid, under all the rules above.
- A payout's parts add up to exactly its total, and they're all waiting, all confirmed or all dropped. Whoever could confirm or drop a single repayment does so for the whole payout, and nobody can for one part.
- What's recorded is what was previewed. If one of its entries has changed since, or the parts would now differ, nothing is saved. No other change gets in the way.
- Confirming a payout removes exactly the points that its preview showed, and only from the person paid.

### Payments that may be copies
- A waiting payout or single repayment is marked as a **possible copy** exactly when another of either sort, waiting or confirmed, has the same person paid, kind, amount and day paid. A payout counts by its total, and never by its parts.
- The mark never stops it from being recorded or confirmed, and moves no points.

### Rates
- No change of rates alters what a logged entry is worth.
- No rate is higher than in an earlier period, and each period has at least one that's lower.
- A lead can **correct** the period that today falls in, by raising the rate of a kind that has no entry in it, vouched or not. The corrected rate holds from the period's first day.
- While the ledger has any entry, nothing else about a period that has begun can change, so one that has ended keeps its rates. A new one begins tomorrow or later. While the ledger is empty, the lead can write down past periods, and change them.
- A change to a period is saved whole or not at all, and a refusal says what's in the way.

### The activity
- Only founders see the activity, and no line of it is ever rewritten.
- Each change to an entry adds a line to its history, which says who did what, and when. The activity has those lines, apart from the ones for a payout's parts.
- Recording, confirming and dropping a payout each add one line, with who did it, the person paid, the kind, the total and the number of entries.
- None of these is saved without its line, which also has the old and new values:
  - an invitation or its withdrawal, a change of role, and disabling or enabling someone;
  - a change of anyone's name;
  - adding, changing, correcting or removing a period;
  - a change of the company's name, currency or time zone;
  - a further lead from the server's settings, which is shown as the server's doing.
- A refused change adds no line, and nor does a save that changes nothing.
- No line has an account's email address.

## Other rules
- "Today" is the date in the company's time zone. While the ledger has any entry, the currency is fixed, and the zone can't be moved to one where it's still yesterday. It can move east at once, even if that begins tomorrow's period.
- An entry covers one day or a run of days, all in one period, and can't have more than 24 hours for each of them.
- Equipment counts at what renting it for those days would have cost, and stays the lender's.
- An unvouched entry is a **possible copy** while another, vouched or not, has the same founder, kind, amount, first day and last day. It's marked in the inbox and on its own screen, with a link to the earliest logged of those others. It can be vouched for by itself all the same.
- Vouch for these is for founders, and covers every page of the ledger. It asks first, with the number of entries, each person's number and points, and how many are left as questioned, as taken back, as possible copies and as the founder's own. An entry is counted once, under the first of those reasons that it has. A copy is left even if the search doesn't find its twin. Losing a vouch through an edit isn't having it taken back. An entry whose vouch was taken back stays in the inbox, and can be vouched for by itself.
- On yes, the entries that it asked about get an ordinary vouch each, in one step, and the founder is told how many did. One that has since been vouched for, changed in any other way or deleted, or has become a possible copy, is skipped and doesn't stop the rest. None is added.
- An amount is from 0.01 to 1,000,000, and a rate from 0 to 10,000, each with two decimals.
- Each share is rounded to a hundredth of a percent by itself, so equal points show as equal shares, and the shares may not add up to exactly 100%.
- The overview's "Unvouched" and "If all vouched" leave out entries that have an open question, and say so. They're only shown while some other entry would add points.
- Founders who have an entry are listed and colored in the order that they joined. There are eight colors, so a ninth founder has the first one's.
- The chart counts an entry from its last day, whenever it was vouched for, and a repayment from the day that it was paid. A repayment can't be dated before that last day, or after today.
- Work is repaid in hours, and an entry has one repayment waiting at a time. While one is, the entry can't change.
- What's owed is in hours or money, for each person and kind that has a vouched entry, even one that's fully repaid. It leaves out unvouched entries, and what's left includes what's waiting to be confirmed, singly or in a payout. With no rows, it says that nothing has been vouched for yet, or to an observer, nothing of theirs.
- A payout draws on the person's vouched entries of its kind that have something left. Oldest first, the default, takes them by last day, and on a tie in the order logged. Newest first is the exact reverse. Each is repaid all that it has left before the next is touched.
- A payout passes over an entry that has a repayment waiting, or whose last day is after the day paid. Its preview counts all of those, even ones that the total wouldn't have reached, and one with both reasons counts once, as waiting.
- A payout's total is an amount, and it's paid today or earlier. A total that its entries can't take is refused, with the most that they can.
- A payment's mark is in the inbox and on its own screen, which for a single repayment is its entry's. It links to any one of those that match, which can be an earlier repayment on the same entry. A payout's preview warns too, and so does "Was this really paid?".
- A payout is one item in the inbox. Its note is on its own screen, which each of its entries links to.
- Waiting and confirmed payouts are listed, last recorded first. A dropped one has no screen, and its lines stay in the activity, in the currency that it was recorded in.
- An unvouched entry has one open question at a time. It doesn't stop another founder from vouching.
- If an edit closed an unvouched entry's latest question in an earlier release, the server opens it again as it starts. That adds a line, which is shown as the server's doing.
- A receipt is one PDF, or one PNG, JPEG, GIF or WebP picture, of up to 10 MB. If its name doesn't end as that type's do, the right ending is added when it's downloaded.
- A confirmed repayment that was a mistake is put right by logging that amount again, with the first entry's dates.
- A deleted entry's history stays in the company's activity, in the currency that it was logged in.
- People choose their own names. A name can't have a hidden character, or differ from one that's in use only by case or spacing.
- The history shows everyone by the name that they have now, and someone whose invitation was withdrawn by the name that they had at each line.
- Disabling a lead, or giving them another role, withdraws every unaccepted invitation that they were the last to send, in the same step. Each has its usual line after the lead's own, in the name of whoever made the change. Changing an invited person's role isn't sending their invitation.
- If an earlier release disabled or demoted the sender, the invited person is still listed, but no link lets them in until a lead invites them again.
- Inviting someone again before they've accepted sends a new link, so it adds a line. If it changes their name or role, each of those adds one too.
- The first lead has no line in the activity, and nor does a change to the team, the rates or the company that an earlier release saved.
- A lead from the server's settings is called "Lead founder" until they choose a name, with a number after it if that's taken.
