# Notes

## Rules that always hold

### Who may see and do what
- Nobody joins without an invitation from a lead founder, and a visitor sees nothing.
- An **observer**, such as an adviser or a former founder, sees the split, the rates and who is on the team. They see no entries, amounts owed or payouts but their own, and all that they can do is settle a repayment or a payout that's waiting.
- A **founder** also sees every entry and payout, logs their own entries, vouches for or questions the others', records repayments, and previews and records payouts.
- A **lead founder** is a founder who also sets the rates and the company's details, invites people and gives out roles. Only a lead sees email addresses.
- Once a lead is disabled or demoted, nobody gets in by an unaccepted invitation that the activity shows they were the last to send. Changing an invited person's role isn't sending one.
  - Each is withdrawn in the same step, with its line after the lead's own, in the name of whoever made the change. Enabling or promoting the lead again restores none.
  - If an earlier release removed the lead, the invited person stays listed, but no link lets them in until a lead invites them again.

### Entries
- Nobody logs, edits or deletes an entry for someone else, or logs a day that hasn't come.
- Nobody vouches for their own entry, not even a lead, and an unvouched entry earns nothing.
- A vouched entry earns its amount times the rate of the period in which it was put in, however late it's logged or vouched for. There's no vesting, so someone who leaves keeps their points.
- A vouch is for the entry and its receipt as they stood. Changing the entry takes the vouch away. Only its founder attaches or removes the receipt, and only while the entry is unvouched.
- Whoever vouched can take it back for 24 hours, if they're still a founder and the entry has no repayment, waiting or confirmed. Those hours never pause. After that, nobody can take points from you without your agreement.
- An unvouched entry has one open **question** at a time, which only an answer or a vouch closes. If an earlier release let an edit close its latest one, the server reopens that as it starts, with a line in its own name.
- **Vouch for these** gives an ordinary vouch, in one step, to just the entries that it asked about.
  - It asks about the unvouched entries that the ledger's search and filters find, on every page, with their number and each person's number and points.
  - It leaves an entry that's questioned, has ever had a vouch taken back, is a possible copy or is the founder's own, and counts each once, under the first of those reasons. A copy is left even if the search doesn't find its twin. A vouch that anyone took back counts whatever edits have followed, and one that was lost through an edit doesn't.
  - On yes, it skips an entry that has since been vouched for, changed or deleted, or has become a possible copy. That doesn't stop the rest, and the founder is told how many were vouched for.

### Repayments
- Repaying part of an entry removes exactly that fraction of the points that it first earned.
- Nobody is repaid more than they put in, or for an entry that isn't vouched for.
- A repayment counts once two people agree on it, one of whom is the person who was paid.
- Until then, whoever recorded it or anyone who could confirm it can drop it, and nobody else can. Someone who is no longer a founder can only do so on their own entry.
- A confirmed repayment is never changed or removed, and nor is the entry that it repays.
- A preview changes nothing.

### Payouts
- A **payout** is one repayment spread over one person's entries of one kind. Each of its parts is a repayment of its entry, dated the day paid, under all the rules above.
- A payout's parts add up to exactly its total, and they're all waiting, all confirmed or all dropped. Whoever could confirm or drop a single repayment does so for the whole payout, and nobody can for one part.
- What's recorded is what was previewed. If one of its entries has changed since, or the parts would now differ, nothing is saved. No other change gets in the way.
- Confirming a payout removes exactly the points that its preview showed, and only from the person paid.

### Possible copies
- A **possible copy** is marked in the inbox and on its own screen, with a link to what it matches. The mark moves no points, and the only thing that it stops is Vouch for these.
  - An unvouched entry is one exactly when another, vouched or not, has the same founder, kind, amount, first day and last day. The link is to the earliest logged of those.
  - A waiting payout or single repayment is one exactly when another of either sort, waiting or confirmed, has the same person paid, kind, amount and day paid. A payout counts by its total, and never by its parts. The link is to any one of those, even an earlier repayment of the same entry. A single repayment's screen is its entry's. A payout's preview warns too, and so does "Was this really paid?".

### Rates
- No change of rates alters what a logged entry is worth.
- No rate is higher than in an earlier period, and each period has at least one that's lower.
- A lead can **correct** the period that today falls in, by raising the rate of a kind that has no entry in it, vouched or not. The corrected rate holds from the period's first day.
- While the ledger has any entry, nothing else about a period that has begun can change, and a new one begins tomorrow or later. While the ledger is empty, a lead can write down past periods, and change them.
- A change to a period is saved whole or not at all, and a refusal says what's in the way.

### The activity
- Only founders see the activity. No line of it is ever rewritten, or has an account's email address.
- Each change to an entry adds a line to its history, which says who did what, and when. The activity has those lines, apart from the ones for a payout's parts.
- Recording, confirming and dropping a payout each add one line, with who did it, the person paid, the kind, the total and the number of entries.
- None of these is saved without its line, which also has the old and new values:
  - an invitation, even one that's sent again, or its withdrawal;
  - a change of role or of anyone's name, even by inviting them again, and disabling or enabling someone;
  - adding, changing, correcting or removing a period;
  - a change of the company's name, currency or time zone;
  - a further lead from the server's settings, which is shown as the server's doing.
- A refused change adds no line, and nor does a save that changes nothing.

## Other rules

### Entries and the split
- "Today" is the date in the company's time zone. While the ledger has any entry, the currency is fixed, and the zone can't be moved to one where it's still yesterday. Moving it east can begin tomorrow's period at once.
- An entry covers one day or a run of days, all in one period, and can't have more than 24 hours for each of them.
- Equipment counts at what renting it for those days would have cost, and stays the lender's.
- An amount is from 0.01 to 1,000,000, and a rate from 0 to 10,000, each with two decimals.
- A receipt is one PDF, or one PNG, JPEG, GIF or WebP picture, of up to 10 MB. If its name doesn't end as that type's do, the right ending is added when it's downloaded.
- Each share is rounded to a hundredth of a percent by itself, so equal points show as equal shares, and the shares may not add up to exactly 100%.
- The overview's "Unvouched" and "If all vouched" leave out entries that have an open question, and say so. They're only shown while some other entry would add points.
- Founders who have an entry are listed and colored in the order that they joined. There are eight colors, so a ninth founder has the first one's.
- The chart counts an entry from its last day, whenever it was vouched for, and a repayment from the day that it was paid.

### Paying back
- A repayment is dated from its entry's last day to today, and work is repaid in hours.
- An entry has one repayment waiting at a time, and can't change meanwhile.
- A confirmed repayment that was a mistake is put right by logging that amount again, with the first entry's dates.
- What's owed is in hours or money, for each person and kind that has a vouched entry, even one that's fully repaid. It leaves out unvouched entries, and what's left includes what's waiting to be confirmed, singly or in a payout. With no rows, it says that nothing has been vouched for yet, or to an observer, nothing of theirs.
- A payout draws on the person's vouched entries of its kind that have something left. Oldest first, the default, takes them by last day, and on a tie in the order logged. Newest first is the exact reverse. Each is repaid all that it has left before the next is touched.
- A payout passes over an entry that has a repayment waiting, or whose last day is after the day paid. Its preview counts all of those, even ones that the total wouldn't have reached, and one with both reasons counts once, as waiting.
- A payout's total is an amount, and it's paid today or earlier. A total that its entries can't take is refused, with the most that they can.
- A payout is one item in the inbox. Its note is on its own screen, which each of its entries links to.
- Waiting and confirmed payouts are listed, last recorded first. A dropped one has no screen.

### People and the activity
- People choose their own names. A name can't have a hidden character, or differ from one that's in use only by case or spacing.
- A lead from the server's settings is called "Lead founder" until they choose a name, with a number after it if that's taken.
- Inviting someone again before they've accepted sends a new link.
- The history shows everyone by the name that they have now, and someone whose invitation was withdrawn by the name that they had at each line.
- The lines of a deleted entry or a dropped payout stay in the activity, in the currency that they were saved in.
- The first lead has no line in the activity, and nor does a change to the team, the rates or the company from before the activity had such lines.
