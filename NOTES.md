# Notes

## Open questions
The brief is silent on these. Each says what the app does today.

- **May a rate ever go up?** No. "Earlier periods are worth more" is taken strictly: a new period lowers at least one rate and raises none. So a kind that was undervalued at first can only catch up by lowering the others. A slip is for good too: if a period begins with 0 points an hour, work never earns any again.
- **Who says that a repayment happened?** Two people: whoever was paid, and another founder. So nobody can be bought out against their will, and someone who has left has to stay on as an observer to confirm theirs. But someone who was paid can turn the repayment down, and keep both the money and the points. The other way is to let two other founders confirm it.
- **What is equipment worth?** What renting it for those days would have cost. It stays the lender's.
- **Does someone who leaves keep their points?** Yes. There's no vesting.
- **Should the 24 hours for taking back a vouch stop while it can't be done?** They run on. A third founder's waiting repayment blocks it, even one of 0.01, and whoever vouched can't drop that. So does being made an observer for the day, which a lead can do to someone who vouched for them. A mistaken vouch then stands. The other way is to pause the clock, or to let taking back drop a waiting repayment.
- **May the same work be logged twice?** Yes. The limit of 24 hours a day is for each entry, so two copies give 48, and only whoever vouches would notice. The other way is to add up a founder's hours for each day, or to warn of a copy.
- **May a lead start new rates early, by moving the time zone east?** Yes. A period for tomorrow can then begin at once, and the form for logging offers that date and its lower rates. The day before keeps its own. The other way is for a new zone to wait until the next day.
- **Should a lead's own changes be in the activity?** Only changes to entries are. So nobody can later see that a role, a name, the time zone or an upcoming period was changed and changed back.

## Rules that always hold

### Who may see and do what
- Nobody joins without an invitation from the lead founder, and a visitor sees nothing.
- An **observer**, such as an adviser or a former founder, sees the split, the rates and who is on the team. They see no entries but their own, and all that they can do to one is settle a repayment that's waiting.
- A **founder** also sees every entry, logs their own, vouches for or questions the others', and records repayments.
- The **lead founder** is a founder who also sets the rates and the company's details, invites people and gives out roles. Only a lead sees email addresses.

### Entries
- Nobody vouches for their own entry, not even the lead.
- An entry that nobody has vouched for earns nothing.
- A vouched entry earns its amount times the rate of the period in which it was put in, however late it's logged or vouched for.
- Nobody logs, edits or deletes an entry for someone else.
- A vouch is for the entry as it stood. Changing the entry takes the vouch away.
- A receipt is part of what's vouched for. Only its founder attaches or removes it, and only while the entry is unvouched.
- Whoever vouched can take it back for 24 hours, if they're still a founder and the entry has no repayment, waiting or confirmed. After that, nobody can take points from you without your agreement.
- Nobody logs a day that hasn't come.
- The history says who did what to an entry, and when, and is never rewritten.

### Repayments
- Repaying part of an entry removes exactly that fraction of the points that it first earned.
- Nobody is repaid more than they put in, or for an entry that isn't vouched for.
- A repayment counts once two people agree on it, one of whom is the person who was paid.
- Until then, whoever recorded it or anyone who could confirm it can drop it, and nobody else can. Someone who is no longer a founder can only do so on their own entry.
- A confirmed repayment is never changed or removed, and nor is the entry that it repays.
- A preview changes nothing.

### Rates
- New rates never change what was put in during an earlier period.
- No kind of contribution earns more in a later period than in an earlier one.
- While the ledger has any entry, a period that has begun can't be changed or removed, and a new one begins tomorrow or later. Before that, the lead can write down past periods.

## Other rules
- "Today" is the date in the company's time zone. While the ledger has any entry, the currency is fixed, and the zone can't be moved to one where it's still yesterday.
- An entry covers one day or a run of days, all in one period, and can't have more than 24 hours for each of them.
- An amount is from 0.01 to 1,000,000, and a rate from 0 to 10,000, each with two decimals.
- Each share is rounded to a hundredth of a percent by itself, so equal points show as equal shares, and the shares may not add up to exactly 100%.
- Founders who have an entry are listed and colored in the order that they joined. There are eight colors, so a ninth founder has the first one's.
- The chart counts an entry from its last day, whenever it was vouched for, and a repayment from the day that it was paid. A repayment can't be dated before that last day, or after today.
- Work is repaid in hours, and an entry has one repayment waiting at a time. While one is, the entry can't change.
- An unvouched entry has one open question at a time. An answer, an edit or a vouch closes it, and it doesn't stop another founder from vouching.
- A receipt is one PDF, or one PNG, JPEG, GIF or WebP picture, of up to 10 MB. If its name doesn't end as that type's do, the right ending is added when it's downloaded.
- A confirmed repayment that was a mistake is put right by logging that amount again, with the first entry's dates.
- A deleted entry's history stays in the company's activity, in the currency that it was logged in.
- People choose their own names. A name can't have a hidden character, or differ from one that's in use only by case or spacing. The history shows everyone by the name that they have now.
- A lead from the server's settings is called "Lead founder" until they choose a name, with a number after it if that's taken.
