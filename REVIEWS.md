# Reviews

## 2027-01-09, at 881b4cd
**No bug found.**

### What was tried
On the built server, in Chromium, and in scenes for the clock and the network:
- 20,000 random steps by three founders and an observer, with demotions and five crashes, against a model written afresh. Who was refused, the points, what's owed, each payout's parts and each Vouch for these all matched.
- Vouch for these straight after typing a search, on a slow network, from page 2, with odd filters, with a double click, with a lost reply, offline, during a crash, by two founders at once, and after a demotion or the session's end.
- A repayment swapped while its confirmation was open, one entry edited from two places, a period that began while it was being edited, and taking back a vouch just before and after 24 hours.
- Odd names, amounts, dates and time zones, a German browser, formulas in the spreadsheet, and receipts that were empty, too large, misnamed, replaced, or asked for by an observer or a visitor.
- Inviting someone again, two leads demoting each other, and restarting with another ADMIN_EMAIL.
- 2,000 entries in the browser, where the inbox was slowest at about 1 s. Vouching for 18,000 took 0.4 s, as did confirming a payout over 10,448.

Three blemishes, which lose nothing that's saved:
- A name of 60 letters with no space makes the overview wider than a phone.
- Opening an entry from a payout's preview and pressing Back empties the payout's form.
- A yes that's too large is refused in the server's words, "a change can write at most 67108864 bytes…", which don't say to narrow the search. That took 4,200 of the longest entries.

### For the owner to decide
The program did each of these, and README.md or NOTES.md allows it. Those most likely to hurt come first.
1. **Near copies go through Vouch for these.** Bo logged 24, 23.99 and 23.98 hours for one day. None was marked, and one yes gave him 7,197 points for 72 hours in a day. Should a founder's hours be limited across their entries?
2. **A blank edit closes a question.** Cy questioned Bo's $300 entry, and Bo added one space to its notes. Ada's Vouch for these then covered it, with no sign that the question was never answered. Should it leave an entry that has ever been questioned?
3. **Vouch for these covers an entry whose vouch was taken back.** Ada took hers back, and her next yes vouched for that entry again, with no warning. She can't question it until she has taken the vouch back, and nothing prompts her to.
4. **It covers an entry that was edited after it was read.** While Cy had the ledger open, Bo changed $500 to $5,000. The row and the question's total followed, but nothing said that it had changed. Only a change after the button is pressed is skipped.
5. **Others can stop a vouch from being taken back.** Ada vouched for Bo's entry, and Cy recorded a repayment of $0.01 on it. Ada could then neither take back her vouch nor drop the repayment, and her 24 hours don't pause. A lead can do the same by making the voucher an observer.
6. **The first entry fixes the past.** Once anything is logged, no earlier period can be added, so work from before the first period can't be logged with its own dates. A current rate that was typed too high can't be lowered either.
7. **Someone who was paid can keep the points.** Ada recorded repaying all of Cy's $100. Cy turned it down and kept 400 points, and nobody can overrule that.
8. **A lead can vouch for themselves through a second address.** Ada invited "Аda", with a Cyrillic А, who vouched for her entry. The team and the activity show the account, under a name that looks like hers.
9. **An observer can work out amounts.** Bo's one entry on a day raised his points in the chart by 4,938.24. At that period's rate of 4, that's the $1,234.56 that he spent.
