# Reviews

## 2027-01-09, at 881b4cd
**No bug found.**

### What was tried
On the built server, in Chromium, and in scenes for the clock and the network:
- 20,000 random steps by three founders and an observer, with demotions and five crashes, against a model written afresh. Who was refused, the points, what's owed, each payout's parts and each Vouch for these all matched.
- Vouch for these straight after typing a search, on a slow network, from page 2, with odd filters, with a double click, with a lost reply, offline, during a crash, by two founders at once, and after a demotion or the session's end.
- A repayment swapped while its confirmation was open, one entry edited from two places, a period that began while it was being edited, and taking back a vouch just before and after 24 hours.
- Odd names, amounts, dates and time zones, a German browser, formulas in the spreadsheet, and receipts that were empty, too large, misnamed, replaced, or asked for by an observer or a visitor.
- Inviting someone again, two leads demoting each other, and restarting with another ADMIN_EMAIL.
- 2,000 entries in the browser, where the inbox was slowest at about 1 s. Vouching for 18,000 took 0.4 s, as did confirming a payout over 10,448.

Three blemishes, which lose nothing that's saved:
- A name of 60 letters with no space makes the overview wider than a phone.
- Opening an entry from a payout's preview and pressing Back empties the payout's form.
- A yes that's too large is refused in the server's words, "a change can write at most 67108864 bytes…", which don't say to narrow the search. That took 4,200 of the longest entries.

### For the owner to decide
The program did each of these, and README.md or NOTES.md allows it. Those most likely to hurt come first.
1. **Near copies go through Vouch for these.** Bo logged 24, 23.99 and 23.98 hours for one day. None was marked, and one yes gave him 7,197 points for 72 hours in a day. Should a founder's hours be limited across their entries?
2. **A blank edit closes a question.** Cy questioned Bo's $300 entry, and Bo added one space to its notes. Ada's Vouch for these then covered it, with no sign that the question was never answered. Should it leave an entry that has ever been questioned?
3. **Vouch for these covers an entry whose vouch was taken back.** Ada took hers back, and her next yes vouched for that entry again, with no warning. She can't question it until she has taken the vouch back, and nothing prompts her to.
4. **It covers an entry that was edited after it was read.** While Cy had the ledger open, Bo changed $500 to $5,000. The row and the question's total followed, but nothing said that it had changed. Only a change after the button is pressed is skipped.
5. **Others can stop a vouch from being taken back.** Ada vouched for Bo's entry, and Cy recorded a repayment of $0.01 on it. Ada could then neither take back her vouch nor drop the repayment, and her 24 hours don't pause. A lead can do the same by making the voucher an observer.
6. **The first entry fixes the past.** Once anything is logged, no earlier period can be added, so work from before the first period can't be logged with its own dates. A current rate that was typed too high can't be lowered either.
7. **Someone who was paid can keep the points.** Ada recorded repaying all of Cy's $100. Cy turned it down and kept 400 points, and nobody can overrule that.
8. **A lead can vouch for themselves through a second address.** Ada invited "Аda", with a Cyrillic А, who vouched for her entry. The team and the activity show the account, under a name that looks like hers.
9. **An observer can work out amounts.** Bo's one entry on a day raised his points in the chart by 4,938.24. At that period's rate of 4, that's the $1,234.56 that he spent.

## 2027-01-09, at becaab9
**No bug found.** This review looked where the one above didn't.

### What was tried
On the built server, in Chromium, and in scenes for the clock and the network:
- Upgrading from each of the three earlier saved formats after a crash, with open tabs, an unused invitation, receipts and waiting repayments. The points and the activity were kept, and each older build refused the newer data.
- Each data file cut short, changed by a bit or missing, the folder reached through a link, a second server on it, and one receipt on two entries.
- A mail relay that was down across a crash, and then refused, deferred or hung on some addresses. The good invitations still arrived, and each link worked once. ADMIN_EMAIL as the address of a founder, an observer, or someone invited or disabled.
- Double clicks and taps on Vouch, Back during Delete's question, an entry or payout removed while it was on screen, and typing or vouching before the page's script had loaded.
- Two leads changing one period, being demoted or disabled with the ledger open, and a second person signing in on the same browser.
- Amounts typed in nine locales, half-typed dates, odd amounts in the what-if, markup and control characters in descriptions, and odd names for people and files.
- Recording a payout with a lost reply, late or offline, forms left open over midnight, and the server's clock set back three hours.
- The chart with no points, 1.2 trillion points and a span of 1,000 years. Five founders with 9,130 entries, where an inbox of 7,304 was slowest at under 3 s.

Backups weren't tried, since `stet deploy` doesn't run where this review was done.

Three blemishes, which lose nothing that's saved:
- At midnight, a payout's untouched "Paid on" moves to the new day while its preview keeps the old one. The preview's day is recorded.
- With no spaces, a company name of 60 letters makes the screens wider than a phone, and an upcoming period's name of 40 does so to the overview.
- After an upgrade from either of the first two formats, an open "Log a contribution" gives way to "This page is out of date", and doesn't quote what was typed.

### For the owner to decide
The program did each of these, and README.md or NOTES.md allows it. Those most likely to hurt come first.
1. **One payment can be recorded twice.** Bo had four entries of $500 and was paid $1,000. He and Ada each recorded that payout, with the same total and day, and each confirmed the other's from the inbox. Bo lost all 8,000 points, and not 4,000. The only hint was "2 entries are passed over" in the second preview. Logging the two entries again restored the points, but What's owed still said that $2,000 was repaid. Should a payout or repayment be marked as a possible copy?
2. **A rate that's typed too low can cap that kind for good.** Ada typed 5 for 50 in today's period, and Cy logged 0.01 hours there, which nobody vouched for. The correction was refused, and so was a new period at 50, since no later rate can be higher. Only Cy can clear the way.
3. **A disabled lead can come back through an invitation.** Bo, a lead, invited a second address as a lead, and Ada then disabled him. The link still worked, and that account disabled Ada. Should disabling or demoting a lead end the invitations that they sent?
4. **Nobody can reject an entry.** Cy logged $1,000,000 and was then disabled. Vouch for these offered it until Ada questioned it. She couldn't delete it, and the overview went on showing everyone, observers too, "If all vouched" with Cy at 99.90%.
5. **The inbox doesn't show a payout's order or note.** Bo recorded his own $1,000 as newest first, with the note "for the old diodes". Cy confirmed it from the inbox, and saw neither. It removed 2,000 points, where oldest first would have removed 4,000. Only whoever records it is shown both figures.
6. **What was vouched for can't always be seen again.** Bo changed a vouched entry's notes from "Invoice 12" to "Invoice 99", which took the vouch away, and removed its receipt. The history says that he did, but no screen has the old notes or the receipt.
7. **An invitation that bounces looks like one that arrived.** The relay refused an address, and the server gave up on it. Ada got no error, the team still listed that person as invited, and only the server's log said otherwise.
