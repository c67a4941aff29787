# Reviews

## January 9, 2027, at a4ba617

The cases start on March 1, 2027, with #1 giving Gate · Opening 10 % for good, and the level at 212.40 m.

### One bug: replacing a plain suspension drops the suspension of it, with no warning
- **Input.** #2 is a plain suspension of #1, from March 5 at 09:00. #3 suspends #2 above 213 m, so that #1 applies again in high water. On #2's screen, press "Replace…", move From to March 6 at 09:00, give a reason and post it as #4.
- **The right answer.** The dialog warns "#3 suspends #2 whenever it applies, but won't suspend this order." NOTES.md says that the old order's suspensions don't hold its replacement, and that "the form warns of that". It does if #2 also gives a value.
- **What it did.** The dialog had no warning, and didn't mention #3. On March 7, at 213.20 m, #3 was In force but held nothing, #1 was Suspended by #4, and the gate's card said "No order in force". With #2 in place it would have said 10 %.

### For the owner to decide
NOTES.md or README.md allows each of these, or is silent. I saw each, and each could hurt someone.
1. **Suspending a Scheduled cancellation doesn't stop it.** #2 cancels #1 from March 5. Its screen offers "Suspend…", and #3 suspends it. On March 5, #1 is canceled for good, while #3's screen says In force and "it suspends #2". The dialog doesn't warn that the suspension will do nothing.
2. **A dated cancellation of a Scheduled order ignores the date.** #2 shuts the gate from March 5. Canceling it from March 9, to end the work then, cancels it at once, and the gate is never shut. The preview does list that under "On posting", and it can't be undone.
3. **A conflict that comes and goes between briefings isn't reported** (rule 7). #2 gives 60 % above 212.50 m, and Olu acknowledges. The water goes to 213 m and back. Olu is "up to date", and the next briefing has 0 changes.
4. **Nothing tells an operator of a rename.** After Gate · Opening is renamed and a new setting takes that name, Olu is still "up to date". A briefing that's open during a rename keeps the old name, and doesn't say that it's out of date.
5. **"Remove…" isn't stopped by a rename.** While Sam is asked "Remove Pump · Mode?", Eve renames it to Fan · Mode and lists a new Pump · Mode. Sam's "Remove it" removes Fan · Mode, and leaves Pump · Mode. This needs a setting with no open orders.
6. **A name can look blank.** A rename to just an invisible character, such as U+200E, is accepted, and the card shows no name there.
7. **A wrong clock can mislead,** in the three ways that the notes give. An order that was canceled at a start returns, even though its canceler has been canceled too. A reading that was dated three days ahead later passes for "1 hour ago". And in the case of NOTES.md's open question, a briefing has two values in force for "Pump · Mode", with neither a conflict nor the board's note.

### What else I tried, and found right
- **Forms.** Reloads, Back and switching dialogs with unsent typing. Stale rename dialogs, and a lost or late rename across a restart. Replacing orders before and across their starts, with their suspensions and waiting cancellations.
- **Odd input.** Decimal commas, units and extra digits in levels and values, in English and German. Deadlines at the changes of daylight saving time, and at the end of 9999 across time zones. Unreadable entries in "Look ahead", and page numbers out of range.
- **People.** A visitor, an operator opening another's briefing or People, and a board that's offline. On the built server, of eight renames to one name at once, or eight postings, just one succeeded.
- **Size,** on the built server and in Chromium, after a kill and a restart. With 5,000 orders of 2,000 characters, the board opened in 0.1 s, and a briefing of them all in 2.7 s. With 365 daily orders and five flood levels for one setting, no screen took over 1.2 s.
