# Reviews

## January 9, 2027, at a4ba617

The cases start on March 1, 2027, with #1 giving Gate · Opening 10 % for good, and the level at 212.40 m.

### One bug: replacing a plain suspension drops the suspension of it, with no warning
- **Input.** #2 is a plain suspension of #1, from March 5 at 09:00. #3 suspends #2 above 213 m, so that #1 applies again in high water. On #2's screen, press "Replace…", move From to March 6 at 09:00, give a reason and post it as #4.
- **The right answer.** The dialog warns "#3 suspends #2 whenever it applies, but won't suspend this order." NOTES.md says that the old order's suspensions don't hold its replacement, and that "the form warns of that". It does if #2 also gives a value.
- **What it did.** The dialog had no warning, and didn't mention #3. On March 7, at 213.20 m, #3 was In force but held nothing, #1 was Suspended by #4, and the gate's card said "No order in force". With #2 in place it would have said 10 %.

### For the owner to decide
NOTES.md or README.md allows each of these, or is silent. I saw each, and each could hurt someone.
1. **Suspending a Scheduled cancellation doesn't stop it.** #2 cancels #1 from March 5. Its screen offers "Suspend…", and #3 suspends it. On March 5, #1 is canceled for good, while #3's screen says In force and "it suspends #2". The dialog doesn't warn that the suspension will do nothing.
2. **A dated cancellation of a Scheduled order ignores the date.** #2 shuts the gate from March 5. Canceling it from March 9, to end the work then, cancels it at once, and the gate is never shut. The preview does list that under "On posting", and it can't be undone.
3. **A conflict that comes and goes between briefings isn't reported** (rule 7). #2 gives 60 % above 212.50 m, and Olu acknowledges. The water goes to 213 m and back. Olu is "up to date", and the next briefing has 0 changes.
4. **Nothing tells an operator of a rename.** After Gate · Opening is renamed and a new setting takes that name, Olu is still "up to date". A briefing that's open during a rename keeps the old name, and doesn't say that it's out of date.
5. **"Remove…" isn't stopped by a rename.** While Sam is asked "Remove Pump · Mode?", Eve renames it to Fan · Mode and lists a new Pump · Mode. Sam's "Remove it" removes Fan · Mode, and leaves Pump · Mode. This needs a setting with no open orders.
6. **A name can look blank.** A rename to just an invisible character, such as U+200E, is accepted, and the card shows no name there.
7. **A wrong clock can mislead,** in the three ways that the notes give. An order that was canceled at a start returns, even though its canceler has been canceled too. A reading that was dated three days ahead later passes for "1 hour ago". And in the case of NOTES.md's open question, a briefing has two values in force for "Pump · Mode", with neither a conflict nor the board's note.

### What else I tried, and found right
- **Forms.** Reloads, Back and switching dialogs with unsent typing. Stale rename dialogs, and a lost or late rename across a restart. Replacing orders before and across their starts, with their suspensions and waiting cancellations.
- **Odd input.** Decimal commas, units and extra digits in levels and values, in English and German. Deadlines at the changes of daylight saving time, and at the end of 9999 across time zones. Unreadable entries in "Look ahead", and page numbers out of range.
- **People.** A visitor, an operator opening another's briefing or People, and a board that's offline. On the built server, of eight renames to one name at once, or eight postings, just one succeeded.
- **Size,** on the built server and in Chromium, after a kill and a restart. With 5,000 orders of 2,000 characters, the board opened in 0.1 s, and a briefing of them all in 2.7 s. With 365 daily orders and five flood levels for one setting, no screen took over 1.2 s.

## January 9, 2027, a second look, at 4cb58a5

The cases start as above. This looks where the first review didn't, and doesn't repeat its findings.

### Bug 1: "In force", the first link in the navigation, doesn't work
- **Input.** Sign in, press "Orders", and then press "In force".
- **The right answer.** The board opens. That link is how the navigation offers the app's main screen.
- **What it did.** The screen stayed as it was, with no message, and the page threw "this link has data that doesn't fit in its address, such as an empty part of its path". It did the same from Level, Ahead, Shifts and Equipment, on the built server in Chromium. In a scene, the press panics. Pressing the app's name, "Standing Orders", does reach the board.

### Bug 2: the form doesn't warn of a conflict in high water, if the same orders will also conflict at a later date
- **Input.** #2 is a plain suspension of #1, until June 1 at 09:00. #3 gives Gate · Opening 20 % for good. On #2's screen, press "Suspend…", enter 213 in "Only above (m)", give a reason and post it as #4.
- **The right answer.** The dialog warns "If the water is above 213.00 m, #3 and #1 will conflict over Gate · Opening", and so does "Coming up" afterward. NOTES.md lets an order that conflicts, now or later, be posted "after the form has shown the conflict". Both give that warning if #2 has no deadline.
- **What it did.** The dialog said only "#4 goes on standby", with no warning. The only conflict in "Coming up" was "From Jun 1, 2027, 9:00 AM, if the water stays at this level". At 213.20 m on March 1, the gate had both 10 % and 20 % in force. The board did flag it then.
- **Falling water is hidden too.** Let #2 give 60 % above 212 m until June 1, and suspend #1. The form for a permanent 60 % warned only of June 1, as did "Coming up". A reading of 211.95 m brought the conflict on March 1.

### Bug 3: searching the order book for an order's number, as it's shown, doesn't find it
- **Input.** #2 is a plain suspension of #1, and #3 gives Pump · Mode Auto. Search the order book for "#3", and then for "#1".
- **The right answer.** Each lists that order. Every screen cites orders this way, including the table's own first column.
- **What it did.** "#3" gave "No results". "#1" listed only #2. A bare "3" does find #3.

### For the owner to decide
I saw each of these, and each could hurt someone.
1. **A value ignores the reader's way of writing numbers.** In a German browser, with a range of 0 to 5000 l/s, "1.500" is posted as 1.5 l/s. "2,5" is refused with "This setting takes 0 to 5000 l/s", which doesn't say what's wrong. README.md says that reading a typed value is only tested.
2. **A disabled supervisor's invitations still work.** Sue invites a second address as a supervisor, and Sam disables her. That link still sets a password, and signs in as a supervisor.
3. **A reload, or a link and then Back, skips the stop for a newer order.** Eve is replacing #1 when another order for the gate is posted. If she reloads, or was on another screen at the time, her typing comes back and her first press posts it, into a conflict.
4. **A delayed reading overrules a newer one.** Olu logs 212.45 m while offline, and Sam logs 213.20 m ten seconds later. Olu's page reconnects five seconds after that, and 212.45 m is the level that counts. After two minutes offline, it isn't sent.
5. **An open briefing says nothing of its age.** After 14 hours and a rise of 0.90 m that changed no status, it still offers "Acknowledge", with "Nothing is due" and no note. It does give its date.
6. **Names can look the same.** Two operators can both be called "olu", and the crew's list has only their names. "Gate · North" with "Mode", and "Gate" with "North · Mode", are both listed, and the order form offers "Gate · North · Mode" twice.

### What else I tried, and found right
- **Accounts,** on the built server. Two supervisors demoting each other at once, 30 times, always left one. Also withdrawn and disabled invitations, a change of role during a briefing, eight acknowledgments at once, and restarts with ADMIN_EMAIL naming a disabled supervisor, an operator or someone new.
- **Saved data.** The server refused to start on a journal that was cut short after a clean stop, and on a folder that another server was using.
- **Screens.** A hidden board catching up, Back after acknowledging or signing out, striking out every reading, a position typed without Enter, two people changing one range, a unit that changes under a form, and odd addresses.
- **Size.** With 60 open orders, and 5,500 readings and acknowledgments, the server restarted in 0.4 s and held 300 MB. The board, Shifts, Level, Ahead and a briefing each loaded in under 0.1 s.
