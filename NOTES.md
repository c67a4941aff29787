# Notes

## Open questions about the spec
None.

## Who may see and do what
| | Operator | Engineer | Supervisor |
|-|-|-|-|
| Read the orders, the equipment and the water levels | yes | yes | yes |
| Log a water level, or strike out a mistaken one | yes | | yes |
| Start a shift, and acknowledge its briefing | yes | | yes |
| Post, suspend and cancel orders, and list or rename equipment | | yes | yes |
| Read an acknowledgment | their own | anyone's | anyone's |
| Invite people, give roles and see email addresses | | | yes |

Nobody joins without an invitation, and a visitor sees nothing.

## Rules that must always hold
1. An order is in force exactly when it isn't canceled, Scheduled, expired or suspended, and the water is above its level if it has one. So none is in force, or suspends another, before its start.
2. When a suspension ends, the original order returns, unless it was canceled or has expired. It still waits for any other suspension, and for its own water level.
3. A canceled order never returns, whatever happens to the order that canceled it. The one exception is a clock that's set back before the start at which it was canceled.
4. Two orders in force that give different values for one setting are always flagged, and the app never picks between them.
5. An acknowledgment keeps exactly what the operator saw, whatever is posted during or after it. It's never changed or removed.
6. Nobody acknowledges for someone else.
7. A briefing compares the book at two moments: when it's drawn up, and when that operator's last acknowledged briefing was. It lists each order that hadn't ended then and has another status now, and each that has been posted since, even if it has ended. It doesn't look at the time between, so it doesn't list an older order that's back at the status that they saw, such as a flood order that came into force and went back on standby overnight.
8. An order is never edited or removed, and its setting can't be removed until it has ended.
9. An order suspends or cancels only earlier orders.
10. Orders and readings carry the name of whoever made them, and the server's time. Nothing is backdated, so an order's start is after it was posted. It's also before its deadline.
11. A reading is never edited or removed. It can only be struck out, once.
12. A briefing warns about its water level exactly when the board did at the moment it was drawn up, and in the same words. Nothing that happens afterward adds or removes the warning. A briefing from a release that had no such warnings shows neither one nor who logged its reading, since its reader saw neither.
13. No warning changes which orders are in force.
14. If nobody posts an order or changes the level, the 12 hours after a briefing is drawn up go exactly as it said, with no change of status left out. That part of it is settled when it's drawn up, and a briefing from a release that had no such part doesn't gain one.
15. Renaming a setting never changes which orders are in force, or the values that they give.
16. No two listed settings ever have the same name. The one exception is a pair that an earlier release listed, which stays until one of them is renamed or removed.
17. If nobody posts an order, orders that don't conflict now can't come to conflict sooner, or with a smaller move of the water, than "Coming up" has warned of.
18. The value that's posted is the one that the form's preview showed, and a replacement whose value isn't touched keeps it, in any language.

## Other rules that a user would notice
- A newer order doesn't override an older one unless it suspends or cancels it. Otherwise both are in force, and they're flagged if their values differ.
- An order suspends others only while it's in force. So if a suspension is itself suspended, the original comes back.
- A suspension or a cancellation is an order too, with its own number and reason. To lift a suspension, cancel it.
- Any order may have a start, which is shown with its terms. Until then it's Scheduled unless it's canceled, whatever the water or any suspension, and it hasn't ended. A plain cancellation is Scheduled, and then Carried out.
- An order with no start cancels others as soon as it's posted, even if it's temporary or conditional itself. An order that has ended can't be suspended or canceled.
- An order with a start cancels others at that start, even if it's then suspended or on standby. Until then their screens say which order will cancel them, and when. One that has ended by then, or expires at that moment, stays as it ended. If two orders cancel one at the same moment, both are named.
- Any form that would suspend a Scheduled order warns of each cancellation that the order will still make, and can be posted all the same. It leaves out one whose target will have ended by then.
- An order that's still Scheduled when its cancellation reaches the server is canceled at once, and for good. It never starts, and its waiting cancellations never happen.
- If the server's clock is set back before a start, the order is Scheduled again, and the cancellations that it made at that start wait again. What it canceled returns even if it has since been canceled itself, though it then stays canceled.
- Replacing an order cancels it and posts a new one, which the old one's suspensions don't hold, and which isn't canceled by an order that was waiting to cancel the old one. The form warns of that, unless the new order only cancels. If the order is Scheduled, the form also has its start and its waiting cancellations, and otherwise the start is blank.
- A plain suspension or cancellation can be replaced only while it's Scheduled.
- A deadline has a time as well as a date, and the order has expired from that moment on. If the server's clock is set back before it, the order applies again, and the next briefing says so.
- An order can't be posted with a deadline that has passed. Times are typed and shown in the reader's own time zone.
- An order with both a deadline and a level is temporary and conditional. The order book's filter lists it under each, and once if both are chosen. A start doesn't alter which kind an order is.
- An order that conflicts, now or later, can still be posted, after the form has shown the conflict. If it has a start, the form says what will happen on posting, and all that will change at that start if the water stays where it is.
- A warning of a conflict to come is left out only if those orders already conflict, or if another warning names all of them, is at least as soon, and needs either no move of the water or no greater move in the same direction. A form gives the warnings that its order would add.
- If another order is posted while an engineer is writing, their first press is stopped, so that they can look again. For an order that gives a value, it's also stopped if the equipment changes.
- An order picks a listed setting, and a value in its range or among its positions. 40 and 40.0 are the same value. Names that differ only in case, spacing or characters that can't be seen are the same name. Settings that an earlier release listed twice aren't merged.
- A replacement's form has its value with the browser's decimal mark, as in 1,125 l/s. A word, or a number in another unit, is refused by saying what the setting takes.
- A setting's values can be changed, so long as it keeps each one that an order which hasn't ended gives.
- Either or both of a setting's names can be changed, even while its orders are in force. That renames just the one setting, which keeps its values and its orders. A rename isn't an order, and isn't counted as a change.
- A new name follows the rules for listing one, so it takes the spelling of equipment that has other settings. It can differ from the old name in just its case or spacing.
- Every order of a renamed setting goes by its latest name, even one that has ended, and even once the setting is removed. A briefing keeps the names that it was drawn up with, whether or not it has been acknowledged yet.
- A rename is stopped if the setting has been renamed or removed since the dialog was opened, even if it has been put back. The dialog has to be opened again. A change to its values doesn't stop it.
- Listing a name that a rename has freed makes a new setting, with no orders.
- A setting that's removed and listed again under its last name is the same setting, unless another has had that name in between. If the clock reopens an order for one that's been removed, that has a card on the board until the order ends.
- A setting that's renamed to a removed one's name stays a different setting. So if the clock reopens an order for the removed one, it isn't compared with the renamed one's orders, and its card says that its setting was removed.
- Levels are in meters, to the centimeter, from -500 to 9,000. The newest reading that isn't struck out counts, however old it is. After 12 hours it's called overdue.
- The water isn't "above" a level that it exactly equals.
- While no reading counts, no conditional order applies, and the board warns that no level has been logged.
- If the reading that counts is dated more than five minutes after the server's time, the board and the level's screen give its date and time, and warn that its age is unknown. It still counts, and isn't charted until the clock has reached its date. From then on it's like any other.
- The page asks before logging a level that's over a meter from the last.
- A first briefing has every order that hasn't ended.
- A briefing says who logged its reading, with the date and time. A warning about the level is above its lists of orders. It isn't counted as a change, and doesn't stop anyone from acknowledging.
- "Due in the next 12 hours" is above a briefing's lists of orders. It has each moment at which a status will change, from just after the briefing is drawn up to exactly 12 hours later, with the orders that change and any conflict that begins. It assumes that the water stays where it is, and says so. None of it is counted as a change.
- A conflict begins when an order comes into force and disagrees with another. So one that gains an order, or comes back after a gap, is given again, and one that only loses an order isn't.
- An acknowledgment isn't refused if the book changed while the operator was reading. It records what they read, and what they missed is offered to them straight away.
- An operator has one briefing open at a time. Starting another replaces it, and the older one can no longer be acknowledged.
