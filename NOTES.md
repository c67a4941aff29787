# Notes

## Open questions about the spec
None.

## Rules that must always hold
An order is *open* until it has *ended*, by expiring, being canceled or being carried out.

1. An order is in force exactly when it isn't canceled, Scheduled, expired or suspended, and the water is above its level if it has one. So no warning and no rename changes which orders are in force. And when a suspension ends, the original order returns unless it has ended, though it still waits for its start, its level and any other suspension.
2. An order suspends or cancels only earlier orders, and suspends them only while it's in force.
3. A canceled order never returns, whatever happens to the order that canceled it. The one exception is under "When the clock is wrong".
4. Two orders in force that give different values for one setting are always flagged, and the app never picks between them.
5. If nobody posts an order, orders that don't conflict now can't come to conflict sooner, or with a smaller move of the water, than "Coming up" has warned of.
6. The value that's posted is the one that the form's preview showed, and a replacement whose value isn't touched keeps it, in any language.
7. An order is never edited or removed, and its setting can't be removed until it has ended. A reading can only be struck out, once.
8. Orders and readings carry the name of whoever made them, and the server's time. Nothing is backdated, so an order's start is after it was posted. It's also before its deadline.
9. A briefing is settled when it's drawn up, and its acknowledgment keeps exactly what the operator saw, and is never changed or removed. No later order, reading, rename or release alters either. So one from an earlier release doesn't gain a warning, who logged its reading, or what's due.
10. A briefing compares the book at two moments: when it's drawn up, and when that operator's last acknowledged briefing was. Its changes are each order that was open then and has another status now, and each that has been posted since, even if it has ended. Nothing else counts as a change.
11. A briefing warns about its water level exactly when the board did at the moment it was drawn up, and in the same words.
12. If nobody posts an order or changes the level, the 12 hours after a briefing is drawn up go exactly as it said, with no change of status left out.
13. Renaming a setting never changes the values that its orders give, and no two listed settings ever have the same name. The one exception is a pair that an earlier release listed, which stays until one of them is renamed or removed.
14. Nobody joins without an invitation, a visitor sees nothing, and nobody acknowledges for someone else. Each role may do only what this table gives it.

| | Operator | Engineer | Supervisor |
|-|-|-|-|
| Read the orders, the equipment and the water levels | yes | yes | yes |
| Log a water level, or strike out a mistaken one | yes | | yes |
| Start a shift, and acknowledge its briefing | yes | | yes |
| Post, suspend and cancel orders, and list or rename equipment | | yes | yes |
| Read an acknowledgment | their own | anyone's | anyone's |
| Invite people, give roles and see email addresses | | | yes |

## Other rules that a user would notice

### Orders
- A newer order doesn't override an older one unless it suspends or cancels it. Only an open order can be suspended or canceled.
- A suspension or a cancellation is an order too, with its own number and reason. To lift a suspension, cancel it or suspend it.
- Any order may have a start, which is shown with its terms. Until then it's Scheduled unless it's canceled, whatever the water or any suspension. A plain cancellation is Scheduled, and then Carried out.
- An order has expired from the moment of its deadline, which can't have passed when it's posted. Times are typed and shown in the reader's own time zone.
- An order with both a deadline and a level is temporary and conditional. The order book's filter lists it under each, and once if both are chosen.

### Cancellations
- An order with no start cancels others as soon as it's posted, even if it's temporary or conditional itself.
- An order with a start cancels others at that start, even if it's then suspended or on standby. Until then their screens say which order will cancel them, and when. One that has ended by then, or expires at that moment, stays as it ended. If two orders cancel one at the same moment, both are named.
- An order that's still Scheduled when its cancellation reaches the server is canceled at once, and for good. It never starts, and its waiting cancellations never happen. If that's in the last instant before its start, a screen may show it as started until the posting has been saved.

### The forms that post an order
- A form shows what its order will do, and each conflict that it would add, now or later. If it has a start, the form says what will happen on posting, and all that will change at that start if the water stays where it is. No warning stops an order from being posted.
- A warning of a conflict to come, in a form or in "Coming up", is left out only if those orders already conflict, or if another warning names all of them, is at least as soon, and needs either no move of the water or no greater move in the same direction.
- A form that would suspend a Scheduled order warns of each cancellation that the order will still make. It leaves out one whose target will have ended by then.
- Replacing an order cancels it and posts a new one, which the old one's suspensions don't hold, and which isn't canceled by an order that was waiting to cancel the old one. The form warns of that, unless the new order only cancels.
- If the order that's replaced is Scheduled, the form has its start and its waiting cancellations, and otherwise the start is blank. A plain suspension or cancellation can be replaced only while it's Scheduled.
- If another order is posted while an engineer is writing, their first press is stopped, so that they can look again. For an order that gives a value, it's also stopped if the equipment changes.

### Values
- An order picks a listed setting, and a value in its range or among its positions. A number has no thousands separator and three decimals at most. It's saved and shown with a point, and 40 and 40.0 are the same value.
- Where the browser's language has a decimal comma, as German does, a comma is the decimal mark, and a replacement's form has its value with one, as in 1,125 l/s. A point serves there too, unless it has exactly three digits after it, so 2,5 and 2.5 are the same and 1.500 is refused. In other languages only a point serves, and 1.500 is 1.5.
- A number that's refused for how it's written gets a message that says how to write it. A word, or a number in another unit, is refused by saying what the setting takes.
- A setting's values can be changed, so long as it keeps each one that an open order gives.

### Names and renaming
- Names that differ only in case, spacing or characters that can't be seen are the same name. A setting that's listed or renamed takes the spelling of equipment that has other settings.
- Either or both of a setting's names can be changed, even while its orders are in force, and even in just their case or spacing. That renames the one setting, which keeps its values. All of its orders go by the new name, even once they've ended or the setting is removed.
- A rename is stopped if the setting has been renamed or removed since the dialog was opened, even if it has been put back. The dialog has to be opened again.
- A setting that's removed and listed again under its last name is the same setting, unless another has had that name in between. Listing a name that a rename has freed makes a new setting, and one that's renamed to a removed one's name stays a different setting.

### The water level
- Levels are in meters, to the centimeter, from -500 to 9,000. The page asks before logging one that's over a meter from the last.
- The newest reading that isn't struck out counts, however old it is. While none counts, no conditional order applies. The water isn't "above" a level that it exactly equals.
- The board and the level's screen warn if no reading counts, if the one that does is more than 12 hours old, or if it's dated more than five minutes after the server's time. In that last case they give its date and time, and say that its age is unknown.

### Briefings
- A first briefing has every open order. A briefing says who logged its reading, with the date and time.
- Above its lists of orders are any warning about the level, and "Due in the next 12 hours". That has each moment at which a status will change, from just after the briefing is drawn up to exactly 12 hours later, and says that it assumes that the water stays where it is. Each moment has the orders that change, and any conflict that begins, which is when an order comes into force and disagrees with another. So a conflict that gains an order, or comes back after a gap, is given again, and one that only loses an order isn't.
- An acknowledgment isn't refused if the book changed while the operator was reading. What they missed is offered to them straight away.
- An operator has one briefing open at a time. Starting another replaces it, and the older one can no longer be acknowledged.

### When the clock is wrong
Everything goes by the server's clock.
- If it's set back before a deadline, the order applies again, and the next briefing says so. If that order's setting has been removed, it has a card on the board until the order ends. If another setting has been renamed to that name, the card says so, and their orders aren't compared.
- If it's set back before a start, the order is Scheduled again, and what it canceled at that start returns until the clock reaches it once more. That's so even if the order has since been canceled itself, though it then stays canceled.
- After a step back of up to a minute, postings and briefings keep the later time until the clock catches up, so the board can briefly lag them.
- A reading that's dated in the future isn't charted until the clock has reached its date. From then on it's like any other, so it passes for fresh for 12 hours.
