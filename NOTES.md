# Notes

## Open questions about the spec
Each has the answer that the app uses today.

- **Does a newer order override an older one by itself?** No. It has to suspend or cancel it. Otherwise both are in force, and they're flagged if their values differ.
- **If a suspension is itself suspended, does the original come back?** Yes. An order suspends others only while it's in force.
- **Is the water "above" a level that it exactly equals?** No.
- **What applies before any level has been logged?** No conditional order does, and the board warns of that.
- **Is an acknowledgment refused if the book changed while the operator was reading?** No. It records what they read, and what they missed is offered to them straight away.
- **When does "until a date" end?** The engineer gives a time as well, and the order has expired from that moment on.

## Who may see and do what
| | Operator | Engineer | Supervisor |
|-|-|-|-|
| Read the orders, the equipment and the water levels | yes | yes | yes |
| Log a water level, or strike out a mistaken one | yes | | yes |
| Start a shift, and acknowledge its briefing | yes | | yes |
| Post, suspend and cancel orders, and list equipment | | yes | yes |
| Read an acknowledgment | their own | anyone's | anyone's |
| Invite people, give roles and see email addresses | | | yes |

Nobody joins without an invitation, and a visitor sees nothing.

## Rules that must always hold
1. An order is in force exactly when it isn't canceled, expired or suspended, and the water is above its level if it has one.
2. When a suspension ends, the original order returns, unless it was canceled or has expired. It still waits for any other suspension, and for its own water level.
3. A canceled order never returns, whatever happens to the order that canceled it.
4. Two orders in force that give different values for one setting are always flagged, and the app never picks between them.
5. An acknowledgment keeps exactly what the operator saw, whatever is posted during or after it. It's never changed or removed.
6. Nobody acknowledges for someone else.
7. A briefing leaves out no order that has come into force, or gone out of it, since that operator's last acknowledged briefing.
8. An order is never edited or removed, and its setting stays listed until it has ended.
9. An order suspends or cancels only earlier orders.
10. Orders and readings carry the name of whoever made them, and the server's time. Nothing is backdated.
11. A reading is never edited or removed. It can only be struck out, once.
