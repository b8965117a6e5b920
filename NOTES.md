# Notes

## Open questions
The brief is silent on these. Each says what the app does today.

- **Should anything stop a manager from answering through a second account?** Nothing does. A manager can invite an address of their own under the buyer's name, link it to the customer and accept, which is final. The history then reads "Accepted offer 1. Ann", and the customer isn't mailed. Rule 7 rests on trusting the managers. The history could show the address that answered, or all of the customer's people could be mailed each answer.
- **May a manager widen the limits after a complaint?** Yes, as far as they like, so the offer can become "Every roll is within the order's limits, so none comes back". Only the history shows the change. It could be refused, or stated in the offer.
- **May a manager delete an order that its customer has complained about?** Yes, until its first offer. The complaint goes with it, no record is kept, and the customer isn't told. It could be refused, but then an order under the wrong number couldn't be put right.
- **May a label end in a number, in a typed packing list?** Yes, as in "Lot 7 52". So a typed "A1 1 200" is roll "A1 1" of 200 m, and "A1 50 140" is roll "A1 50" of 140 m. Only the total under the list gives that away. Such labels could be allowed only in pasted rows.
- **May a roll be measured after the customer has accepted?** No. A later measurement could put a kept roll outside the limits of a deal that's already made, so acceptance closes the order.
- **What if two groups keep the same meters?** The one with more rolls stays, then the one that's closer to the approved shade, and then the darker one, since a light roll is easier to redye.
- **Is a disputed offer "unaccepted"?** Yes. A new measurement cancels it, and until then the customer can still change their mind and accept it.
- **May a manager take back more rolls, as a goodwill gesture?** Not by hand. An offer is always the app's group. A manager can tighten the order's limits, which the customer sees.
- **Do customers see the measurements?** Yes, on their own orders, with who took them. Only the notes are hidden.

## Rules that must always hold

### Who may see and do what
| Who | Sees | Does |
|-|-|-|
| A customer | Their own company's orders, without the dye house's notes | Complains about an order, and accepts or disputes an offer |
| A technician | Every order and its notes | Enters orders, logs complaints, measures rolls, writes notes, and checks rolls back in |
| A manager | The same, and everyone's accounts | All that a technician does. Makes and withdraws offers, corrects and deletes orders, adds customers, and says who works for each |
| An admin | The same | All that a manager does, and gives out roles |
| Someone who has joined, but has no company yet | No orders | Waits for a manager |

### The rolls that stay
1. Every kept roll is within the allowed distance of the approved shade.
2. No two kept rolls differ by more than the allowed spread.
3. No other group that meets those two rules keeps more meters.
4. Every roll either stays or comes back, and never both.

### Offers
5. Only a manager makes an offer, and only once every roll has been measured.
6. A new measurement cancels an offer that hasn't been accepted. So does a change to the order's rolls or limits.
7. Only someone who works for the order's customer can accept or dispute its offer. The dye house never answers for them.
8. Nobody makes or answers an offer that's different from the one on their screen.
9. An accepted offer is final. Its rolls, measurements and limits never change.
10. Only a roll that the customer agreed to send back can be checked in.

### Records
11. Customers see only their own orders, and can't tell which others exist.
12. Customers never see the dye house's notes, or that there are any.
13. An order never moves to another customer, and its history is never rewritten.
14. An order that has had an offer is never deleted.
15. Every change to an order is in its history, under the account that made it.
16. While an offer stands, nobody wipes out or rewords its dispute. The customer can only go on to accept.
17. Each of an order's rolls has its own label.
18. Nothing that was meant for a deleted order is saved on another that takes its number.

### Redyeing
19. A roll that's redyed to its target is within both limits, beside the rolls that stay.

## Other rules
- A measurement is a whole number from -999 to 999. Plus is lighter than the approved shade, and minus is darker.
- A roll that's exactly at a limit is within it.
- Measuring a roll again counts as a new measurement, even if the number is the same.
- If someone has measured a roll since its number was typed, the save stops and names it. Saving again replaces their number.
- Measurements that are typed but not saved stay on that device, for that account, until they're saved, canceled or discarded.
- An order has 1 to 300 rolls, each with a length in meters with at most one decimal.
- A packing list's line that has a tab is read as a spreadsheet's row. Its first cell is the label, its whole second cell is the length, and any others have to be empty.
- An order's number is kept in capitals, and can't be changed.
- An order has one complaint, which the customer sends or the staff log at any time until an offer is accepted, and which can't be changed. The staff can also measure and make an offer without one.
- The customer sees which rolls would stay only once an offer is made.
- If every roll matches, the offer is that none comes back, and the customer can dispute that too.
- After a dispute, a manager can withdraw the offer, or repeat it with a reply under the next number.
- Each of a customer's people is mailed a link when an offer is made.
- A corrected packing list keeps the measurement of each roll whose label is the same. Correcting only the fabric's name or color leaves an offer standing.
- A returned roll's target for redyeing is the range of the rolls that stay, or the approved shade if none does.
- An order is settled when its offer is accepted and all of its returned rolls are checked in.
- Notes can't be edited or removed, except with their order.
- Customers lists the people who may answer for each, which leaves out staff and disabled accounts. Someone who is only invited counts.
- Two customers can't have the same name, and a person works for at most one. Names, and rolls' labels, count as the same if they differ only in case or in the size of their spaces.
