# Notes

## Open questions
None.

## Rules that must always hold

### Who may see and do what
| Who | Sees | Does |
|-|-|-|
| A customer | Their own company's orders, without the dye house's notes | Complains about an order, and accepts or disputes an offer |
| A technician | Every order and its notes | Enters orders, logs complaints, measures rolls, writes notes, checks rolls back in, and measures and ships them after redyeing |
| A manager | The same, and everyone's accounts | All that a technician does. Makes and withdraws offers, corrects and deletes orders, writes rolls off, adds customers, and says who works for each |
| An admin | The same | All that a manager does, and gives out roles |
| Someone who has joined, but has no company yet | No orders | Waits for a manager |

### The rolls that stay
1. Every kept roll is within the allowed distance of the approved shade.
2. No two kept rolls differ by more than the allowed spread.
3. No other group that meets those two rules keeps more meters.
4. Every roll either stays or comes back, and never both.

### Offers
5. Only a manager makes an offer, and only once every roll has been measured.
6. A new measurement cancels an offer that hasn't been accepted. So does a change to the order's rolls or limits.
7. Only someone who works for the order's customer can accept or dispute its offer. The dye house never answers for them.
8. Nobody makes or answers an offer that's different from the one on their screen.
9. An accepted offer is final. Its rolls, measurements and limits never change.
10. Only a roll that the customer agreed to send back can be checked in.

### Records
11. Customers see only their own orders, and can't tell which others exist.
12. Customers never see the dye house's notes, or that there are any.
13. An order never moves to another customer, and its history is never rewritten.
14. An order that has had an offer is never deleted.
15. Every change to an order is in its history, under the account that made it.
16. While an offer stands, nobody wipes out or rewords its dispute. The customer can only go on to accept.
17. Each of an order's rolls has its own label, and no correction loses the measurement of a roll that's still on the list.
18. Nothing that was typed or meant for a deleted order reaches another that takes its number, even if it's the same customer's.

### Redyeing
19. A roll that's redyed to its target is within both limits, beside the rolls that the customer holds.

### Nothing behind the customer's back
20. Nobody accepts an offer without being shown every change to its limits and packing list since the complaint or first measurement.
21. An order with a complaint is never deleted without a reason that's sent to its customer.
22. No mail tells anyone of another customer's order, or of the dye house's notes.

### Shipping again
23. All the rolls that a customer holds, kept or shipped again, are within the allowed distance, and no two differ by more than the allowed spread.
24. After acceptance, each roll is in exactly one place, and the meters kept, still to come back, at the dye house, shipped, shrunk and written off add up to the meters delivered.
25. Only a roll that's at the dye house is measured again, shipped or written off, and only one that passes is shipped.
26. A shipment or a write-off is final, and nobody makes one on an order that has changed since it was shown.
27. An order that was settled before the desk followed redyeing stays settled, with no rolls to redye.

### Searching
28. An order is found only if each word of the search is in its row, apart from Updated, or in a text that the person may read.
29. Searching changes nothing, and leaves no line in any history.

## Other rules
- A measurement is a whole number from -999 to 999. Plus is lighter than the approved shade, and minus is darker.
- A roll that's exactly at a limit is within it.
- If two groups keep the same meters, the one with more rolls stays, then the one that's closer to the approved shade, and then the darker one, since a light roll is easier to redye.
- Measuring a roll again counts as a new measurement, even if the number is the same.
- Once the customer has accepted, only a roll at the dye house is measured, and the offer keeps its own measurement and length for it.
- Customers see the measurements on their own orders, with who took them.
- On both sheets, a typed number counts as saved once that very number has been saved for its roll since it was typed, by anyone, even if it was later replaced. It then leaves the sheet, and isn't sent again or warned about. If it was already on its way, the server leaves it out and saves the rest. Typing a roll's saved number afresh is a new measurement.
- "Since it was typed" goes by the measurements that the sheet had at the last keystroke for that roll, so one that an offline sheet hadn't heard of counts as later. For a redyed roll, both the shade and the length have to match. A length that wasn't typed is the one that the sheet showed then.
- If someone has measured a roll at another number since one was typed, the save stops and names it. Saving again replaces their number.
- Measurements that are typed but not saved stay on that device, for that account, until they're saved, canceled or discarded. Once a sheet can't be saved any more, its screen lists them.
- An order has 1 to 300 rolls, each with a length in meters with at most one decimal.
- A packing list's line that has a tab is read as a spreadsheet's row. Its first cell is the label, its whole second cell is the length, and any others have to be empty.
- An order's number is kept in capitals, and can't be changed. A new one is refused, at its field, if it has only one or two dots between two slashes or after its last, as in "27/." or "A/../B".
- An order has one complaint, which the customer sends or the staff log at any time until an offer is accepted, and which can't be changed. The staff can also measure and make an offer without one.
- The customer sees which rolls would stay only once an offer is made.
- An offer is always the app's group, so a manager can't take back more rolls by hand. They can tighten or widen the order's limits, as far as they like, which the customer sees.
- An offer lists each change to the limits or the packing list since the order's complaint or first measurement, whichever came first, even one that was later undone. The list is oldest first, and is never folded away. It stands with the terms in the manager's proposal, in the offer and where the customer confirms acceptance. With no such change, nothing is shown.
- An offer's message that's typed but not sent stays in its box when the order changes, or the page is reloaded. If the box goes, as when a roll is added and has to be measured, or the order is deleted, the page only quotes the message to whoever typed it.
- If every roll matches, the offer is that none comes back, and the customer can dispute that too.
- A disputed offer counts as unaccepted. A new measurement cancels it, and until then the customer can still accept it.
- After a dispute, a manager can withdraw the offer, or repeat it with a reply under the next number.
- Each of a customer's people is mailed a link when an offer is made.
- The history line of an acceptance or a dispute shows the address of the account that gave it, beside the name. No other line shows an address, and nor does an answer from before addresses were saved.
- Each answer is mailed to everyone who may answer for the customer, including whoever gave it. The mail has the order's and the offer's numbers, whether it was accepted or disputed, the name and address that answered, and a link.
- Deleting an order that has a complaint needs a reason, of up to 2,000 characters and not blank, and the form says that the customer will read it. Everyone who may answer for the customer is mailed the order's number, the manager's name and the reason, and nothing else of the order. If there's nobody to mail, rule 21 refuses the deletion until there is. An order without a complaint is deleted with no reason and no mail.
- A crash loses no mail, a repeated request doubles none, and a refused request sends none. Someone who is disabled or has left the customer by the time that a mail goes out doesn't get it. A mail about an answer, a deletion, a shipment or a write-off is tried until the relay takes it, however long that is.
- In a corrected packing list, a label that counts as the same is the same roll. It takes the new spelling, and keeps its measurement and any number that's typed for it, even one that's on its way to the server. Correcting only the fabric's name or color leaves an offer standing.
- The history line of a corrected packing list has both totals, and names each roll that was added, was removed or has another length, with its lengths. More than four are folded away. A roll with a new label counts as removed and added. A respelled roll is named only if its length changed too, by its new spelling. Respelling a label, or putting the rolls in another order, counts as a correction, and a line that names no roll says which it was. If it was both, it tells of the respelling. Earlier lines keep the old spelling. A line from before rolls were named has only the totals.
- A roll is at the dye house from its check-in until it's shipped or written off. The staff have one list of those across all orders, with each one's latest shade and length, its target, its passing range and whether it passes.
- The customer holds the kept rolls and those that were shipped again. A returned roll's target is the range of those, or the approved shade if there are none.
- A roll passes if it has been measured since its check-in, is within the allowed distance, and is within the allowed spread of every roll that the customer holds.
- A redyed roll can be measured any number of times, and the latest counts. One save takes any of an order's rolls. Each measurement has a shade and a length, which starts as the roll's latest, is above zero, and is no more than was delivered. So it may be more than the last.
- If a roll has left the dye house since its numbers were typed, and they weren't saved, the save stops once, names it and drops them.
- A check-in can't be undone once its roll has been measured again or written off, or on an order that rule 27 keeps settled.
- A shipment is one or more of an order's passing rolls, no two of which differ by more than the spread, and can go while others are still to come back. One that breaks a rule is refused whole, and names a roll at fault. The app proposes the one with the most meters by latest lengths, with ties broken as for an offer, and the staff can choose another.
- Shipments are confirmed first, and numbered from 1 within their order. Each has a delivery note that both sides can print, with the order, the customer, each roll's label, shade and length, and the total.
- Writing off a roll needs a reason, of up to 2,000 characters and not blank, and the form says that the customer will read it and that it's final. The roll needn't have been measured again.
- Each shipment and write-off is mailed to everyone who may answer for the customer, with its rolls, its meters, any reason and a link. It goes through even if there's nobody to mail.
- An accepted order's page shows both sides where each returned roll is, with its latest shade and length, and rule 24's six figures. A shipped roll counts at its latest length, and what it has lost as shrunk. Any other counts at its delivered length, in a write-off's line and mail too. An order that rule 27 keeps settled only says that its rolls were checked in.
- An accepted order is "Coming back" until every returned roll has been checked in, then "Being redyed", and settled once each is shipped or written off.
- "To redye" in Orders is a dash without an offer, and is what the offer takes back until that's accepted. After that it's the meters still to come back plus those at the dye house, as in rule 24's figures. It's 0 m on any settled order.
- The search in Orders looks in the list's columns, apart from Updated, and in each order's complaint, notes, offers' messages, and reasons for disputes and write-offs, even if the offer was withdrawn, canceled or replaced. By rule 12, a customer's search never looks in the notes. Words match in any order, as part of a longer word, and whatever their case or accents, and each can be in a different text or column. A number is looked for in the texts as it's typed, so "1,200" isn't taken for "1200" as it is in a column. The other lists search only their columns.
- If any word of the search is in such a text, the row shows the newest text that has one, and its kind. A note counts as newer than another text from the same instant. A text of over 60 characters is cut to about that, around the longest of the words that it has.
- The labels in the drawing all face one way, and are turned if its narrowest roll has too little room.
- Notes can't be edited or removed, except with their order.
- Customers lists the people who may answer for each, which leaves out staff and disabled accounts. Someone who is only invited counts.
- Two customers can't have the same name, and a person works for at most one. Names, and rolls' labels, count as the same if they differ only in case or in the size of their spaces.
