# Notes

## Open questions
None.

## Rules that must always hold

### Who may see and do what
| Who | Sees | Does |
|-|-|-|
| A customer | Their own company's orders, with the measurements and who took them | Complains about an order, and accepts or disputes an offer |
| A technician | Every order and its notes | Enters orders, logs complaints, measures rolls, writes notes, checks rolls back in, and measures and ships them after redyeing |
| A manager | The same, and everyone's accounts | All that a technician does. Makes and withdraws offers, corrects and deletes orders, writes rolls off, adds customers, and says who works for each |
| An admin | The same | All that a manager does, and gives out roles |
| Someone who has joined, but has no company yet | No orders | Waits for a manager |

1. No screen, search or mail tells a customer of another's orders or of the dye house's notes, or that there are any.
2. Only someone who works for the order's customer accepts or disputes its offer. The dye house never answers for them.

### Matching
3. The rolls that an offer keeps, together with any that are shipped again, are each within the allowed distance of the approved shade, and no two differ by more than the allowed spread. Any shade in a returned roll's target keeps that true.
4. No other group that meets both limits keeps more meters than an offer's.
5. In an offer, every roll either stays or comes back. After acceptance each is in exactly one place, and the meters kept, still to come back, at the dye house, shipped, shrunk and written off add up to the meters delivered.

### Offers
6. Only a manager makes an offer, and only once every roll has been measured.
7. A new measurement cancels an offer that hasn't been accepted, even a disputed one. So does a change to the order's rolls or limits, but not one to the fabric's name or color.
8. Nobody makes or answers an offer, ships a roll or writes one off on an order that has changed since it was shown to them.
9. Nobody accepts an offer without being shown every change to its limits and packing list since the complaint or first measurement.
10. While an offer stands, nobody wipes out or rewords its dispute. The customer can only go on to accept.
11. An accepted offer is final. Its rolls, and its own measurements, lengths and limits, never change.

### Returned rolls
12. Only a roll that the customer agreed to send back is checked in.
13. After acceptance, only a roll that's at the dye house is measured, shipped or written off, and only one that passes is shipped. A shipment or a write-off is final.
14. An order that was settled before the desk followed redyeing stays settled, with no rolls to redye.

### Records
15. Every change to an order is in its history, under the account that made it, and the history is never rewritten.
16. An order never moves to another customer. It's never deleted once it has had an offer, or, if it has a complaint, without a reason that's sent to its customer.
17. Nothing that was typed or meant for a deleted order reaches another that takes its number, even if it's the same customer's.
18. Each of an order's rolls has its own label, and no correction loses the measurement of a roll that's still on the list.
19. A search changes nothing. It finds an order only if each word is in its row, apart from Updated, or in a text that the person may read.

## Other rules

### Orders and customers
- Two customers can't have the same name, and a person works for at most one. Customers lists the people who may answer for each, which counts someone who's only invited, and leaves out staff and disabled accounts.
- An order's number is kept in capitals, and can't be changed. A new one is refused, at its field, if it has only one or two dots between two slashes or after its last, as in "27/." or "A/../B".
- An order has 1 to 300 rolls, each with a length in meters with at most one decimal. A packing list's line that has a tab is a spreadsheet's row: its first cell is the label, its whole second cell is the length, and any others have to be empty.
- Customers' names, and rolls' labels, count as the same if they differ only in case or in the size of their spaces. So a respelled label is the same roll, which takes the new spelling and keeps any number that's typed for it, even one that's on its way to the server. Any other new label is a roll removed and a roll added.
- A complaint is sent by the customer, or logged by the staff, at any time until an offer is accepted. The staff can measure and make an offer without one. A complaint or a note can't be changed, and goes only with its order.
- A reason for a write-off, or for deleting an order with a complaint, has up to 2,000 characters and isn't blank. Its form says that the customer will read it, and a write-off's says that it's final.

### Measuring
- A measurement is a whole number from -999 to 999. Measuring a roll again is a new measurement, even if the number is the same.
- A redyed roll can be measured any number of times, and the latest counts. One save takes any of an order's rolls. Each measurement also has a length, which starts as the roll's latest, is above zero, and is no more than was delivered. So it may be more than the last.
- On both sheets, a typed number stays on that device, for that account, until it's saved, canceled or discarded. Once a sheet can't be saved any more, its screen lists such numbers. What has happened to the roll since the typing decides the rest:
  - If anyone has saved that very number, even one that was later replaced, it leaves the sheet with no warning. If it was already on its way, the server leaves it out and saves the rest. For a redyed roll both the shade and the length have to match, and an untyped length is the one that the sheet showed then.
  - Otherwise, if someone has saved another number, the save stops and names the roll. Saving again replaces their number.
  - If the roll has left the dye house without that number, the save stops once, names it and drops its numbers.
  - "Since" goes by the measurements that the sheet had at the last keystroke for that roll, so one that an offline sheet hadn't heard of counts as later.
- The labels in the drawing all face one way, and are turned if its narrowest roll has too little room.

### Offers
- A roll that's exactly at a limit is within it. If two groups keep the same meters, the one with more rolls stays, then the one that's closer to the approved shade, and then the darker one, since a light roll is easier to redye.
- An offer is always the app's group, which the customer sees only once it's made. A manager can't take back more rolls by hand, but can tighten or widen the limits as far as they like. If every roll matches, the offer is that none comes back, and the customer can dispute that too.
- The changes of rule 9 count from the complaint or the first measurement, whichever came first, and include any that was later undone. They're listed oldest first and never folded away, with the terms in the manager's proposal, in the offer and where the customer confirms acceptance. With none, nothing is shown.
- An offer's message that's typed but not sent stays in its box when the order changes, or the page is reloaded. If the box goes, as when a roll is added or the order is deleted, the page only quotes the message to whoever typed it.
- After a dispute, a manager can withdraw the offer, or repeat it with a reply under the next number.

### Redyeing
- A roll is at the dye house from its check-in until it's shipped or written off. The staff have one list of those across all orders, with each one's latest shade and length, its target, its passing range and whether it passes.
- A check-in can't be undone once its roll has been measured again or written off, or on an order that rule 14 keeps settled.
- The customer holds the kept rolls and those that were shipped again. A returned roll's target is the range of those, or the approved shade if there are none. It passes if it has been measured since its check-in, and is within both limits beside every roll that they hold. A write-off needs no new measurement.
- A shipment is one or more of an order's passing rolls that keep rule 3, and can go while others are still to come back. One that breaks a rule is refused whole, and names a roll at fault. The app proposes the one with the most meters by latest lengths, with ties broken as for an offer, and the staff can choose another.
- Shipments are confirmed first, and numbered from 1 within their order. Each has a delivery note that both sides can print, with the order, the customer, each roll's label, shade and length, and the total.
- An accepted order is "Coming back" until every returned roll has been checked in, then "Being redyed", and settled once each is shipped or written off. Its page shows both sides where each returned roll is, with its latest shade and length, and rule 5's six figures. An order that rule 14 keeps settled only says that its rolls were checked in.
- A shipped roll counts at its latest length, and what it has lost as shrunk. Any other counts at its delivered length, in a write-off's line and mail too.
- "To redye" in Orders is a dash without an offer, and is what the offer takes back until that's accepted.

### The history
- A corrected packing list's line has both totals, and names each roll that was added, was removed or has another length, with its lengths and its new spelling. More than four are folded away. A line from before rolls were named has only the totals.
- Respelling a label, or putting the rolls in another order, is a correction too. A line that names no roll says which it was, or tells of the respelling if it was both.
- Only an acceptance's or a dispute's line shows its account's address beside the name, and not one from before addresses were saved.

### Mail
- Everyone who may answer for the customer is mailed about these:

  | What happened | The mail has |
  |-|-|
  | An offer is made | A link |
  | An offer is answered, even by the reader | The order's and the offer's numbers, whether it was accepted or disputed, the name and address that answered, and a link |
  | An order with a complaint is deleted | The order's number, the manager's name and the reason, and nothing else of the order |
  | Rolls are shipped or written off | The rolls, the meters, any reason and a link |

- If there's nobody to mail, rule 16 refuses that deletion until there is. The others go through.
- A crash loses no mail, a repeated request doubles none, and a refused request sends none. Someone who is disabled or has left the customer by the time that a mail goes out doesn't get it. Apart from an offer's, each of these mails is tried until the relay takes it, however long that is.

### Searching
- The texts of rule 19 are an order's complaint, notes, offers' messages, and reasons for disputes and write-offs, even if the offer was withdrawn, canceled or replaced. Words match in any order, as part of a longer word, and whatever their case or accents, and each can be in a different text or column.
- If any word of the search is in such a text, the row shows the newest text that has one, and its kind. A note counts as newer than another text from the same instant. A text of over 60 characters is cut to about that, around the longest of the words that it has.
