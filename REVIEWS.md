# Reviews

## 2027-01-09, at 352496b
I read the server and nearly all of the page, and tried them in scenes and on the built server, with Chromium.
- The search: 5,000 orders typed at with up to 800 ms of delay, pasted paragraphs, Back, an outage, and 8,600 accented, cased or invisible characters.
- An order of 300 rolls, typed through both sheets, shipped and shown on its delivery note.
- A correction while a sheet is being typed, a change while a shipment is being confirmed, and lost replies.
- Another customer, a stranger, two write-offs at once, a kill while busy, a journal cut short, and a relay that refuses one address.

I saw no wrong group, wrong figure, leak or panic. There are three bugs, worst first.

### 1. Correcting a label's case or spaces throws away the roll's measurement
- **Input:** Enter an order with the rolls `a1 40`, `a2 50` and `Lot 7 60`, the last with a no-break space in its label, and measure them at +1, +2 and +6. As a manager, correct the packing list to `A1 40`, `A2 50` and `Lot 7 60`, with a plain space.
- **Right answer:** All three keep their measurements. NOTES.md says that a corrected list "keeps the measurement of each roll whose label is the same", and that labels "count as the same if they differ only in case or in the size of their spaces". The form promises the first of those, and refuses `a1` beside `A1` as one roll listed twice.
- **What it did:** It saved with no warning, and all three rolls were unmeasured. The order, which had been ready for an offer, went back to "No complaint". The history, which the customer reads, lists six changed rolls. The old numbers are only in the history, and have to be typed again. A number that's typed for such a roll but not yet saved also vanishes from the sheet.

### 2. After a lost reply and a reload, a sheet says that saved measurements weren't saved
- **Input:** Type a shade for each roll and press "Save measurements". The server saves them, but its reply doesn't arrive, so reload the page. In a scene, that's `tab.set_network(:lost_reply(1))`, the click, and `tab.reload()`.
- **Right answer:** The sheet doesn't call them unsaved, since they're saved. README.md says that lost replies "save a thing once", and NOTES.md that typed measurements stay "until they're saved".
- **What it did:** The numbers came back under "You typed this earlier, and it hasn't been saved." Save then stopped with "Someone has measured rolls A and B since you typed. Save again to use your numbers instead", though that was the technician's own save. Saving again recorded the measurements a second time, and canceled the offer that had been made meanwhile. The sheet did show the saved numbers, and its usual warning about the offer. The sheet for redyed rolls gives the same false message.

### 3. A number with a comma is found in a text only if another word is near it
- **Input:** Add the note "Short by 1200 m on the beam". Search Orders for `1,200`, and then for `beam 1,200`.
- **Right answer:** The two agree, since an order is found only if it has every word (rule 28). By NOTES.md, a number is looked for in the texts as it's typed, so neither finds it.
- **What it did:** `1,200` found nothing, and `beam 1,200` found the order.

### For the owner to decide
I saw each of these. They may be deliberate, but could hurt a user.
- **"jet 2" and "jet 7" find the orders whose notes say "Jet 4".** The search also matches the date behind the Updated column, such as "Mar 1, 2027", though the row says "now". So 0, 2 and 7 match every order that was changed in 2027, and "mar" every one from March. Any other digit can match the day or a length. The ticket's own example, "the lots from jet 4", therefore can't be relied on to pick out one jet.
- **`1200` doesn't find a note that says "1,200 m",** which is how the app itself writes lengths. NOTES.md says so, but the ticket asks that words match as they do in the columns.
- **A manager can settle a complaint alone.** One widened the limits to 999, made an offer, disabled the buyer, invited a second account of their own and accepted. That's final, and only the second account was mailed. README.md names this gap.
- **An order with a complaint is deleted even if a buyer's address bounces.** The relay answered 550, and the manager wasn't told. If that's the customer's only address, the reason reaches nobody, and the order leaves no other record.
- **A typed length with a space in it is saved wrongly.** `A1 1 200` became roll "A1 1" of 200 m, and `A2 52, 5` became roll "A2 52," of 5 m. README.md names the first.
- **A manager can change an invited technician's role.** Inviting that address again, before the invitation is used, made it a customer with a new name, with no warning. NOTES.md leaves roles to admins.

## 2027-01-09, at 49c24e2
The code hasn't changed since the review above, so its three bugs are still open. I looked where it didn't, in scenes and on the built server, with Chromium and a relay of my own.
- Accounts: joining with an invited address, moving, demoting or disabling someone whose page is open, and a customer signing in after a technician on one device.
- Forms: a number that's reused, typing during a save, one sheet in two tabs, a sheet reopened after a correction, a dialog whose offer changes, and double clicks and taps on "Check in".
- Odd order numbers, customers' names in the filter, limits, pasted lists and page addresses.
- Printing a return slip and a delivery note, with 300 rolls and with a note half typed. No note was printed.
- Mail with one mailbox full, and with the relay down for days.
- 5,000 orders of 60 rolls, nearly all shipped again, with six tabs following. Each list took the server under 100 ms, and a restart under a second.

I saw no wrong group, wrong figure or server panic. There are two more bugs, worst first. Both need an unusual start.

### 1. An offer's message for a deleted order is sent to the customer who gets its number
- **Input:** Alder's order N-1 is fully measured, and has had no offer. A manager types "Alder: we will credit 5,000" in "Message to the customer", and switches to another tab. N-1 is deleted, entered again for Birch, and measured. The manager goes back to the first tab, presses "Make this offer", and presses it again when told to. In a scene, that's `tab.hide()` and `tab.show()` around the deletion, the entry and `desk.measure_all()`. The message also stays if the tab was offline instead.
- **Right answer:** The message isn't in the new order's form. Rule 18 says that "nothing that was meant for a deleted order is saved on another that takes its number". The tests hold the complaint, the note, the sheet, the correction and a deletion's reason to that, with the same steps.
- **What it did:** The heading changed to Birch Workwear, and the message stayed in its box. The first press gave only the usual "this has changed since you opened it. Please check it and try again", with nothing about a deletion. The second made the offer, and Birch's buyer could read the words that were meant for Alder. They're in the history too, which is never rewritten.

### 2. Some order numbers are saved, but no link to the order works
- **Input:** Enter an order with the number `27/.`, `A/./B` or `A/../B`. That is, one with only a dot or two after a slash, as a slip of the finger could give.
- **Right answer:** The form refuses the number, or else the order opens like any other, as `27/`, `27//4` and `27/.5` do. NOTES.md says that each of a customer's people "is mailed a link when an offer is made".
- **What it did:** Saving `27/.` stayed on the form with "Something went wrong", though the order was saved, and a second press said "There's already an order with that number". Its row in Orders couldn't be opened, so the page gave no way to measure, correct or delete it. Only typing `/orders/27%2F.` by hand reached it. When I made offers on the other two by calling the server, each mail's link was `about:invalid`, and the customer's rows and "Review" buttons led nowhere.

### For the owner to decide
I saw each of these. They may be deliberate, but could hurt a user.
- **The approved shade can be renamed under a standing offer, and the old name is lost.** A manager changed "Harbor navy" to "Midnight", and the poplin to twill. The offer stood and listed no change, and the history said only "Corrected the fabric's description". The customer's page no longer said anywhere what they had ordered. NOTES.md lets the offer stand, but every measurement is a distance from that shade.
- **Limits that are widened just before a phoned complaint is logged aren't listed with the offer.** Both went to 20, and only the history said so. Rule 20 starts at the complaint, and the staff choose when to log one.
- **An offer's mail is dropped if the relay is down for over three days.** After 48 hours it arrived, and after 80 it didn't, while the order went on waiting for an answer. NOTES.md promises endless tries only for the other mails about an order.
- **A complaint that the staff log shuts out the customer's own.** A buyer was typing hers when a technician logged "It's patchy." Her form went, with a notice that quoted her text, and she had nowhere to send it until there was an offer to dispute. NOTES.md allows one complaint.
- **A spreadsheet's total is read as a roll.** Pasting the rows `A 40`, `B 50` and `Total 90` gave "3 rolls, 180.0 m" with no warning.
