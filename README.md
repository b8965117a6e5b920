# Which Rolls Come Back

This is a web app for a dye house's complaints desk. When a garment maker complains that the rolls of an order don't match, it finds the group of rolls that still go together and keeps the most meters. Only the others have to come back to be redyed.

A technician measures each roll, a manager makes the offer, and the customer accepts or disputes it. The app then follows each returned roll until it's shipped again or written off. NOTES.md has the rules.

## Try it
You need Stet, and Node 22.15 or later. Start the server in this folder:

    ADMIN_EMAIL=you@example.com ADMIN_PASSWORD=a-long-password stet run

1. Open http://127.0.0.1:8080, and sign in with that address and password. An admin can do all that a technician or a manager can.
2. Under **Customers**, add `Alder Shirts`.
3. Under **People**, press **Invite someone**. Invite `Ann` at `ann@example.com`, as a customer who works for Alder Shirts. Until mail is set up, the server prints each mail, so her link appears in your terminal.
4. Under **Orders**, press **Enter an order**. Give it the number `N-1`, the customer Alder Shirts, the fabric `Cotton poplin` and the approved shade `Harbor navy`. Allow a distance of `4` from that shade, and a spread of `2` between any two rolls. Paste this packing list, which has each roll's label and meters, and press **Save the order**.

   ```
   A 40
   B 42.5
   C 38
   D 70
   E 65.5
   F 50
   ```

5. Press **Enter measurements**. Type `-1`, `-2`, `0`, `+4`, `+3` and `+6` for A to F, and press **Save measurements**. Plus is lighter than the approved shade, and minus is darker.
6. Read what the order's page proposes, and press **Make this offer**.

   > The dye house takes back rolls A, B, C, and F to redye (4 rolls, 170.5 m). The rest stays (2 rolls, 135.5 m).

   D and E stay. A, B and C match each other too, but come to only 120.5 m, and F is too far from the approved shade.
7. Open the printed link that has `/reset#` in it, and set a password such as `another-long-password`. Press **Sign in with it**, and sign in as `ann@example.com`.
8. Press **Review**, **Accept the offer** and then **Accept**. **Returns** now lists A, B, C and F, to be redyed to +3 to +4.

From there, the staff check each roll in under **Returns**. Once it's redyed, they measure it again and ship it from the order's page. The server keeps everything in data/, so remove that folder to start afresh.

## What's proved and what's only tested
In short, these are proved:
- The rolls that stay meet both limits, and no other such group keeps more meters.
- Only a manager makes an offer, and only the order's customer answers it. A new measurement cancels it until it's accepted, and then it's final.
- A roll that's shipped again matches all that the customer holds.
- Every change to an order is in its history, which is never rewritten.
- What the server tells a customer about orders gives away neither the notes nor another customer's orders.

All that the page shows is only tested. So are accounts, most of mail and of the search, and the fact that each allowed step goes through.

### The proofs in full
**The group** (share/matching_proofs.stet). For any rolls and limits as they were saved, the rolls that stay are within the allowed distance and spread, and no other such group keeps more meters. Every roll either stays or comes back, and an order that already matches stays whole.

**Every change that the server can make** (src/rules/). These are also checked as each change is saved.
- Only staff enter an order, measure, check a roll in or undo that, ship, or write a note. Only a manager corrects or deletes an order, makes an offer, writes a roll off, or links a person to a customer. A customer changes only their own orders.
- An order never moves to another customer, and isn't deleted once it has had an offer. A complaint or a note is never reworded, and goes only with its order.
- An offer needs every roll measured, keeps the best group, takes the next number and starts out unanswered. A new measurement, or a change to the rolls or limits, cancels it unless it has been accepted.
- Only someone who is linked to the order's customer, and isn't staff, answers an offer. While the offer stands, its dispute can only become an acceptance. An accepted offer, its rolls and its limits never change.
- Only a roll that an accepted offer takes back is checked in. That's never undone once the roll is measured again, shipped or written off, or on an order that's marked as settled before the desk followed redyeing.
- Only a roll at the dye house is measured again, and at no more than its delivered length. Only such a roll is shipped or written off, and its measurement then never changes.
- A shipped roll has been measured since its check-in, and is within both limits beside every roll that the customer holds.
- Every change adds to the history, with its account and time. Each offer, answer, shipment, write-off and change to the limits or the packing list has its line, and so does an order with a complaint or a measurement. No new line tells of an offer, an answer, a shipment or a write-off that didn't happen.
- An offer's or an answer's line has the right number, rolls and words, and only an answer's has its account's address. A shipment's has the next number and its rolls' latest shades and lengths. A correction's has the old and new limits, or names just the rolls that were added, removed or given another length.
- No two of an order's rolls have exactly the same label. A roll that's still listed keeps its measurement through any change that records none, even if its label is respelled. Which spellings count as the same is only tested.

**Requests** (src/stale_screen_proofs.stet, src/order.stet and src/order_changes.stet).
- A request to make, withdraw or answer an offer, ship or write off a roll, or delete an order is refused if the order has changed since the version that it names. That the page names the version on the screen is only tested.
- An offer's list of changes has just the history's changes to the limits or packing list since the complaint or first measurement.
- Before acceptance, each recorded measurement goes on the roll that has its label. Following a respelled label, and leaving out a number that's already saved, are only tested.
- Checking a roll in, or undoing that, affects no other roll.

**Returned rolls** (src/returns.stet, src/order_places.stet and src/redyeing_proofs.stet). The code that says where each roll is, and which measurement is its latest, is only tested. So a roll could be counted in the wrong figure without breaking these.
- A roll is listed to send back only if an accepted offer takes it back.
- Any shade in a roll's target is within both limits, beside the rolls that the customer holds and the others that are redyed to it. The passing range has just the shades that are within both limits beside the rolls that they hold.
- The proposed shipment is of rolls that pass and go together, and no other such group has more meters.
- The meters kept, still to come back, at the dye house, shipped, shrunk and written off add up to the meters delivered. After acceptance, "To redye" is the second plus the third, and is 0 m on a settled order.

**Secrets** (src/access.stet and src/secrecy_proofs.stet). Only the staff and its own customer can open an order, and only the staff a note. Neither a note nor another customer's order changes the reply to a customer's query, search, complaint or answer, even if it's a refusal. Writing a note changes no order.

**The search** (src/search.stet). Given one order's texts, it reports a word just if one of them has it, and names the kind of the newest that has any. It can only read. That it's given every order and text, what it quotes, and which rows the page then lists, are only tested.

**Mail** (src/order_entry.stet, src/redyeing.stet and src/customer_mail.stet). An order with a complaint is deleted only with a reason. That reason, each shipment and each write-off are passed on to be mailed to the order's own customer. A mail about one of those, or about an answer, goes only to someone who may still answer for the customer that it's marked for. The step between, which makes and marks each person's mail, is only tested. So it isn't proved that a mail arrives, or that no other customer gets it.

### Where the proofs stop
- They trust Stet's store and sign-in, and that it keeps customers out of an export that takes `Staff`. They cover calls that return, and say nothing of timing.
- The proofs about secrets and about versions list their calls by hand, so a new export isn't covered until it's added there. They leave out mail, joining, signing in and passwords.
- They cover the changes that this release makes. Orders that another release saved are checked at a start, and only for five things. Kept rolls and shipped rolls have to meet both limits, the count of offers has to match the history, the labels have to differ, and a complaint or a measurement has to be in the history.

### The tests
Whatever isn't listed above is at most tested. These are the main parts.
- A manager, a technician and two customers try each step at each stage of an order, by a call and on the page (src/steps.tests). The example above is followed in src/readme.tests.
- Redyeing, the search and both sheets of measurements are each compared with a slow, plain model. Reading a packing list, breaking ties, the mails' wording and the rest of the history's lines have plain tests.
- Races, lost replies and crashes save and mail a thing once. Each race is run in only five to nine orders of its tasks.
- Nothing that was meant for a deleted order reaches the next with its number, and no measurement or correction replaces a newer one without a warning.
- The exports for staff and for accounts give nothing away, though timing isn't compared.
- Data and typed numbers from earlier builds still open, and the orders that were settled before redyeing are marked as that.
- The built server takes an order of 300 rolls from entry to shipment, and searches 5,000 orders. The page's speed was only measured by hand.

## Known limits

### Trusting the staff
- A manager can settle a complaint alone. They could widen the limits, invite a second account of their own under the buyer's name, and accept. The history shows the address that answered, and the customer's people are mailed it, unless the manager has disabled or unlinked them first. A deletion's reason can be kept from them in the same way, and a deleted order leaves no other record.
- The fabric and its approved shade can be renamed under a standing offer. The offer lists no change, and the history doesn't keep the old names.
- Limits that are widened before the staff log a phoned complaint, and before any measurement, are in the history but aren't listed with the offer.
- An order has only one complaint, so one that the staff log shuts out the customer's own.
- A manager who invites an address again, before its first invitation is used, turns an invited technician into a customer with no warning. Any admin can demote or disable another.

### Typing
- A label may end in a number. So in a typed packing list, "A1 1 200" is roll "A1 1" of 200 m, and "A2 52, 5" is roll "A2 52," of 5 m. A pasted row is read by its cells, but a spreadsheet's "Total 90" becomes a roll too. Only the total under the list gives these away.
- A shipment is checked against the latest measurements, however old they are. A wrong number can't be put right once its roll is shipped.
- For ten seconds after a reload that cut off a save's reply, Stet stops the next press of Save once, with "Your earlier try was saved".
- Stet can't put typed numbers back on a sheet if one of their rolls has been removed, or while another tab has them. It then calls them all unsaved, even any that were saved, and sends none of them.

### Searching
- A digit can match an order's number, roll count or meters. So "jet 2" finds order S-2 even if its note says "Jet 4".
- In a text, a number is looked for as it's typed, so "1200" and "1,200" don't find each other. Yet "beam 1,200" does find a note that says "1200 m on the beam", since the quoted line is searched as a column is.
- The desk loads its whole list of orders. With 5,000, that was 1 MB before compression, and took the server about 50 ms.
- Each keystroke has the server read every text that the person may see. With 5,000 orders of four texts each, the rows took 100 to 200 ms for texts of 200 characters, and 250 to 400 ms for texts of 2,000. Until the answer comes, the list has only the orders that are already known to have every word.

### Mail and links
- Nobody is told if a buyer's address bounces. An order with a complaint is still deleted, so its reason may reach nobody.
- An offer's mail is dropped if the relay is down for over three days, while the order goes on waiting for an answer.
- A mail can arrive twice, if the server stops just as the relay takes it.
- An earlier release took order numbers such as "27/." and "A/../B", to which no link works. Type such an order's address with %2F for each slash in its number, as in `/orders/27%2F.`, and add `/measure`, `/correct` or `/redyed` for those screens. A save there works, though the page then says "Something went wrong". If the order has had no offer, it's best to delete it at `/correct` and enter it under another number.

## Working on the code
Start at share/matching.stet, which picks the group, and src/order.stet. src/access.stet says who may do what, and src/rules/ has the rules that every change must pass, by subject. The page starts in site/src/app.stet. AGENTS.md says what to watch for in a change.

`stet prove` checks the proofs, and `stet test --scripts` runs the tests, some of which need Chromium. `stet run --watch` follows your edits, but serves the page on port 8081, so change the port in a printed link to that.

The page uses Stet's look, data tables, dialogs, menus, toasts, tooltips and icons. It leaves four parts that might fit:
- The dialogs' ready-made question, for accepting an offer, deleting an order with a complaint and writing off a roll, since it has no room for a list or a field. They use the plain alert dialog.
- The data table's grid, since it commits each cell, where a sheet of measurements is saved as one. Plain fields also suit a tablet.
- The data table's selection, for choosing a shipment, since only the rolls that pass may be chosen, and the choice starts as the proposal. Plain checkboxes do that.
- The combobox, since a select is enough for a dye house's few dozen customers.

## Putting it online
Stet's pages are experimental, and `stet doc KNOWN.pages` lists their known bugs.

For a hosting service, run `stet release --verify --target x86_64-linux-gnu` and then `stet deploy docker`, which adds a Dockerfile and out/backup. Ship everything in out/, and give it these settings. `stet doc DEPLOY BACKUPS` has the rest.
- HOST=0.0.0.0 serves other machines, and PORT is 8080 by default. HOSTS lists the names that people call it by, separated by commas, such as notes.example.com or a router's nas.lan or nas.fritz.box. The server refuses any other, apart from an address or a local name such as localhost.
- STET_BEHIND_PROXY=https says that a proxy in front of it handles TLS. With no proxy, as on a local network, set it to `none`. Passwords and cookies then travel unencrypted.
- DATA is the folder that it saves in, which has to be on a disk that lasts. After the first start, set DATA_THERE=1, so that it won't start empty if that disk is missing. Back it up with `out/backup --from FOLDER --to NEW_FOLDER`, and never with cp.
- The release that added redyeing converts the saved orders, and an earlier one won't start on them. Take a backup before it first starts.
- Once a correction has only respelled labels, a release from before that kind of history line won't open the data.
- ADMIN_EMAIL and ADMIN_PASSWORD add an admin, and a new server has none without them. Use an address that's yours, since its mail can reset the password. If no admin can sign in, a new address adds another.
- SMTP is the mail relay's HOST:PORT, and SMTP_LOGIN is user:password@HOST if it needs a login. MAIL_FROM is the sender's address, and SITE_URL is where a mail's links lead.
