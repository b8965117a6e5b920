# Which Rolls Come Back

A dye house's shade complaints desk. A garment maker complains that the rolls of an order don't match, and a technician measures a cutting from each. The app picks the matching group that keeps the most meters, and a manager offers to take back the rest. The customer accepts or disputes that, and the rolls are checked in as they arrive. They're redyed and measured again, and then shipped if they match what the customer holds, or written off. An offer lists any change to the order's terms since the complaint, and the customer is mailed each answer, each shipment and write-off, and the reason if a complaint is deleted. The search in Orders also finds an order by what was written on it. NOTES.md has the rules.

## Starting it
    ADMIN_EMAIL=you@example.com ADMIN_PASSWORD=a-long-password stet run --watch

Open http://127.0.0.1:8081 and sign in. Add a garment maker under Customers, invite its buyer and your staff under People, and enter an order. Until mail is set up, the server prints each mail, with its link. It also starts with no settings, but then has no admin.

`stet prove` checks the proofs, and `stet test --scripts` runs the tests. They need Node 22.15 or later, and Chromium.

## What's proved
For any rolls and limits, as they were saved (share/matching_proofs.stet):
- Every kept roll is within the allowed distance, and no two differ by more than the allowed spread.
- No other such group keeps more meters, and an order that already matches stays whole.
- Every roll either stays or comes back.

For every change that the server can make (src/state_rules.stet). Each of these is also checked as the change is saved:
- An offer is made only by a manager, once every roll is measured, and keeps that best group. It takes the next number, and starts out unanswered.
- A new measurement, or a change to the rolls or limits, cancels an unaccepted offer.
- Only someone who is linked to the order's customer, and isn't staff, accepts or disputes it. Only a manager links people.
- While an offer stands, its dispute is never wiped out or reworded, and can only become an acceptance.
- An accepted offer, and its rolls and limits, never change. Only a roll that it takes back is checked in, and only staff do or undo that.
- A roll that's shipped again has been measured since its check-in, is within the allowed distance, and is within the allowed spread of every roll that the customer holds. So all that they hold go together (src/redyeing_proofs.stet).
- Only staff measure or ship a redyed roll, and only a manager writes one off. Each needs the roll to be at the dye house, and no new length is more than was delivered.
- A roll is shipped or written off at most once, and its measurement never changes after that.
- A check-in is never undone once its roll has been measured again, shipped or written off. Nor is it on an order that's marked as settled before the desk followed redyeing. Marking the right orders is only tested.
- Each roll that's shipped or written off is named in a line of the history, and no such line names another. A shipment's line takes the next number, and has its rolls' latest shades and lengths.
- Only staff enter an order, measure or write a note. Only a manager corrects an order's fabric, limits or packing list. A customer changes only their own orders.
- An order never moves to another customer. Only a manager deletes one, and never once it has had an offer.
- Every change to an order adds to its history, under the account that made it and with the time, and no line is rewritten. Each offer and each answer has its line, with the right number, rolls and words. No line that's added later tells of one that wasn't given.
- An answer's line has the address of the account that gave it, and no other line has one.
- Each change to the limits has a line with the old and new limits. Each change to the packing list has a line that names just the rolls that were added, removed or given another length, with their lengths. A roll whose label is only respelled isn't named.
- A roll that's still listed keeps its measurement through a correction, and through any other change that records no measurement, even if its label is respelled. Here and in the line above, which spellings count as the same is only tested.
- If an order has a complaint or a measured roll, its history tells of a complaint or a measurement.
- No two of an order's rolls have exactly the same label. Refusing labels that differ only in case or spaces, such as "a1" and "A1", is only tested.
- A complaint or a note is never reworded, and goes only with its order.

For what's done with a request:
- Each request to make, withdraw, accept or dispute an offer, ship or write off a roll, or delete an order names a version of the order. It's refused if the order has changed since that version (src/stale_screen_proofs.stet). That the page names the version on the person's screen is only tested.
- The changes that are listed with an offer are just the history's changes to the limits or packing list since the complaint or first measurement (src/order.stet). That the page shows them, in order, is only tested.
- Before an offer is accepted, each measurement that's recorded goes on the roll that has its label (src/order_changes.stet). The step before that is only tested. It follows a respelled label, and leaves out a number that has been saved since it was typed.
- Checking a roll in, or undoing that, affects no other roll (src/order_changes.stet).

For returned rolls (src/returns.stet, src/order_places.stet and src/redyeing_proofs.stet). These all rest on the code that says where each roll is, and which measurement is its latest. That code is only tested, so a roll could be counted in the wrong figure without breaking a proof:
- A roll is listed to send back only if an accepted offer takes it back.
- A roll that's redyed to any shade in its target is within the allowed distance. It's within the allowed spread of each roll that the customer holds, and of each other that's redyed to that target.
- The passing range has just the shades that are within the allowed distance, and within the allowed spread of every roll that the customer holds.
- The proposed shipment is of rolls that pass and go together, and no other such group has more meters.
- The meters kept, still to come back, at the dye house, shipped, shrunk and written off add up to the meters delivered.
- Once an offer is accepted, "To redye" is the meters still to come back plus those at the dye house. It's 0 m on a settled order.

For the search (src/search.stet). Only its look through one order's texts is proved. That it's given every order and all of its texts, what it quotes, and that the page lists just the orders with every word, are only tested:
- It reports a word just if one of those texts has it.
- The kind that it names, such as "Note", is that of the newest text that has any of the words.
- Searching changes nothing, since it can only read.

For who sees what (src/access.stet and src/secrecy_proofs.stet):
- Only the staff and its own customer can open an order, and only the staff a note.
- Neither a note nor another customer's order changes the reply to a customer, even if it's a refusal. That covers the list of orders, the search, one order, the rolls to send back, their other queries, and complaining, accepting and disputing. Writing a note changes no order.

For mail, only the first and last steps are proved. The step between them, which makes a mail for each of a customer's people and marks it as that customer's, is only tested. So are the mails' wording, and which customer is told of an answer. It therefore isn't proved that a mail arrives, or that no other customer gets it:
- An order with a complaint is deleted only with a reason. Its number and that reason are passed on to be mailed to its own customer (src/order_entry.stet).
- Each shipment and write-off is passed on in the same way, with the order's number. A write-off also has its roll and its reason (src/redyeing.stet).
- A mail about an answer, a deletion, a shipment or a write-off goes only to someone who still works for the customer that it's marked for, and isn't disabled or staff (src/customer_mail.stet).

### Where the proofs stop
- They trust Stet's store and sign-in, and that it keeps customers out of an export that takes `Staff`. They cover calls that return, and say nothing of timing.
- The proofs about secrets and about screens each list their calls by hand, so a new export isn't covered until it's added there. Those about replies leave out mail, and joining, signing in and passwords.
- They cover the changes that this release makes. Orders that another release saved are checked when the server starts, and only for five things: that an offer's kept rolls meet both limits, that shipped rolls do too, that the count of offers matches the history, that the labels differ, and that a complaint or a measurement is in the history.

## What's only tested
- That each allowed step goes through, and that the page offers it. src/steps.tests has a manager, a technician and two customers try each step at each stage.
- That what's typed or pasted is what reaches those rules, and how ties are broken.
- That a shipment is of just the rolls that were chosen, that a redyed roll's measurement is saved as it was sent, and when an order is being redyed or settled. src/redyeing_model.tests compares these, the figures and the proposal with a slow model.
- That a search's filters, sorting, pages and Back work, and how its words are split and a long text is cut. src/search_model.tests compares what the server finds with a slow model, src/search_page.tests tries each letter and digit against what the rows show, and test/large_desk.sh searches 5,000 orders. How fast the page keeps up was only measured by hand.
- That data from before redyeing opens, with its settled orders still settled. src/old_data.tests starts on files that the last such build wrote.
- What the history's other lines say, such as a measurement's numbers, an offer's meters or a correction's totals, and who is named on a note.
- That a measurement or correction can't replace a newer one without a warning.
- That a typed number leaves its sheet just when it has been saved, and stays with a respelled roll. src/sheet_model.tests compares both sheets with a plain model, through lost replies, reloads and a colleague's saves.
- That an order number is taken just if it makes a link, and that data with a number which doesn't still opens.
- That nothing which was meant for a deleted order reaches the next with its number. They're told apart by when each was entered. src/reused_numbers.tests types in every field that it finds on an order's page, its sheet and its correction.
- That a deleted order's notes go with it, and that two customers can't have one name.
- That races, lost replies and crashes save a thing once. The gate runs each race in only five to nine orders of its tasks.
- That the exports for staff and for accounts give nothing away. The tests don't compare timing either.
- That a crash doesn't lose a mail about an answer, a deletion, a shipment or a write-off, a repeated request doesn't double it, and a refused one sends none.
- That an order with a complaint isn't deleted while its customer has nobody to mail.
- Accounts and roles, the rest of mail, and all that the page shows.

## Worth knowing
- Managers say who works for a customer, so one could link a second account of their own and answer an offer. They choose that account's name, so it could be the buyer's, and an acceptance is final. The proofs don't rule that out. The history shows the address that answered, and the customer's people are mailed it.
- A manager could also disable or unlink the real buyer first, so that only the second account is mailed an answer, or a deletion's reason. The answer's address stays in the history, but a deleted order leaves no record apart from its mail. Any admin can demote or disable another.
- A label may end in a number, as in "Lot 7 52". So in a typed packing list, "A1 1 200" is roll "A1 1" of 200 m, and not roll A1 of 1,200 m. Only the total under the list gives that away. A pasted row is read by its cells.
- The search looks in every column but Updated, so a digit can match an order's number, roll count or meters. "jet 2" finds order S-2 even if its note says "Jet 4", and "jet 6" finds any order of 6 rolls whose note mentions a jet.
- A shipment is checked against the latest measurements, whenever they were taken. A number that was typed wrongly can't be put right once its roll is shipped.
- An earlier release took order numbers such as "27/." and "A/../B". Such an order is still listed, but no link to it works, in the page or in mail. Type its address instead, with %2F for each slash in the number, as in `/orders/27%2F.` or `/orders/A%2F..%2FB`, and add `/measure`, `/correct` or `/redyed` for those screens. A save there works, though the page then says "Something went wrong". If the order has had no offer, it's best for a manager to delete it at `/correct`, and enter it under another number.
- For ten seconds after a reload that cut off a save's reply, the next press of Save is stopped once, with "Your earlier try was saved". That comes from Stet.
- Stet can't put typed numbers back on a sheet if one of their rolls has been removed from the list, or while another tab has them. It then says that they're all unsaved, even any that have been saved. Nothing is sent from there.
- A mail can arrive twice, if the server stops just as the relay takes it.
- The desk loads its whole list of orders. With 5,000, that was 1 MB before compression, and took the server about 50 ms.
- Each keystroke of a search has the server read all the texts that the person may see. With 5,000 orders of four 200-character texts, that took 30 to 60 ms, and the rows were complete 100 to 200 ms after the key. With four of 2,000 characters each, they took 250 to 400 ms. Until the answer comes, or in an outage, the list has only the orders that are already known to have every word.

## The code
Start at share/matching.stet, which picks the group, and src/order.stet. src/order_places.stet says where each returned roll is, and whether it passes. src/order_measurements.stet and share/measurements.stet tell whether a typed number has been saved. src/search.stet looks in an order's texts. src/access.stet says who may do what, the other files in src/ export what the page calls, and the page starts in site/src/app.stet. After changing a saved type, run `stet accept`.

The page uses Stet's look, data tables, dialogs, menus, toasts, tooltips and icons. It leaves four parts that might fit:
- The dialogs' ready-made question, for accepting an offer, deleting an order with a complaint and writing off a roll, since it has no room for a list or a field. They use the plain alert dialog.
- The data table's grid, since it commits each cell, where a sheet of measurements is saved as one. Plain fields also suit a tablet.
- The data table's selection, for choosing a shipment, since only the rolls that pass may be chosen, and the choice starts as the proposal. Plain checkboxes do that.
- The combobox, since a select is enough for a dye house's few dozen customers.

## Putting it online
Stet's pages are experimental, and `stet doc KNOWN.pages` lists their known bugs.

For a hosting service, run `stet release --verify --target x86_64-linux-gnu` and then `stet deploy docker`, which adds a Dockerfile and out/backup. Ship everything in out/, and give it these settings. `stet doc DEPLOY BACKUPS` has the rest.
- HOST=0.0.0.0 serves other machines, and PORT is 8080 by default. HOSTS lists the names that people call it by, separated by commas, such as notes.example.com or a router's nas.lan or nas.fritz.box. The server refuses any other, apart from an address or a local name such as localhost.
- STET_BEHIND_PROXY=https says that a proxy in front of it handles TLS. With no proxy, as on a local network, set it to `none`. Passwords and cookies then travel unencrypted.
- DATA is the folder that it saves in, which has to be on a disk that lasts. After the first start, set DATA_THERE=1, so that it won't start empty if that disk is missing. Back it up with `out/backup --from FOLDER --to NEW_FOLDER`, and never with cp.
- The release that added redyeing converts the saved orders, and an earlier one won't start on them. Take a backup before it first starts.
- Once a correction has only respelled labels, a release from before that kind of history line won't open the data.
- ADMIN_EMAIL and ADMIN_PASSWORD add an admin. Use an address that's yours, since its mail can reset the password. If no admin can sign in, a new address adds another.
- SMTP is the mail relay's HOST:PORT, and SMTP_LOGIN is user:password@HOST if it needs a login. MAIL_FROM is the sender's address, and SITE_URL is where a mail's links lead.
