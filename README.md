# Colors for the Next Finch

A finch study tells its birds apart by four colored leg bands, and a band sometimes falls off. This web app keeps the study's stock of bands, and issues combinations that can still be recognized from any three.

The study lead enters the stock and the birds that are already banded, and invites the team. Field workers reserve combinations before they go out, and later mark each one as fitted or returned. They also record sightings, and carry spares to replace the bands that are gone. Anyone can look a bird up, with no account.

A code such as RY-GB gives the left leg from the top down, and then the right. So that bird has red over yellow on its left leg, and green over blue on its right.

## Banding your first bird
You need Stet, and Node 22.15 or later. Start the app from this folder:

    ADMIN_EMAIL=you@example.com ADMIN_PASSWORD=a-long-password stet run --watch

1. **Sign in.** Open http://127.0.0.1:8081, and give that address and password. You're the lead of an empty study.
2. **Add bands.** Go to "Stock", press "Add bands", and add 10 red. Do the same for yellow, green and blue. The page then shows 40 free bands, which are enough for 10 birds.
3. **Reserve a proposal.** Go to "My kit". The first three proposals are RY-GB, RG-YB and RB-YG. Press "Reserve" beside RY-GB, and it appears under "Reserved for you". "Stock" now shows 36 free bands and 4 reserved.
4. **Mark it as fitted.** In "My kit", press "Fitted" on RY-GB. Choose the species "Medium ground finch", give the metal ring JH-1, and press "Save the bird". "Stock" now has 9 of each color, and none reserved.
5. **Look it up.** Suppose that you see this bird later, and can't make out its second band. Go to "Look up", and type `R?-GB`. The page says "One match", and shows RY-GB, a medium ground finch with ring JH-1. That works when you're signed out too.

In a real study, first enter the birds that already wear bands, so that nothing like them is issued. "Enter banded birds", under "Birds", takes a typed or pasted list with one bird to a line. Invite the field workers from "People", in your account's menu. `stet run` prints each invitation instead of mailing it.

### How the proposals are chosen
Two combinations are *twins* if one leg is the same on both, and their other legs share a color. They could be confused once one has lost a band and its neighbor has slipped. So the app first proposes those that have no twin among the active birds, the reservations and its earlier proposals.

Within that group, and then among the rest, the next proposal is the one that leaves the most of its scarcest color, once the earlier ones are set aside. Ties go to the one that leaves the most of its four bands' colors together, and then by the order of the colors.

### What a lookup finds
A lookup needs three bands or four. It finds the active birds that fit, and also the reservations, since one may have been fitted that morning. Given four bands, it also lists near misses that have one color different. Given three, it lists those that fit if the lone band has slipped.

NOTES.md has the study's other rules, and says who may do what.

## What's proved
### The three promises
These are proved of every change that the server can save, including any kind that's added later. They're also checked as each change is saved.

1. **Every newly issued combination differs in at least two positions from all that are reserved or on an active bird.** That includes bands that went on in another order than was reserved. It holds when two workers reserve at once, given that the store saves one change at a time.
2. **The reservations and spares together never need more bands of a color than are in stock.**
3. **Only its holder or a lead can release a reservation,** or mark it as fitted.

A server that refused everything would keep those promises. So it's also proved that reserving, releasing and fitting are accepted exactly when their rules allow, and that whatever is proposed can be reserved unless the data changes first.

### The rest
- **Any three bands find the right bird.** They match a reservation and nothing else. The same goes for an active bird, unless it or the other match was entered by a lead, or was retired and made active again. A lookup lists just the matches and near misses that are described above, and gives each bird's own species, sex, ring, dates and missing bands.
- **The proposals come in the order that's described above,** apart from the last tie. They only stop short if no other could be added. A proposal or a choice by hand names a real twin exactly when it has one.
- **A lead's release of someone else's reservation always warns its holder,** and only they can dismiss that. Until they do, or for thirty days, the combination is *held back*. Nothing within a band of it is then newly issued. Undoing a fitting that kept its order doesn't count as that.
- **A fitted bird wears the four bands that were reserved,** and its combination never changes. No two active birds have the same combination or ring number.
- **The stock adds up.** A fitting or a replacement takes exactly its own bands. Undoing the fitting gives them back, and so does striking the replacement out, except for a color that has been recounted since. Only a lead changes the stock in any other way.
- **People only change what's theirs to change.** Only a lead calls a reservation back, enters or retires a bird, or changes someone else's bird. Nobody adds to another's spares, and only a lead takes from them. A field worker only erases a bird that they fitted up to 48 hours ago, and that nobody else has changed or recorded a sighting of.
- **A sighting is never edited, and is only struck out by its observer or a lead.** A new one is of an active bird, and isn't in the future. One that stands is never before its bird's banding date, and stops that bird from being erased. Which bands are missing, and when a bird was last seen, follow from those that stand, in whatever order they were saved.
- **Call backs, spares, sightings and strikings are accepted exactly when their rules allow.** A replacement uses its observer's spares first.
- **The history is true, and is never rewritten.** It gains an entry for each change to a reservation, a bird, the stock or spares, which says what was done, by whom and when.
- **A visitor's lookup reveals no place, remark, name or figure of the stock.** Of sightings, it reveals only the date last seen and the missing bands.
- **A pasted list loses no line.** Each is read as one bird or one problem, unless it's blank or the heading. Splitting a line into cells, telling a blank line or a heading, and reading its bird are only tested.

### Where the proofs stop
The proofs cover only what's recorded, and can't tell whether that matches the island. Apart from the one about a list's lines, they begin once a call has reached the server, and end with its answer. So they don't cover the network or the page, and they say nothing of a call that panics, of a disk that fails, or of timing.

They take the store's word that changes are saved whole and one at a time, and that a later id sorts after an earlier one. They take the server library's word for who is calling.

They're about the changes that this release makes. What an earlier one saved is checked when this one starts, for look-alikes that shouldn't be there, doubles, a shortage of bands, missing notes, and sightings that have no bird or come before its banding. The server doesn't start if it finds any. If two birds' rings differ only by a kind of dash or space, its log names them, and one has to be corrected in the earlier release.

That only a lead sets someone else's name isn't proved, but it's checked as each change is saved.

## What's only tested
- A plain model says which undoings, corrections, retirements, entries, deliveries and counts should be accepted, and what the team's lists and histories should show. src/study.tests compares the server with it, over random seasons with restarts.
- src/real_bands.tests checks that a lead can count a color that has run out, and that a correct count, or taking back a mistake, never leaves the stock with more bands than there really are.
- src/invitations.tests checks that no invitation outlives the disabling or demoting of a lead.
- A slow model works out whole batches of proposals, which covers their last tie.
- Every combination is tried, to see that its code reads back. Typed codes are tried with each mark in every gap, to see that each band stays on its leg.
- Tests check that a visitor is refused every call but a listed few, that a field worker is refused the leads', and that only a lead learns an email address. The compiler checks that only one function reads places and remarks.
- Races between people, lost replies and crashes are simulated. test/full_size.py also races clients on the built server, with 1,500 birds and 3,000 sightings.
- Examples cover the rest. That's the wording of refusals and which comes first, the limits, which spellings count as the same ring, the island's date, and that a record keeps what was typed. It's also accounts, a list's headings, the downloads, the place and the holder that a lookup shows to the team, and all that the page shows. src/walkthrough.tests plays the example above.

## Known limits
- Another order is often refused, since a swap tends to land within a band of something else. Nothing records the refused order, so a look-alike of what that bird really wears can still be issued, and nobody is warned.
- The order that such a fitting frees may be the very next proposal, and once someone has reserved it, the fitting can't be undone.
- The only way to rearrange a saved bird is to undo its fitting, which asks "Was it never fitted?", and its whole record then has to be typed again.
- After a reload, a fitting's form forgets that the bands went on in another order, and the notice doesn't mention that.
- On "In the field", a teammate's save can move a row to another page of the table, which closes that row's open fitting form and loses what was chosen in it.
- A count that's made between banding a bird and saving it leaves the stock too low, since the fitting then takes those bands again.
- A count that was stopped because the stock had changed is saved by a second press, and the message doesn't ask the lead to count again.
- A worker can cancel a lead's call back, by marking it as fitted and undoing that, which leaves an ordinary reservation.
- A lookup doesn't find a combination that's held back, though it may be on a bird.
- A bird that has lost two bands can't be looked up, even if its sightings say which two.
- The register's search is stricter than the rest of the app, so it finds nothing for RYGB or RY/GB, or for JH9 when a bird has JH-9.
- Inviting an invited lead again as a field worker doesn't count as a demotion, so it withdraws no other invitation.

## Working on it
The tests also need Chromium and Python 3.

    stet prove --thorough
    stet test --thorough --scripts
    stet accept         # records the stored types, after they change
    stet release        # writes the server, with the page in it, to out/

The server is in src/, the page is in site/, and what both use is in share/. Start reading at share/combinations.stet, and then src/state.stet, which has what's saved.

Every change has to pass src/rules.stet, which has a file for each subject in src/rules/. src/access.stet says who may do what, src/obstacles.stet says what stands in a combination's way, and src/undoing.stet says whether a fitting can be undone. src/planning.stet chooses the proposals, and share/sightings.stet says which bands are missing. The tests' shared helpers are in src/helpers.tests.

## The page's parts
It uses Stet's look, data tables, dialogs, menus, toasts, avatars, icons and relative times. A form opens in the kind of dialog that a tap outside doesn't close, and package.stet forbids the others. The species are a plain select and not a combobox, since there are only seventeen. A lookup's colors are buttons and not a menu, so that each band takes one tap, and a sighting's bands are radio buttons for the same reason. "Needs a band" and the kit's spares are plain lists, since they're printed whole and a data table shows a page at a time. Bands are put in another order by tapping two, and not with extra/sortable, since that shifts the rows in between, and so would move a band to the other leg when two have only traded places.

## Putting it online
Stet's pages are experimental, and `stet doc KNOWN.pages` lists their known bugs.

For a hosting service, run `stet release --verify --target x86_64-linux-gnu` and then `stet deploy docker`, which adds a Dockerfile and out/backup. Ship everything in out/, and give it these settings. `stet doc DEPLOY BACKUPS` has the rest.
- HOST=0.0.0.0 serves other machines, and PORT is 8080 by default. HOSTS lists the names that people call it by, separated by commas, such as notes.example.com or a router's nas.lan or nas.fritz.box. The server refuses any other, apart from an address or a local name such as localhost.
- STET_BEHIND_PROXY=https says that a proxy in front of it handles TLS. With no proxy, as on a local network, set it to `none`. Passwords and cookies then travel unencrypted.
- DATA is the folder that it saves in, which has to be on a disk that lasts. After the first start, set DATA_THERE=1, so that it won't start empty if that disk is missing. Back it up with `out/backup --from FOLDER --to NEW_FOLDER`, and never with cp. Do that before an upgrade, since an earlier release refuses this one's data.
- A request may use 256 MiB, and the download of sightings is built in one piece. It works with 50,000 that each have the longest place and remarks, which is 55 MB, and fails with twice that. Raise `memory` in src/routes.stet for more.
- ADMIN_EMAIL and ADMIN_PASSWORD add the first lead. Use an address that's yours, since its mail can reset the password. If no lead can sign in, a new address adds another.
- SMTP is the mail relay's HOST:PORT, and SMTP_LOGIN is user:password@HOST if it needs a login. MAIL_FROM is the sender's address, and SITE_URL is where a mail's links lead.
