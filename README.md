# Colors for the Next Finch

A finch study's stock of colored leg bands. It issues four-band combinations that stay recognizable if one band falls off, and proposes first those that a slipped band couldn't confuse either.

- **The study lead** enters the stock and the birds that are already banded, invites the team, and can call a reservation back.
- **Field workers** reserve what's proposed, print a field sheet, and later mark each combination as fitted or returned. If its bands went on in another order, they arrange them as they are on the bird. They record sightings, and carry spares to replace the bands that are gone.
- **Anyone** can look a bird up by three of its bands, with no account, and learn when it was last seen and which bands are missing.

A code such as RY-GB is the left leg from the top down, and then the right. NOTES.md has the rules, and the open questions.

## Starting it

    ADMIN_EMAIL=you@example.com ADMIN_PASSWORD=a-long-password stet run --watch

Open http://127.0.0.1:8081 and sign in as that lead. `stet run` prints each invitation instead of mailing it. It needs Node 22.15 or later, and the tests also need Chromium and Python 3.

    stet prove --thorough
    stet test --thorough --scripts
    stet accept         # records the stored types, after they change
    stet release        # writes the server, with the page in it, to out/

Start reading at share/combinations.stet, and then src/state.stet, src/rules.stet and src/access.stet. src/planning.stet chooses the proposals, share/sightings.stet says which bands are missing, and the page is in site/.

## What's proved
**Of the saved data.** These hold for every mutation, including any that's added later, and are checked again as each change is saved.
- Each reservation differs in at least two positions from every other one, and from every bird that isn't retired.
- So do any two active birds that were fitted here, unless a lead has made one of them active again.
- No two active birds have the same combination or ring number. Which spellings count as the same number is only tested.
- The reservations and spares together never need more bands of a color than are in stock.
- Only its holder or a lead ends a reservation, whether by releasing or fitting it. Nobody makes one in another's name except by undoing its fitting.
- Only a lead calls a reservation back, and nothing else alters one. So it keeps its bands and its distance until it ends.
- A lead's release of someone else's reservation leaves them a warning, which only they can remove. While that's there and under thirty days old, nothing like it is reserved, except by undoing an ordinary fitting.
- A fitting takes exactly its four bands from the stock, and undoing it gives them back. A sighting takes exactly the bands that it replaced, and striking it out gives them back, except for a color that the history shows was recounted since. Only a lead changes the stock in any other way.
- Nobody adds to someone else's spares, and only their holder or a lead takes from them.
- A new sighting is of an active bird, in the name of whoever saves it, and for no date after today on the island. One that stands is never before its bird's banding date, even after a correction.
- A sighting is never edited, and stays struck once it's struck out. Only a lead does that, or its observer while the bird is active. No bird is erased while a sighting of it stands, and the struck ones are erased with it, and in no other way.
- A fitted bird wears the four bands that were reserved for it, in some order, and undoing it gives its holder back the order that was reserved. A bird's combination never changes.
- When a bird is saved in another order, that differs in two positions from every active bird, even one that a lead entered, and from any combination whose warning is under thirty days old.
- Only a lead enters or retires a bird, or changes the record of someone else's, including its place and remarks. Those are saved and erased with their bird.
- A field worker only erases a bird if the history shows that they marked it as fitted up to 48 hours ago, and that nobody else has changed it since. Nor do they if it has anyone else's sighting, even a struck one.
- Each change to a reservation or a bird adds to its history, as does a replacement or a striking. Any change to spares, or to the stock but a fitting or its undoing, adds to the stock's. A new entry says what was really done, by whom and when, and one for a correction or a status means that something changed. One for a fitting gives the order that was reserved and the one that was fitted, exactly when they differ. Nothing in the history is changed or removed.

**Of the calls that the page makes.**
- A lookup of three or four bands is always answered. It lists each active bird and reservation that fits, once, with the bird's own species, sex, ring, date, missing bands and date last seen, and nothing else. Its near misses are just those with one color misread, or one band slipped.
- So any three bands of a reservation find it and nothing else. Any three of an active bird's find it too. If it was fitted here, all that they can find beside it is a bird that a lead entered as already banded, unless a lead has made one of the two active again.
- A batch of 1 to 24 is reserved exactly when its combinations are apart from each other, from all that are taken and from any whose warning is under thirty days old, their bands are free, and none that the page showed without a twin now has one that's taken. Just those are then added, in the caller's name, and the earlier reservations stay as they were.
- Whatever is proposed can be reserved as it is, unless the data changes first, and none of it is like a combination whose warning is under thirty days old. There are fewer than were asked for only if no other could be added.
- A proposal has a twin among the active birds, the reservations or the earlier ones in its batch only if every other that could be proposed has one too. Within that, it leaves the most of its scarcest color, after those earlier ones. Of those that tie, it leaves the most overall.
- A proposal or a choice by hand is given the name of a real twin exactly when it has one. Twins are just the pairs that could be confused once one has lost a band, whether or not its neighbor has slipped.
- A fitting is accepted exactly when the reservation is still there, the caller is its holder or a lead, and its date and ring are allowed. Another order also has to be the same four bands, and apart from every other reservation, every active bird and any combination whose warning is under thirty days old. The bird is saved with that order, as its holder's, and the history gains an entry that says so. An order that didn't go on is then clear of every bird and reservation.
- A call back is accepted exactly when the reservation is still there, and the caller is a lead who isn't its holder. It marks that one, and frees no combination and no band.
- A release is accepted exactly when the reservation is still there, and the caller is its holder or a lead. It removes just that one, and a holder's list of warnings has all of theirs.
- A bird was last seen on the latest date of its sightings that stand. A band is missing exactly when it was gone on a day after which it wasn't seen, and on or after which it wasn't replaced. So the order of saving and the struck sightings make no difference.
- A sighting is accepted exactly when its bird is active and still has the order that the form showed, its date is allowed, and each replaced band is among its observer's spares or the free ones. It's saved with that date and those bands. Their spares are used first, and nobody else's spares, no reservation and no bird are changed.
- A striking is accepted exactly when the sighting and its bird are there, and the caller may strike it. It changes no other sighting and no spares, and a second one changes nothing.
- Spares are reserved exactly when that many are free. They're returned exactly when the caller is their holder or a lead, their number is still as it was shown, and there are that many. Just those move between free and reserved, and no warning is left.
- A visitor's lookups and their refusals, and the colors that they're offered, are the same whatever the places, remarks, names, stock, spares, warnings and history are. They're the same whatever the sightings are too, so long as each bird has the same date last seen and the same bands missing. A lookup tells them nothing of who holds a combination.

**Where the proofs stop.**
- They take the store's word that changes are saved whole, one at a time, that a later id sorts after an earlier one, and the server library's word for who is calling.
- They end at an export's arguments and result, so they don't cover the network or the page. They say nothing of a call that panics, of a disk that fails, or of timing.
- They're about the stock's figure and the birds that are recorded, and can't tell whether those match the island.
- They're about the changes that this release makes. What an earlier one saved is checked when this one starts, for the first four rules, for missing notes and for sightings that have no bird or come before its banding, and it doesn't start if they're broken. If two birds' rings differ only by a kind of dash or space, its log names them, and one has to be corrected in the earlier release.

## What's only checked at run time
- Only a lead sets someone else's name. That's checked as each change is saved.

## What's only tested
- Which undoings, corrections, retirements, entries, deliveries and counts are accepted, and the lists and histories that the team is shown, including a bird's sightings, the spares and "Needs a band". src/study.tests compares those with a plain model, over random seasons with restarts.
- That a correct count, or undoing a mistaken fitting or replacement, never leaves the stock with more bands than there really are. src/real_bands.tests plays them in random orders.
- That no invitation outlives the disabling or demoting of a lead. src/invitations.tests tries every link that was mailed, over random changes to the team.
- The last tie between proposals, which goes by the order of the colors. A slow model works out whole batches.
- That a code reads back as its combination, which is tried for every one, and that each band of a typed code stays on its leg.
- Who may read what. A visitor is refused every export but a listed few, a field worker is refused the leads', and only a lead learns an email address. The compiler checks that only one function reads places and remarks.
- That a sighting keeps the place and remarks that were sent, the limit of 24 spares at a time, and the island's date.
- The place and the holder that a lookup shows to the team, and the "Enough for" figure.
- Races between people, lost replies and crashes, in simulation. test/full_size.py races clients on the built server, with 1,500 birds and 3,000 sightings.
- Accounts, dates, pasted lists, the two downloads, and all that the page shows, including its warnings of twins, the history's wording, the legs that are drawn as bands are arranged, and what's left off the field sheet.

## The page's parts
It uses Stet's look, data tables, dialogs, menus, toasts, avatars, icons and relative times. The species are a plain select and not a combobox, since there are only seventeen. A lookup's colors are buttons and not a menu, so that each band takes one tap, and a sighting's bands are radio buttons for the same reason. "Needs a band" and the kit's spares are plain lists, since they're printed whole and a data table shows a page at a time. Bands are put in another order by tapping two, and not with extra/sortable, since that shifts the rows in between, and so would move a band to the other leg when two have only traded places.

## Putting it online
Stet's pages are experimental, and `stet doc KNOWN.pages` lists their known bugs.

For a hosting service, run `stet release --verify --target x86_64-linux-gnu` and then `stet deploy docker`, which adds a Dockerfile and out/backup. Ship everything in out/, and give it these settings. `stet doc DEPLOY BACKUPS` has the rest.
- HOST=0.0.0.0 serves other machines, and PORT is 8080 by default. HOSTS lists the names that people call it by, separated by commas, such as notes.example.com or a router's nas.lan or nas.fritz.box. The server refuses any other, apart from an address or a local name such as localhost.
- STET_BEHIND_PROXY=https says that a proxy in front of it handles TLS. With no proxy, as on a local network, set it to `none`. Passwords and cookies then travel unencrypted.
- DATA is the folder that it saves in, which has to be on a disk that lasts. After the first start, set DATA_THERE=1, so that it won't start empty if that disk is missing. Back it up with `out/backup --from FOLDER --to NEW_FOLDER`, and never with cp. Do that before an upgrade, since a release from before bands could be saved in another order refuses this one's data.
- A request may use 256 MiB, and the download of sightings is built in one piece. It works with 50,000 that each have the longest place and remarks, which is 55 MB, and fails with twice that. Raise `memory` in src/routes.stet for more.
- ADMIN_EMAIL and ADMIN_PASSWORD add the first lead. Use an address that's yours, since its mail can reset the password. If no lead can sign in, a new address adds another.
- SMTP is the mail relay's HOST:PORT, and SMTP_LOGIN is user:password@HOST if it needs a login. MAIL_FROM is the sender's address, and SITE_URL is where a mail's links lead.
