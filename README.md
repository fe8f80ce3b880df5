# Colors for the Next Finch

A finch study's stock of colored leg bands. It issues four-band combinations that stay recognizable if one band falls off, and proposes first those that a slipped band couldn't confuse either.

- **The study lead** enters the stock and the birds that are already banded, invites the team, and can call a reservation back.
- **Field workers** reserve what's proposed, print a field sheet, and later mark each combination as fitted or returned. If its bands went on in another order, they arrange them as they are on the bird. They record sightings, and carry spares to replace the bands that are gone.
- **Anyone** can look a bird up by three of its bands, with no account, and learn when it was last seen and which bands are missing.

A code such as RY-GB is the left leg from the top down, and then the right. NOTES.md has the rules, and the open questions.

Birds that are already banded are typed or pasted as a list, always one bird to a line. A cell that runs over several lines is refused, remarks included, and the preview names the line where it starts. Remarks of several lines can be typed on the bird's page.

## Starting it

    ADMIN_EMAIL=you@example.com ADMIN_PASSWORD=a-long-password stet run --watch

Open http://127.0.0.1:8081 and sign in as that lead. `stet run` prints each invitation instead of mailing it. It needs Node 22.15 or later, and the tests also need Chromium and Python 3.

    stet prove --thorough
    stet test --thorough --scripts
    stet accept         # records the stored types, after they change
    stet release        # writes the server, with the page in it, to out/

Start reading at share/combinations.stet, and then src/state.stet, src/rules.stet and src/access.stet. src/planning.stet chooses the proposals, share/sightings.stet says which bands are missing, and the page is in site/.

## What's proved
A few words first:
- Two combinations are *apart* if they differ in at least two positions.
- They're *twins* if a lookup could confuse them once one has lost a band, and its neighbor may have slipped.
- When a lead releases someone else's reservation, its holder gets a warning. That combination is *held back* until they dismiss it, or for thirty days.
- A sighting *stands* until it's struck out.

### Of the saved data
These hold for every change, including any kind that's added later, and are checked again as each is saved.

**Combinations and bands**
- Each reservation is apart from every other one, and from every active bird.
- Any two active birds that were fitted here are apart, unless a lead has retired one and made it active again.
- No two active birds have the same combination or ring number.
- The reservations and spares together never need more bands of a color than are in stock.
- Nothing is reserved unless it's apart from all that's held back, except by undoing a fitting that kept the reserved order.
- A fitted bird wears the four bands that were reserved for it, in some order. Another order is only saved if it's apart from every bird that's then active, even one that a lead entered, and from all that's held back.
- A saved bird's combination never changes. Undoing its fitting gives its holder back the order that was reserved.
- A fitting takes exactly its four bands from the stock, and undoing it gives them back.
- A sighting takes exactly the bands that it replaced. Striking it out gives them back, except for a color that has been recounted since.

**Who may change what**
- Only its holder or a lead releases a reservation, or marks it as fitted. Nobody makes one in another's name, except by undoing its fitting.
- Only a lead calls a reservation back, and nothing else alters one.
- A lead's release of someone else's reservation always leaves a warning, which only its holder can remove.
- Only a lead changes the stock, other than by fittings and replacements, and by taking those back.
- Nobody adds to someone else's spares, and only their holder or a lead takes from them.
- Only a lead enters or retires a bird, or changes the record of someone else's.
- A field worker only erases a bird that they marked as fitted up to 48 hours ago, and that nobody else has changed since. It must have no sighting by anyone else, even a struck one.

**Sightings and the history**
- A new sighting is of an active bird, in the name of whoever saves it, and for no date after today on the island. One that stands is never before its bird's banding date, even after a correction.
- A sighting is never edited, and striking it out is for good. Only a lead does that, or its observer while the bird is active.
- No bird is erased while a sighting of it stands. Its place and remarks are erased with it. So are its struck sightings, which nothing else erases.
- The history gains an entry for each change to a reservation, a bird, the stock or spares, and for each replacement and striking.
- A new entry says what was really done, by whom and when. For a fitting in another order, it gives both orders. No entry is ever changed or removed.

### Of the calls that the page makes
**Looking up**
- A lookup of three or four bands is always answered. Its matches are just the active birds and reservations that have those bands in those positions, each listed once. A bird comes with its own species, sex, ring, banding date, missing bands and date last seen.
- With four bands, its near misses are just those with one color different. With three, they're just those that fit if the lone band has slipped, so a misread color isn't allowed for.
- Any three bands of a reservation, in their right positions, match it and nothing else. The same goes for an active bird, unless it or the other match was entered by a lead, or retired and made active again.
- A bird was last seen on the latest date of its sightings that stand.
- Whether a band is missing goes by the latest day on which a sighting that stands has it as seen, gone or replaced. It's missing exactly when it was gone that day, and not also replaced. The order of saving makes no difference.
- A visitor's lookups, and the colors that they're offered, don't depend on places, remarks, names, the stock, spares, warnings or the history. Of sightings, they reveal only the date last seen and the missing bands. A lookup doesn't tell a visitor who holds a combination.

**Proposing and reserving**
- A batch of 1 to 24 is reserved exactly when all of these hold. Just that batch is then added, in the caller's name.
  - Its combinations are apart from each other, and from every reservation, every active bird and all that's held back.
  - Their bands are free.
  - None that the page showed without a twin now has one that's reserved or on an active bird.
- Whatever is proposed can be reserved as it is, unless the data changes first. There are fewer than were asked for only if no other could be added.
- Proposals with no twin among the active birds, the reservations and the earlier proposals come first. Within each group, the next is the one that leaves the most of its scarcest color, and then the most of its four bands' colors together.
- A proposal or a choice by hand comes with the name of a real twin exactly when it has one.
- Spares are reserved exactly when that many are free. They're returned exactly when the caller is their holder or a lead, their number is still as it was shown, and there are that many. Just those move, and no warning is left.

**Fitting and releasing**
- A fitting is accepted exactly when the reservation is still there, the caller is its holder or a lead, its date isn't in the future, and its ring isn't on an active bird. Another order also has to be the same four bands, and apart from every other reservation, every active bird and all that's held back.
- The bird is saved as its holder's, in the order that was sent, and the history says so. After a fitting in another order, no bird or reservation stands in the way of the order that was reserved.
- A call back is accepted exactly when the reservation is still there, and the caller is a lead who isn't its holder. It frees no combination and no band.
- A release is accepted exactly when the reservation is still there, and the caller is its holder or a lead. It removes just that one. A holder's list of warnings has all of theirs.

**Recording sightings**
- A sighting is accepted exactly when its bird is active and still has the order that the form showed, its date is allowed, and each replaced band is among its observer's spares or the free ones.
- It's saved with that date and those bands, and uses its observer's spares first. It changes no bird, no reservation and nobody else's spares.
- A striking is accepted exactly when the sighting is there, and the caller may strike it. It changes no other sighting and no spares, and a second one changes nothing.

### Of a pasted list
- Each line is read as exactly one bird or one problem, unless it's blank, or it's the first that isn't and is a heading. Splitting a line into cells, telling a blank line or a heading, reading its bird, and the page's entering nothing while there's a problem are only tested.

### Where the proofs stop
- They cover only what's recorded, and can't tell whether that matches the island. A bird whose order was refused isn't recorded, so a look-alike of it can still be issued.
- Apart from that one on a list's lines, they begin once a call has reached the server, and end with its answer. So they don't cover the network or the page, which includes reading a typed code. They say nothing of a call that panics, of a disk that fails, or of timing.
- They take the store's word that changes are saved whole and one at a time, and that a later id sorts after an earlier one. They take the server library's word for who is calling.
- They're about the changes that this release makes. What an earlier one saved is checked when this one starts, for the first four rules under "Combinations and bands", for missing notes, and for sightings that have no bird or come before its banding. It doesn't start if those are broken. If two birds' rings differ only by a kind of dash or space, its log names them, and one has to be corrected in the earlier release.

## What's only checked at run time
- Only a lead sets someone else's name. That's checked as each change is saved.

## What's only tested
- Which undoings, corrections, retirements, entries, deliveries and counts are accepted, and the lists and histories that the team is shown, including a bird's sightings, the spares and "Needs a band". src/study.tests compares those with a plain model, over random seasons with restarts.
- That a lead can count a color even when it has run out, and that a correct count, or undoing a mistaken fitting or replacement, never leaves the stock with more bands than there really are. src/real_bands.tests plays them in random orders.
- That no invitation outlives the disabling or demoting of a lead. src/invitations.tests tries every link that was mailed, over random changes to the team.
- The last tie between proposals, which goes by the order of the colors. A slow model works out whole batches.
- That a code reads back as its combination, which is tried for every one, and that each band of a typed code stays on its leg, which is tried with each mark in every gap and at both ends.
- Which headings a list may have, and that a ring in a list isn't a combination. Only the page checks those.
- That a form stays open through a tap or a click outside it. src/forms.tests tries each one in Chromium.
- Who may read what. A visitor is refused every export but a listed few, a field worker is refused the leads', and only a lead learns an email address. The compiler checks that only one function reads places and remarks.
- That a bird keeps the species, sex, ring, date, place and remarks that were sent, and a sighting its place and remarks.
- Which spellings count as the same ring number, the limits of 24 at a time, and the island's date.
- The place and the holder that a lookup shows to the team, and the "Enough for" figure.
- Races between people, lost replies and crashes, in simulation. test/full_size.py races clients on the built server, with 1,500 birds and 3,000 sightings.
- Accounts, dates, pasted lists, the two downloads, and all that the page shows, including its warnings of twins, the history's wording, the legs that are drawn as bands are arranged, and what's left off the field sheet.

## The page's parts
It uses Stet's look, data tables, dialogs, menus, toasts, avatars, icons and relative times. A form opens in the kind of dialog that a tap outside doesn't close, and package.stet forbids the others. The species are a plain select and not a combobox, since there are only seventeen. A lookup's colors are buttons and not a menu, so that each band takes one tap, and a sighting's bands are radio buttons for the same reason. "Needs a band" and the kit's spares are plain lists, since they're printed whole and a data table shows a page at a time. Bands are put in another order by tapping two, and not with extra/sortable, since that shifts the rows in between, and so would move a band to the other leg when two have only traded places.

## Putting it online
Stet's pages are experimental, and `stet doc KNOWN.pages` lists their known bugs.

For a hosting service, run `stet release --verify --target x86_64-linux-gnu` and then `stet deploy docker`, which adds a Dockerfile and out/backup. Ship everything in out/, and give it these settings. `stet doc DEPLOY BACKUPS` has the rest.
- HOST=0.0.0.0 serves other machines, and PORT is 8080 by default. HOSTS lists the names that people call it by, separated by commas, such as notes.example.com or a router's nas.lan or nas.fritz.box. The server refuses any other, apart from an address or a local name such as localhost.
- STET_BEHIND_PROXY=https says that a proxy in front of it handles TLS. With no proxy, as on a local network, set it to `none`. Passwords and cookies then travel unencrypted.
- DATA is the folder that it saves in, which has to be on a disk that lasts. After the first start, set DATA_THERE=1, so that it won't start empty if that disk is missing. Back it up with `out/backup --from FOLDER --to NEW_FOLDER`, and never with cp. Do that before an upgrade, since an earlier release refuses this one's data.
- A request may use 256 MiB, and the download of sightings is built in one piece. It works with 50,000 that each have the longest place and remarks, which is 55 MB, and fails with twice that. Raise `memory` in src/routes.stet for more.
- ADMIN_EMAIL and ADMIN_PASSWORD add the first lead. Use an address that's yours, since its mail can reset the password. If no lead can sign in, a new address adds another.
- SMTP is the mail relay's HOST:PORT, and SMTP_LOGIN is user:password@HOST if it needs a login. MAIL_FROM is the sender's address, and SITE_URL is where a mail's links lead.
