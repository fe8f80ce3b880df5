# Colors for the Next Finch

A finch study's stock of colored leg bands. It issues four-band combinations that stay recognizable if one band falls off.

- **The study lead** enters the stock and the birds that are already banded, and invites the team.
- **Field workers** reserve what's proposed, print a field sheet, and later mark each combination as fitted or returned.
- **Anyone** can look a bird up by three of its bands, with no account.

A code such as RY-GB is the left leg from the top down, and then the right. NOTES.md has the rules, and the open questions.

## Starting it

    ADMIN_EMAIL=you@example.com ADMIN_PASSWORD=a-long-password stet run --watch

Open http://127.0.0.1:8081 and sign in as that lead. `stet run` prints each invitation instead of mailing it. It needs Node 22.15 or later, and the tests also need Chromium and Python 3.

    stet prove --thorough
    stet test --thorough --scripts
    stet accept         # records the stored types, after they change
    stet release        # writes the server, with the page in it, to out/

Start reading at share/combinations.stet, and then src/state.stet, src/rules.stet and src/access.stet. src/planning.stet chooses the proposals, and the page is in site/.

## What's proved
These hold for every mutation, including any that's added later, and are checked again as each change is saved.
- Each reservation differs in at least two positions from every other one, and from every bird that isn't retired.
- The reservations never need more bands of a color than are in stock.
- Only its holder or a lead ends a reservation, whether by releasing or fitting it.
- A fitting takes exactly its four bands from the stock, and undoing it gives them back. Only a lead changes the stock in any other way.
- A fitted bird has the combination that was reserved for it, and a bird's combination never changes.
- Only a lead enters or retires a bird, or changes the record of someone else's.
- Nothing in the history is changed or removed.

These are proved of single functions.
- Two combinations count as apart just when any three of their bands tell them apart.
- The check of a reservation accepts it exactly when it's apart from all the others and its bands are free.
- The planner's proposals are apart from each other and from what it's told is taken, and together they fit the bands that it's told are free. It gives fewer than were asked for only if no other could be added to them.

The proofs take the store's word that changes are saved whole, one at a time.

## What's only tested
- That plentiful colors come first, which is compared with a slow model, and that the planner is told the right combinations and bands.
- That a lookup lists the right birds, and that a visitor learns nothing of places or remarks. The compiler checks that only one function reads those.
- Who may edit a bird's place and remarks, or dismiss a warning. Those two rules are also checked as each change is saved.
- Races between people, lost replies and crashes, in simulation. test/full_size.py races clients on the built server, with 1,500 birds.
- Accounts, pasted lists, the spreadsheet, and all that the page shows.

## The page's parts
It uses Stet's look, data tables, dialogs, menus, toasts, avatars, icons and relative times. The species are a plain select and not a combobox, since there are only seventeen. A lookup's colors are buttons and not a menu, so that each band takes one tap.

## Putting it online
Stet's pages are experimental, and `stet doc KNOWN.pages` lists their known bugs.

For a hosting service, run `stet release --verify --target x86_64-linux-gnu` and then `stet deploy docker`, which adds a Dockerfile and out/backup. Ship everything in out/, and give it these settings. `stet doc DEPLOY BACKUPS` has the rest.
- HOST=0.0.0.0 serves other machines, and PORT is 8080 by default. HOSTS lists the names that people call it by, separated by commas, such as notes.example.com or a router's nas.lan or nas.fritz.box. The server refuses any other, apart from an address or a local name such as localhost.
- STET_BEHIND_PROXY=https says that a proxy in front of it handles TLS. With no proxy, as on a local network, set it to `none`. Passwords and cookies then travel unencrypted.
- DATA is the folder that it saves in, which has to be on a disk that lasts. After the first start, set DATA_THERE=1, so that it won't start empty if that disk is missing. Back it up with `out/backup --from FOLDER --to NEW_FOLDER`, and never with cp.
- ADMIN_EMAIL and ADMIN_PASSWORD add the first lead. Use an address that's yours, since its mail can reset the password. If no lead can sign in, a new address adds another.
- SMTP is the mail relay's HOST:PORT, and SMTP_LOGIN is user:password@HOST if it needs a login. MAIL_FROM is the sender's address, and SITE_URL is where a mail's links lead.
