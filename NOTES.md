# Notes

## Open questions
There are none.

## Rules that must always hold
### Combinations
- A reserved combination differs in at least two positions from every other one that's reserved or on a bird, even when two people reserve at once.
- Any three bands of a reserved or fitted combination find it, and no other that was issued, unless a lead has made one of the two birds active again.
- A typed band is never read as being on the other leg.
- A fitting takes exactly the four bands that were reserved, in whatever order they went on.
- An order that wasn't the reserved one counts as newly issued, and so does the reserved one when that fitting is undone. Each has to differ in two positions from every other reservation, every active bird and whatever is held back.
- The reservations and spares together never need more bands of a color than remain.
- A lead can save a correct count of any color that was ever stocked. Neither that count, made while its form is open, nor undoing a mistaken fitting or striking out a mistaken replacement leaves the stock with more bands than there are.
- Only its holder or a lead can release a reservation, or mark it as fitted. Their release is never refused.
- Only a lead calls back a reservation, and only someone else's. It then keeps its bands and its distance from the others until it's fitted, returned or released.
- When a lead releases someone else's reservation, its holder is warned until they dismiss that themselves. Until then, or for thirty days, neither it nor a look-alike is proposed, or can be chosen by hand.
- Nobody reserves in someone else's name, and a reservation never changes its colors or its holder. Undoing a fitting gives it back to the same holder, in the order that was reserved.
- A bird's colors never change, and nor does their order. To rearrange them, its fitting has to be undone and saved again.
- A field worker never erases a bird that was saved over 48 hours ago, or that someone else has changed or recorded a sighting of, even one that's struck out.
- Only a lead changes the stock, except that a fitting or a replacement uses up exactly its own bands, and undoing it or striking it out gives them back.
- Only a lead enters a bird that's already banded, or retires one.
- When a list is entered, each line that isn't blank or its heading becomes exactly one bird.
- Each change to a reservation, a bird, the stock or someone's spares is written in the history, and so is each replacement and striking, with what was done, by whom and when. A save that leaves a bird as it was isn't. The history is never rewritten.
- The history truly says which order was reserved and which was fitted.
- Every bird has its place and remarks saved with it, even if they're blank, and they're erased when it is.
- No two active birds have the same combination, or the same ring number.

### Sightings and spares
- Which bands are missing depends only on the sightings that stand, never on the order in which they were saved. For each band, take the latest date on which it was seen, gone or replaced. It's missing if it was gone that day and not also replaced.
- A missing band frees nothing. The bird keeps its whole combination, and lookups find the same birds.
- A sighting is of an active bird, in its observer's own name, and never for a date after today in the Galápagos. One that stands is never before its bird's banding date.
- A sighting is never edited. It can be struck out, for good, and then counts for nothing.
- No fitting is undone while its bird has a sighting that stands. Struck ones are erased with the bird, and in no other way.
- A replacement takes one of its observer's spares of that color, or else a free band, and never one that's reserved for a combination or for someone else. If any can't be had, nothing is saved.
- Striking a sighting out puts its replacements back as free bands, except for a color that has been recounted since it was saved.
- Nobody reserves spares in someone else's name, and only their holder or a lead returns them.
- A visitor never learns a sighting's place, remarks or observer.

### Who may see and do what
| | Visitor | Field worker | Study lead |
|-|-|-|-|
| Look up a bird, and see its species, sex, ring, date, missing bands and when it was last seen | Yes | Yes | Yes |
| See places, remarks, names, sightings, reservations, spares and the stock | | Yes | Yes |
| Reserve combinations and spares, and record sightings | | Yes | Yes |
| Return spares | | Their own | Anyone's |
| Strike a sighting out | | Their own, unless the bird is retired | Anyone's |
| Mark one as fitted or returned, or correct its bird's record | | Their own | Anyone's |
| Undo a fitting | | Their own, for 48 hours, unless someone else has changed the bird | Anyone's |
| Call back someone else's reservation | | | Yes |
| Count the stock, and enter or retire birds | | | Yes |
| See email addresses, invite people and give roles | | | Yes |

Nobody joins without an invitation. There can be several leads, and each can demote or disable the others. No invitation that was waiting when a lead was disabled or demoted ever lets anyone in, whoever sent it. Someone who is only invited as a lead counts as one for that.

## Other rules
- There are twelve colors to choose from, each with its own letter. A delivery or a count can't take one over 100,000.
- The stock counts every band that isn't on a bird, including those in someone's kit. A count below what's reserved is refused until enough has been released.
- A color that has ever been in stock keeps its row on "Stock" at 0, and an open count stays open when its last band goes. A color that was never stocked has no row. Spares are only offered in colors that have bands.
- A count is stopped once if that color's stock has changed since its form was opened, even if it has changed back. Open the form before counting.
- Two combinations are twins if one leg is the same on both, and their other legs share a color. Those with no twin among the active birds, the reservations and the batch's earlier proposals are proposed first. A twin can still be reserved. A retired bird or a released reservation isn't anyone's twin.
- Wherever a twin is proposed or chosen by hand, one of its twins is named before it's reserved. If one appears while the request is on its way, nothing is reserved, and the person is told.
- Among those with no twin, and then among the rest, each proposal is the one that leaves the most of its scarcest color, once the earlier ones in its batch are set aside. Ties go to the one whose four bands are most plentiful overall, adding up for each band what would be left of its color. After that they go by the order of the colors. A fixed pattern might band more birds, but plenty comes first.
- Up to 24 combinations are reserved at once, all or none. A worker may also choose their own, under the same rules.
- "Enough for" on the stock's page is how many more birds the proposals would band, counted up to 100. Other choices might band more.
- A reservation never expires, even if its holder is disabled or it's called back.
- A call back can't be taken back, and a second one changes nothing. If its fitting is undone, it's an ordinary reservation again.
- A combination that's held back after a lead's release is refused to its old holder too, until they dismiss the warning. Its bands are free at once. It doesn't stop a lead from entering that bird, or anyone from undoing an ordinary fitting.
- Whoever may save a fitting may save its four bands in another order, even a twin's. The bird has that order everywhere, and is still its holder's. The order that was reserved is free at once. Leaving the order as it was makes an ordinary fitting.
- Another order is refused if it's within a band of an active bird, another reservation or whatever is held back, and the person is told to keep the reservation and ask a lead. Undoing such a fitting is refused if the same goes for the order that was reserved.
- Up to 500 banded birds are entered at once, all or none, and they take nothing from the stock. They may be look-alikes of other birds, and are then marked. One that's within a band of a reservation is refused until that's released or fitted.
- In such a list, a species is its English name, its scientific one, or a short form such as G. fortis or fortis. Anything more, as in fortis x scandens, is refused.
- A list needs no heading. If it has one, that's its first line that isn't blank, and names the columns in their order, or the first few of them: Bands, Ring, Species, Sex, Banded on (or Date), Place, Remarks. Case, spaces around a name and blank cells at the end don't matter. Any other first line without a code is refused, with a message that gives that order.
- In a list, a ring that reads as a whole combination is refused, even with a dash for its hyphen. A bird that really has such a ring can be given it on its own page.
- Undoing a fitting erases the bird's record. It's refused if a look-alike of what was reserved has been entered since, or if one of its colors has been recounted, since that count may include its bands. A lead can retire it as entered by mistake instead.
- A worker's 48 hours run from when the fitting was last saved, whatever its banding date. Retiring a bird and making it active again count as changes, and so does a lead's saving the fitting for them or striking out their sighting, but a call back before its fitting doesn't.
- A bird's page says why its fitting can't be undone at the top of its history.
- A retired bird keeps its record and its sightings, and only a lead can change those. Lookups leave it out, and its combination may be issued again. A lead may make it active again beside a look-alike, and both are then marked.
- A lookup needs three bands or four, and finds reservations as well as birds. With four, it also lists those that are one color away.
- A hyphen, a slash or a space parts a code's legs, so R-GB has one band on the left, and -GB has none. Spaces around a code count for nothing. A code is refused if it has three bands on a leg, as -YGB and RYG- do, or fewer than four in all and could be parted in two places, as -Y-GB could.
- A tap or a click outside an open form leaves it open, with all that's in it. Cancel and Escape close it, and save nothing.
- The page shows the stock's latest 20 deliveries and counts, its latest 20 spares and replacements, and a bird's latest 200 events. A sighting that replaces nothing is in the bird's list of sightings, and not in its history.
- A sighting's place and remarks have a bird's limits. From a lookup, the bands that match start as seen, and any other as not read. A band can be replaced without having been missing.
- A sighting is refused if its bird has been saved again in another order since its form was opened.
- A bird was last seen on the latest date of a sighting that stands, even if no band was read. Its page lists them all, newest first, and of two on one date, the one that was saved later comes first.
- The download of sightings has every one that stands, oldest first, including those of retired birds.
- "Needs a band" lists the active birds with missing bands: those missing the most first, and then the latest seen. It's on the field sheet too.
- A replacement takes its band when it's saved, even if it's typed up after a count. A struck one comes back as a free band, even if it was someone's spare.
- Spares are reserved 1 to 24 of a color at a time, from the free bands. They count as reserved bands everywhere, are among the bands to pack, and never expire. Returning some or all leaves no warning, and is stopped once if their number has changed since it was shown.
- A banding date can't be later than today in the Galápagos.
- Ring numbers are compared without their case, spaces or hyphens, of whatever kind, so a no-break space or a dash makes no difference.
- An invitation that outlived a lead who was removed in an earlier release, before removals withdrew them, works until its week is up.
- The lead who removes another is shown whose invitations were withdrawn, until they're sent again, or that lead dismisses the list or reloads the page.
- Anyone can take a teammate's name, and the history shows people by their present names.
