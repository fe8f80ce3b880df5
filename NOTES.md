# Notes

## Open questions
There are none.

## Rules that must always hold
### Combinations and birds
- A newly issued combination differs in two positions from every reservation, every active bird and whatever is held back, even when two people reserve at once. So any three of its bands find no other that was issued, unless a lead has made one of the two birds active again.
- When a lead releases someone else's reservation, its holder is warned until they dismiss that themselves. Until then, or for thirty days at most, the combination is *held back*, even from that holder. Its bands are free at once, and a lead can still enter that bird.
- Nobody reserves in someone else's name, and a reservation never changes its colors or its holder. Its holder's or a lead's release is never refused. One that's called back stays reserved in every way.
- A fitting takes exactly the four bands that were reserved, and a saved bird's colors and their order never change.
- Bands that went on in *another order* are saved that way, and the reserved order is free at once. The new order counts as newly issued, and so does the reserved one if that fitting is undone.
- *Undoing* a fitting erases the bird's record, and gives its holder back the reservation and its bands, in the order that was reserved. It's refused while a sighting of the bird stands, if the bird is retired, if one of its colors has been recounted since, or if the reserved order is now within a band of a bird or a reservation.
- No two active birds have the same combination or ring number. A bird's place and remarks are saved and erased with it, even if they're blank.
- A typed band is never read as being on the other leg. When a list is entered, each line that isn't blank or its heading becomes exactly one bird.

### The stock and the history
- The reservations and spares together never need more bands of a color than remain.
- Only a lead changes the stock, except that a fitting or a replacement uses up exactly its own bands, and undoing it or striking it out gives them back.
- A lead can save a correct count of any color that was ever stocked. Neither that count, made while its form is open, nor taking back a mistaken fitting or replacement leaves the stock with more bands than there are.
- The history truly records each change to a reservation, a bird, the stock or spares, and each replacement and striking, with who did it and when. It gives both orders of a fitting in another order, and is never rewritten.

### Sightings
- A sighting is of an active bird, in its observer's own name, and never after today in the Galápagos. One that stands is never before its bird's banding date.
- A sighting is never edited. It can be struck out, for good, and then counts for nothing. A struck one is erased with its bird, and in no other way.
- A band is missing if, on the latest date on which a sighting that stands has it as seen, gone or replaced, it was gone and not also replaced. That frees nothing, and lookups find the same birds.
- A replacement takes one of its observer's spares, or else a free band. If any can't be had, nothing is saved. Striking it out puts them back as free bands, except for a color that has been recounted since.

### Who may see and do what
| | Visitor | Field worker | Study lead |
|-|-|-|-|
| Look up a bird, and see its species, sex, ring, date, missing bands and when it was last seen | Yes | Yes | Yes |
| See places, remarks, names, sightings, reservations, spares and the stock | | Yes | Yes |
| Reserve combinations and spares, and record sightings, in their own name | | Yes | Yes |
| Return spares | | Their own | Anyone's |
| Strike a sighting out | | Their own, unless the bird is retired | Anyone's |
| Mark one as fitted or returned, or correct its bird's record | | Their own, unless the bird is retired | Anyone's |
| Undo a fitting | | Their own, for 48 hours, unless someone else has changed the bird or recorded a sighting of it, even a struck one | Anyone's |
| Call back a reservation | | | Anyone else's |
| Count the stock, and enter or retire birds | | | Yes |
| See email addresses, invite people and give roles | | | Yes |

Nobody joins without an invitation. There can be several leads, and each can demote or disable the others. No invitation that was waiting when a lead was disabled or demoted ever lets anyone in, whoever sent it. Someone who is only invited as a lead counts as one for that.

## Other rules
### The stock
- There are twelve colors, each with its own letter. A delivery or a count can't take one over 100,000.
- The stock counts every band that isn't on a bird, including those in someone's kit. A count below what's reserved is refused.
- A count is stopped once if that color's stock has changed since its form was opened, even if it has changed back.
- A color has a row on "Stock" just if it was ever stocked, and its open count stays open at 0.
- "Enough for" is how many more birds the proposals would band, counted up to 100. Other choices might band more.
- Spares are reserved 1 to 24 of a color at a time, in colors that have bands, and count as reserved bands everywhere. Returning them leaves no warning, and is stopped once if their number has changed since it was shown.

### Reserving
- Up to 24 combinations are reserved at once, all or none, whether they're proposed or chosen by hand.
- A twin can be reserved, and one of its twins is named first. If one appears while the request is on its way, nothing is reserved, and the person is told.
- Reservations and spares never expire, even if their holder is disabled.
- A call back can't be taken back, and a second one changes nothing.

### Birds
- A banding date can't be later than today in the Galápagos.
- Ring numbers are compared without their case, spaces or hyphens, of whatever kind.
- Another order may be a twin's. If it's refused, the person is told to keep the reservation and ask a lead.
- A worker's 48 hours to undo a fitting run from when it was last saved. Retiring the bird or making it active again counts as someone else's change, and so does a lead's saving the fitting or striking out a sighting, but an earlier call back doesn't.
- A bird's page says at the top of its history if undoing its fitting needs a lead, or a sighting stands in the way. A recount or a look-alike is only named once the undoing is tried. After a recount, a lead can retire the bird as entered by mistake.
- A retired bird keeps its record and its sightings. Lookups leave it out, and its combination may be issued again. A lead may make it active again beside a look-alike, and both are then marked.

### Lists and codes
- Up to 500 banded birds are entered at once, all or none, and take nothing from the stock. A look-alike of another bird is marked, and one of a reservation is refused.
- A list needs no heading. If it has one, that's its first line that isn't blank, and names these columns in order, or the first few: Bands, Ring, Species, Sex, Banded on (or Date), Place, Remarks. Case, spaces around a name and blank cells at the end don't matter. Any other first line without a code is refused, with a message that gives that order.
- A cell can't run over several lines, and the preview names the line where one starts. Such remarks can be typed on the bird's page.
- In a list, a species is its English name, its scientific one, or a short form such as G. fortis or fortis, and nothing more.
- In a list, a ring that reads as a combination is refused, even with a dash for its hyphen. A bird can be given such a ring on its own page.
- A hyphen, a slash or a space parts a code's legs, so R-GB has one band on the left, and -GB has none. Spaces around a code count for nothing. A code is refused if it has three bands on a leg, as -YGB does, or fewer than four in all and could be parted in two places, as -Y-GB could.

### Sightings
- A sighting's place and remarks have a bird's limits. From a lookup, the bands that match start as seen, and any other as not read.
- A band can be replaced without having been missing. It leaves the stock when the sighting is saved, whatever its date.
- A sighting is refused if its bird has been saved again in another order since its form was opened.
- A bird was last seen on the latest date of a sighting that stands, even if no band was read. Its page lists them all, newest first, and on one date the last saved comes first.
- The download of sightings has every one that stands, oldest first, including those of retired birds.
- "Needs a band" lists the active birds that are missing the most bands first, and then the latest seen. It's on the field sheet too.

### The page
- A tap or a click outside an open form leaves it as it is. Cancel and Escape close it, and save nothing.
- It shows the stock's latest 20 deliveries and counts, its latest 20 spares and replacements, and a bird's latest 200 events. A save that changes nothing isn't an event, and nor is a sighting that replaces nothing.
- Anyone can take a teammate's name, and people are shown by their present names.
- The lead who removes another is shown whose invitations were withdrawn, until they're sent again, or that lead dismisses the list or reloads the page.
