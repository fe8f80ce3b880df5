# Reviews

## 2027-01-09, at ff87477

I ran the built server, and drove its page in Chromium, at a desk's size and a phone's. I tried:
- Odd codes, pasted lists, dates and addresses, and text that a spreadsheet would change.
- Every swap in the fitting's form, saving twice, undoing, and the end of a worker's 48 hours.
- Forms left open through a teammate's change, a restart, a reload and a slow or dead network.
- A visitor's and a worker's calls to what isn't theirs, and repeated invitations.
- All 1,728 combinations reserved at once. The calls that I timed then took under 0.1 s.

I found no way to reserve two combinations within a band of each other, or more bands than are in stock.

### Bugs, worst first

**1. A pasted list loses a bird with no warning, if ditto marks surround a code that can't be read.**
- Input: the stock has 20 each of red, yellow, green and blue. A lead pastes this into "Enter banded birds". The second code has an en dash, as a word processor may write it. `R?-YG`, `RB-YX` and `RB-YG?` pass the preview in the same way.

      YR-BG,JH-2,,,,,"
      RB–YG,JH-3,,,,,"

- Right answer: the list is refused. NOTES.md refuses "a quotation mark that would make one cell of other birds' lines", and a list is entered all or none. It is refused if the second code is RB-YG, and so is the second bird when it has no quotation marks.
- What it did: the preview showed one bird and no problem, and "Enter 1 bird" saved YR-BG. JH-3's line became that bird's remarks, which the preview doesn't show. RB-YG was then the third proposal, and a worker reserved it, though JH-3 wears it.

**2. A lookup of a code that starts with a hyphen moves bands to the other leg, and names the wrong bird.**
- Input: RY-GB and YG-BW are active. Someone sees RY-GB without its first band, writes a dash for that one, and types `-YGB` in "Or type the code". A leading slash does the same.
- Right answer: it's refused, as `R-YGB` is. NOTES.md says that a hyphen parts the legs, and that "a code is refused if it has three bands on a leg". README.md says that each band of a typed code stays on its leg.
- What it did: it read the code as YG-B?, and showed "One match", which was YG-BW. RY-GB wasn't listed, even as a near miss. Likewise `-GB` is drawn on the left leg.

**3. A teammate's save closes a fitting's form on "In the field", and loses what was chosen in it.**
- Input: Ann has 24 reservations, and Bo then makes 6. The lead goes to the second page of "In the field", and presses "Fitted" on its first row. They tick "another order", swap the legs, and choose a species and a sex. Meanwhile Ann marks her oldest reservation as fitted.
- Right answer: the form stays as it is, since its reservation hasn't changed. In "My kit" it even stays through a call back and a restart.
- What it did: the form vanished with no message, as its row moved to the first page. Opened again, it had the reserved order, and no species or sex. If a ring or remarks had been typed, a notice quoted those, but said nothing of the order.

### For the owner to decide
These follow NOTES.md or README.md, but could hurt someone. I saw each of them.

- **A swap is often refused, and the order that the bird wears is then unprotected** (the first open question). I reserved proposals, and tried each swap of two bands or of the legs on the last six. With four colors and just those six, 16 of 42 were refused. With six colors and 72 issued, 27 of 36 were. Nothing records a refused order. So when Ann's RY-GB went on as GB-RY and was refused beside Bo's GB-RR, Bo wasn't warned, and could go on to fit it and to reserve GB-YY. A lookup of her bird's GB-R? then found only his. Should a refused order be recorded and held back?
- **The next proposal can stop a fitting in another order from being undone** (the second open question). In a new study, Ann saved RY-GB as GB-RY, and Bo's very first proposal was RY-GB. Once he had reserved it, neither she nor a lead could undo the fitting, which is the only way to rearrange it. Should a freed order be proposed last for 48 hours?
- **A reload forgets that the bands went on in another order.** The notice quotes the ring, but not the order, and the form opens again with the reserved one.
- **A count between banding a bird and saving it takes its bands twice.** With 5 red, and one of them on a bird that wasn't saved yet, a correct count of 4 became 3 when it was saved. The count's form says to count all that are reserved, but also only those that aren't on a bird.
- **A lookup doesn't find a combination that's held back,** though it's held back because it may be on a bird.
- **Anyone can take a teammate's name.** When Bo renamed himself Ann, a bird's list showed his sightings and hers alike as Ann's.
- **Inviting an invited lead again, as a field worker, withdraws no other invitation.** Another invitee's link still worked. NOTES.md counts an invited lead as a lead when they're demoted, and doesn't say whether this is a demotion.

## 2027-01-09, a second review, at b3ffdf8

The code is as it was, so the bugs above still stand. I ran the built server and Chromium, and looked where that review didn't:
- Counts and spares, as teammates save and on a slow link, and a color that runs out.
- Two leads removing each other at once, odd invitations, a new ADMIN_EMAIL, and a mail relay that's down.
- A shared device, a session that ends under an open form, two people editing one bird, double clicks, and replies lost for over a minute.
- The field sheet, the register's search and sorting, headings in pasted lists, and numbers typed in Spanish.
- Upgrading data from two earlier releases with their pages still open, a second server on one folder, and a data file cut short.
- 10,000 birds and 50,000 sightings. The sightings' download was 71 MB and whole, and took the server a second. The other queries that I timed took under 0.1 s.

### Bugs, worst first

**1. A color whose figure is 0 can't be recounted, and the stock can then gain a band that doesn't exist.**
- Input: the stock has 1 red, and 5 each of yellow, green and blue. Ann marks RY-GB as fitted by mistake. The lead counts the bands, finds the 1 red, and goes to "Stock" to save that.
- Right answer: they can save a count of 1 red, and the stock never shows more than 1. NOTES.md lets a lead count the stock, and says that neither a correct count nor undoing a mistaken fitting leaves it with more bands than there are. With 2 red to begin with, the count is saved and the undoing is refused.
- What it did: red had no row, and so no "Recount". The only way to record that band was "Add bands". Ann's undoing was then accepted, and red showed 2. She held RY-GB, and Bo reserved the proposal RG-YB, with one red band between them. Striking out a mistaken replacement of the last red also left 2.
- Also: if a fitting takes the last red while "Recount red" is open, the form vanishes, and a notice quotes the number. It opens again by itself when red is next added.

**2. A bird's page doesn't say that a recount has stopped its fitting from being undone.** This one is small.
- Input: with 20 of each color, Ann saves RY-GB as fitted. The lead counts 19 red, and Ann opens the bird's page.
- Right answer: the reason heads its history. NOTES.md says that "a bird's page says why its fitting can't be undone at the top of its history".
- What it did: the history had no note, and the page offered "Not fitted after all". The reason only came once she had confirmed the undoing.

### For the owner to decide
These may be deliberate, but could hurt someone. I saw each of them.

- **A tap just outside a form throws away all that's in it, with no question or notice.** On a phone, the fitting's form leaves 19 pixels on each side. One tap there lost the order, species, ring and remarks, and the form opened again with the reserved order. A sighting and a correction go the same way. It's how Stet's dialog closes. Should a form that has been filled in ask first?
- **A pasted list's heading is skipped unread, so a place can become public.** Under the heading "Bands, Place", "Nest 4, north cliff" was entered as the bird's ring, and a visitor's lookup showed it. The preview did call it a ring. Likewise `RY-GB, GG-WR` passes as one bird, whose ring is GG-WR. Should a heading with other columns be refused?
- **Rearranging a saved bird loses its record.** Undoing the fitting is the only way, and the form then opens with no ring, species, place or remarks, and with today's date in place of the banding date. The question warns of the erasing, but asks "Was it never fitted?".
- **A count that was stopped is saved by a second press.** The lead typed 10 red, and Ann then saved a fitting. The message asked them to check it and try again, but not to count again, and the 10 stayed in its field. A second press changed the figure from 9 to 10.
- **A worker can cancel a lead's call back,** by marking it as fitted and undoing that. It's then an ordinary reservation.
- **A bird that has lost two bands can't be looked up,** even if sightings say which two. `?Y-G?` only asks for another band.
- **The register's search is stricter than the rest.** It finds nothing for RYGB or RY/GB, which are codes elsewhere, or for JH9 when a bird has JH-9, which counts as the same ring.
