# Notes

## Open questions
- **Can a band slip?** The spec takes the four positions as fixed. On a real leg, a band that has lost its neighbor may slide, so that nobody can tell whether it was the upper or the lower one. RY-GB and YR-GB differ in two positions, yet would then look alike. The app issues by the spec's rule, and a lookup also lists the birds that would match if the band had slipped. Should it refuse such pairs too? Fewer combinations would be left.
- **Is "anyone" the public?** It's taken that way, so a lookup needs no account. Visitors aren't shown places, remarks or people.
- **May birds that were banded before the app break the rule?** They're taken to, since they exist either way. They're accepted, and marked as look-alikes.

## Rules that must always hold
### Combinations
- A reserved combination differs in at least two positions from every other one that's reserved or on a bird, even when two people reserve at once.
- The reservations never need more bands of a color than remain.
- Only its holder or a lead can release a reservation, or mark it as fitted.
- Nobody reserves in someone else's name, and a reservation never changes its colors or its holder.
- A bird's colors never change.
- Only a lead changes the stock, except that fitting a combination uses up exactly its four bands, and undoing that gives them back.
- Only a lead enters a bird that's already banded, or retires one.
- The history is never rewritten.

### Who may see and do what
| | Visitor | Field worker | Study lead |
|-|-|-|-|
| Look up a bird, and see its species, sex, ring and date | Yes | Yes | Yes |
| See places, remarks, names, reservations and the stock | | Yes | Yes |
| Reserve combinations | | Yes | Yes |
| Mark one as fitted or returned, or correct its bird's record | | Their own | Anyone's |
| Count the stock, and enter or retire birds | | | Yes |
| See email addresses, invite people and give roles | | | Yes |

Nobody joins without an invitation.
