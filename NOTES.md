# Notes

## Open questions
None.

## Rules that must always hold
### Money
- A school never owes more than the price it accepted.
- A school's price never rises, whoever leaves and whatever the author changes. One that has fallen stays down.
- Travel is divided among all of a tour's schools, and each night among that day's schools. The fee is for each half-day. An unbooked day's night is the author's.
- A school pays the lowest of its ceiling and each share that it has had since it committed. So after a withdrawal, newcomers first close the author's gap, and then lower prices again.
- A school whose visit the author canceled never pays more than it did, if it comes back to that tour for a visit that's no longer.
- A withdrawal changes no other school's price, and isn't charged to those who join later. The gap falls to the author.
- A commitment goes through only if the price is the same as the one on the librarian's screen, or lower.
- Together, the schools never pay more than the tour costs.
- Prices are final when the tour's last day ends, or it's canceled. Until then even a school that has had its visit gains from a newcomer.

### Bookings
- No half-day is given to two schools, and no school is on a tour twice.
- Nobody commits for a school but its own librarian, and nobody moves its visit.
- Nobody commits to a canceled tour, or to a day that has begun.
- No school commits to a disabled author's tour, or is sent that author's contact details.

### Who may see and do what
- **A visitor** can only join or sign in.
- **Everyone who is signed in** sees each tour, its costs, which schools are on it, and what joining would cost.
- **A librarian** commits and withdraws their own school. They aren't shown another school's price, ceiling or held price. But anyone who is signed in can work a price out from the schedule, unless a withdrawal, a cancellation or higher costs have left it below its share.
- **An author** posts tours, and changes or cancels only their own. On those they see each school's price and what's uncovered, and can cancel a visit.
- **Contact details** pass only between an author and a school that has a visit on their tour.
- **Staff** see accounts' email addresses, disable accounts, and can cancel any tour. They're shown no school's price, and nobody's contact details. **Admins** also give out roles.

## Other rules
- Nobody vouches for schools or authors. Anyone with an email address can be either.
- An account is one author or one school. It can switch until it first posts a tour or commits to one.
- Amounts are in US dollars, and each cost is at most $100,000. The app takes no payments.
- When a cost doesn't divide evenly, the schools that committed first pay the odd cents.
- A school books a morning, an afternoon or a full day. A full day is two fees, one share of travel and the whole night.
- If the price has fallen by the time a commitment arrives, the lower price becomes the ceiling.
- A tour has 1 to 20 days, each with one night, and none more than two years ahead. The author can add days, and drop any that has no school.
- An author can have 200 tours whose last day hasn't passed, counting canceled ones.
- Days begin at midnight in the schools' time zone, which the author picks when posting and can't change. The calendar goes by that zone too, which for a new tour is the one now picked in the form.
- A school can commit or withdraw until its day begins, and withdrawing costs it nothing.
- A school that has left a tour twice, by its own choice or the author's, can't join it again. Otherwise it could hop from day to day and halve everyone's night. The author's cancellations count, since that's how an author turns a school away.
- The author can edit a tour until its last day ends. Every share then goes by the new costs. So lower ones cut a price at once if they bring its share below it, and higher ones count against a committed school, up to its current price.
- An edit that raises any cost gives each school on the tour one notice, with the old and new amount of each cost that rose. If the same edit lowers its price, it gets the usual notice of that too.
- The author can cancel a visit until its day ends, and that school then owes nothing.
- That school's price is then held for it on that tour, and the author is warned of that first. Any free time that's no longer than the canceled visit costs it the lower of that price and a newcomer's share, as both ceiling and price. The gap falls to the author, and other prices fall as for any newcomer. A withdrawal holds nothing, and nor does a cancellation from before prices were held.
- A school sees its held price wherever it's shown what joining would cost, but its invitations quote a newcomer's share. The notice and mail about the cancellation give it too, even if no time is free just then. A school that's back on the tour, or has left it twice, is shown what the next school would pay.
- Canceling a tour cancels the visits from that day on, and can't be undone. Earlier visits are still owed, and its empty nights no longer count as uncovered.
- While its author is disabled, a tour that hasn't ended or been canceled is marked "Suspended", offers no times and refuses commitments. On all of that author's tours, a school that has a visit sees a warning to check before paying, in place of the contact details, on its screen and its statement. Visits and prices stay, schools can withdraw, and staff can cancel the tour. Enabling the author undoes all of this.
- A disabled school keeps its visits.
- A school and its author both get an email when a visit is booked. When one of them calls it off, the other does. A fall in price or a rise in costs gets no email of its own. Mail can arrive out of order, so one that was held up ends with its reader's newer notices.
- A dialog, a notice or a mail that names a visit's day gives its year. Notices that were saved without one stay as they are.
- The first screen lists the 60 soonest tours that match the search. A tour shows each person their latest 200 notices. Once a school has 100 there, it gets no more about falling prices or higher costs.
