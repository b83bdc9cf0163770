# Notes

## Open questions
- Should the least that a dialog shows allow for full-day pledges? It supposes a different school at each other free half-day. If one school pledges a full day instead, fewer schools share the travel, so pledges at the least can cover every half-day and still all wait. For now the rule that they're all committed is taken to be about half-day pledges. The dialog's second price does count a full day as one school.

## Rules that must always hold
### Money
- A school never owes more than the price it accepted.
- A school's price never rises, whoever leaves and whatever the author changes. One that has fallen stays down.
- Travel is divided among all of a tour's schools, and each night among that day's schools. The fee is for each half-day. An unbooked day's night is the author's.
- A school pays the lowest of its ceiling and each share that it has had since it committed. So after a withdrawal, newcomers first close the author's gap, and then lower prices again.
- A school whose visit the author canceled never pays more than it did, if it comes back to that tour for a visit that's no longer.
- A withdrawal changes no other school's price, and isn't charged to those who join later. The gap falls to the author.
- A commitment goes through only if the price is the same as the one on the librarian's screen, or lower. For a pledge, that price is its limit.
- Together, the schools never pay more than the tour costs.
- Prices are final when the tour's last day ends, or it's canceled. Until then even a school that has had its visit gains from a newcomer.

### Bookings
- No half-day is given to two schools, and no school is on a tour twice.
- Nobody commits for a school but its own librarian, who may do so ahead by a pledge, and nobody moves its visit.
- Nobody commits to a canceled tour, or to a day that has begun.
- A school is mailed whenever someone else calls off its visit.
- No school commits to a disabled author's tour, or is sent that author's contact details.

### Pledges
- A pledge commits a school only to the time that it chose, at no more than its limit, and never once it has lapsed or been taken back.
- Unless the tour is suspended, no group that could be committed is left waiting.
- If each free half-day is pledged by a different school, at the least that its dialog shows, and nothing else changes, all of them are committed.
- Nobody but its school is shown a pledge's limit. So an edit's figures never depend on one.

### Editing
- Looking at an edit changes nothing and sends nothing.
- No change of costs or days is saved until its author has confirmed it.
- Only the tour's author is shown an edit's figures.

### Who may see and do what
- **A visitor** can only join or sign in.
- **Everyone who is signed in** sees each tour, its costs, which schools are on it, which have pledged to which time, and what joining would cost.
- **A librarian** commits, pledges and withdraws their own school. They aren't shown another school's price, ceiling or held price. But anyone who is signed in can work a price out from the schedule, unless a withdrawal, a cancellation or higher costs have left it below its share.
- **An author** posts tours, and changes or cancels only their own. On those they see each school's price and what's uncovered, and can cancel a visit.
- **Contact details** pass only between an author and a school that has a visit on their tour.
- **Staff** see accounts' email addresses, disable accounts, and can cancel any tour. They're shown no school's price, and nobody's contact details. **Admins** also give out roles.

## Other rules
- Nobody vouches for schools or authors. Anyone with an email address can be either.
- An account is one author or one school. It can switch until it first posts a tour, or commits or pledges to one. That fixes it for good, even if the pledge is taken back or lapses.
- Amounts are in US dollars, and each cost is at most $100,000. The app takes no payments.
- When a cost doesn't divide evenly, the schools that committed first pay the odd cents.
- A school books a morning, an afternoon or a full day. A full day is two fees, one share of travel and the whole night.
- If the price has fallen by the time a commitment arrives, the lower price becomes the ceiling.
- A tour has 1 to 20 days, each with one night, and none more than two years ahead. The author can add days, and drop any that has no school.
- An author can have 200 tours whose last day hasn't passed, counting canceled ones.
- What's typed and picked in a tour's form comes back after a reload or after leaving it, with a button to discard it. It stays on that device for that account, even through a sign-out, until it's posted, saved, canceled or discarded, or has gone unopened for six months. An edit's figures don't come back, so saving shows them again.
- Days begin at midnight in the schools' time zone, which the author picks when posting and can't change. The calendar goes by that zone too, which for a new tour is the one now picked in the form.
- A school can commit or withdraw until its day begins, and withdrawing costs it nothing.
- A school that has left a tour twice, by its own choice or the author's, can't join it again. Otherwise it could hop from day to day and halve everyone's night. The author's cancellations count, since that's how an author turns a school away.
- The author can edit a tour until its last day ends. Every share then goes by the new costs. So lower ones cut a price at once if they bring its share below it, and higher ones count against a committed school, up to its current price.
- An edit that raises any cost gives each school on the tour one notice, with the old and new amount of each cost that rose. If the same edit lowers its price, it gets the usual notice of that too.
- An edit that changes the title, the area or what a visit is like gives one notice and mail to each school that had a visit or a waiting pledge just before it, even if the edit commits or lapses that pledge. It says which of those changed. Visits and pledges stay.
- A change to an author's name, mailing address or "How to pay you" gives one notice and mail for each visit on their tours, unless the tour's last day was more than 90 days ago in its zone. That includes a visit that's still owed on a canceled tour. It says which changed, and to check with the author before paying. It quotes no contact details.
- The author can cancel a visit until its day ends, and that school then owes nothing.
- That school's price is then held for it on that tour, and the author is warned of that first. Any free time that's no longer than the canceled visit costs it the lower of that price and a newcomer's share, as both ceiling and price. The gap falls to the author, and other prices fall as for any newcomer. A withdrawal holds nothing, and nor does a cancellation from before prices were held.
- A school sees its held price wherever it's shown what joining would cost, but its invitations quote a newcomer's share. The notice and mail about the cancellation give it too, even if no time is free just then. A school that's back on the tour, or has left it twice, is shown what the next school would pay.
- Canceling a tour cancels the visits from that day on, and can't be undone. Earlier visits are still owed, and its empty nights no longer count as uncovered.
- While its author is disabled, a tour that hasn't ended or been canceled is marked "Suspended", offers no times and refuses commitments. It keeps its pledges, which can be taken back, but none is made, changed or committed. On all of that author's tours, a school that has a visit sees a warning to check before paying, in place of the contact details, on its screen and its statement. Visits and prices stay, schools can withdraw, and staff can cancel the tour. Enabling the author undoes all of this.
- A disabled school keeps its visits, but its pledges lapse. Being disabled stops no mail about a tour, to a school or an author.
- A school and its author both get an email when a visit is booked. When one of them calls it off, the other does. A fall in price or a rise in costs gets no email of its own. Mail can arrive out of order, so one that was held up ends with its reader's newer notices.
- A dialog, a notice or a mail that names a visit's day gives its year. Notices that were saved without one stay as they are.
- The first screen lists the 60 soonest tours that match the search. A tour shows each person their latest 200 notices. Once a school has 100 there, of any kind, it gets no more about falling prices, higher costs or lapsed pledges.

### Confirming an edit
- When an edit changes a cost or the days, "Save changes" first shows what saving would do: each cost that changes, each day added or dropped, each school's time and price, what's owed and uncovered, both now and afterward, and each waiting pledge that would lapse. Any other edit saves at once, and one that would be refused is refused at once.
- If any price would fall, it gives the falls' total, and warns that putting the costs back won't undo them.
- If the edit lowers any cost, it names each pledge that would still have its day as one that may be committed, whatever its limit. It gives the total of those schools' shares if all of them joined, at the old costs and at the new, ignoring held prices, and warns that putting the costs back won't raise the price of a school that this books. It also gives the falls' total if all of them joined, which is the most that saving can bring. The other figures leave pledges out, and say so. Confirming commits those that fit, as any edit does.
- Going back keeps what was typed. Nothing of the edit is saved before it's confirmed, not even its title.
- The figures stay as they are while the author looks. If any is out of date when the author confirms, nothing is saved, and the new ones are shown to confirm again. If the tour itself was edited in another tab, the form first shows that change, and saving again gives the new figures.

### Pledging
- A school that could commit to a time may pledge to it instead. It gives a limit, and a last day from today to the day before the visit, in the tour's zone. The dialog says that this can book the school without asking again.
- A school has one pledge on a tour at most, and it can't overlap another school's.
- The dialog shows today's price, the price if all the other pledges were committed first, and the least, if each other free half-day were taken first. In the last two, the parts of the travel and of the night are each rounded up to a cent, so that they're enough in any order of pledges, and the school may then pay a cent or two less. Each counts a held price, and none is above today's. A limit below the least is refused, in a change too, but a waiting pledge stays if the least rises past it.
- A waiting pledge owes nothing, changes no price, shares no contact details, counts in none of the author's totals, and stops nobody from committing to its time.
- A school can change its pledge's limit, last day or time, which puts it last in the order. It can also take it back, which doesn't count as leaving. Both are refused if the pledge on its screen has since been committed, changed or taken back, or has lapsed. Pledging, changing and taking back send nothing.
- Whenever some pledges could be committed together, each within its limit, the largest such group is committed at once, even a group of one. The rest are then tried again. An ordinary commitment or an edit goes through first, and may then bring a group in.
- A group joins in the order of its pledges. Each school's ceiling and price are its share with the whole group on the tour, or its held price if that applies and is lower. From then on they're ordinary visits.
- Each of those bookings gets the usual notices and mail. A school that was already on the tour gets one notice of its whole fall, and so does one that has only just joined, if a group follows it in. A school that an edit brings in isn't told which costs that edit raised.
- A pledge lapses for good when another school books any of its time, its day is dropped or the tour is canceled, and its school gets a notice and a mail saying why. It lapses with neither when its last day ends or its school is disabled. A school's own commitment replaces its pledge.
- Only its school is shown a pledge's limit and last day. It sees a waiting pledge on the tour and in "Our visits". The tour tells it that its latest pledge has lapsed, until it pledges again or commits. A tour that it has only pledged to leaves "Our visits" when the pledge ends.
- A tour's card gives the number of its waiting pledges.
