# Notes

## Rules that must always hold
### Money
- A school never owes more than the price it accepted. So a commitment goes through only if the price is the same as the one on the librarian's screen, or lower. For a pledge, that price is its limit.
- Travel is divided among all of a tour's schools, and each night among that day's schools. The fee is for each half-day. An unbooked day's night is the author's.
- A school's price never rises, whoever leaves and whatever the author changes. It's the lowest of the school's ceiling and each share that it has had since it committed.
- A withdrawal changes no other school's price, and isn't charged to those who join later. The gap falls to the author, and newcomers first close it, and then lower prices again.
- A school whose visit the author canceled never pays more than it did, if it comes back to that tour for a visit that's no longer.
- Together, the schools never pay more than the tour costs.
- Prices are final when the tour's last day ends, or it's canceled. Until then even a school that has had its visit gains from a newcomer.

### Bookings
- No half-day is given to two schools, and no school is on a tour twice.
- Nobody commits for a school but its own librarian, who may do so ahead by a pledge, and nobody moves its visit.
- Nobody commits to a canceled tour, or to a day that has begun.
- A school is mailed whenever someone else calls off its visit.
- No school commits to a disabled author's tour, or is sent that author's contact details.

### Pledges
- A pledge commits a school only to the time that it chose, at no more than its limit, and never once it has lapsed or been taken back.
- Unless the tour is suspended, no group that could be committed is left waiting.
- If each free half-day is pledged by a different school, at the least that its dialog shows, and nothing else changes, all of them are committed.
- Nobody but its school is shown a pledge's limit or last day, and an edit's figures never depend on a limit.

### Editing
- No change of costs or days is saved until its author has confirmed it.
- Only the tour's author is shown an edit's figures, and looking at them changes nothing and sends nothing.

### Who may see and do what
- **A visitor** can only join or sign in.
- **Everyone who is signed in** sees each tour, its costs, which schools are on it, which have pledged to which time, and what joining would cost.
- **A librarian** commits, pledges and withdraws their own school. They aren't shown another school's price, ceiling or held price. But anyone who is signed in can work a price out from the schedule, unless a withdrawal, a cancellation or higher costs have left it below its share.
- **An author** posts tours, and changes or cancels only their own. On those they see each school's price and what's uncovered, and can cancel a visit.
- **Contact details** pass only between an author and a school that has a visit on their tour.
- **Staff** see accounts' email addresses, disable accounts, and can cancel any tour. They're shown no school's price, and nobody's contact details. **Admins** also give out roles.

## Other rules
These are the ones that neither SPEC.md nor README.md gives.

### Accounts
- An account is one author or one school. It can switch until it first posts a tour, or commits or pledges to one. That fixes it for good, even if the pledge is taken back or lapses.
- Disabling an account keeps its visits and prices, and stops none of its mail about a tour. A school's pledges lapse for good. An author's tours that haven't ended or been canceled are marked "Suspended" and offer no times, and their pledges can only be taken back. Schools can still withdraw from those, and staff can cancel them. On all of that author's tours, a school's screen and statement have a warning to check before paying, in place of the contact details. Enabling the author undoes all of that.

### Tours
- Amounts are in US dollars, and each cost is at most $100,000. The app takes no payments.
- A tour has 1 to 20 days, each with one night, and none more than two years ahead. Until its last day ends, the author can edit it, add days, and drop any that has no school.
- An author can have 200 tours whose last day hasn't passed, counting canceled ones.
- Days begin at midnight in the tour's zone. The calendar goes by that zone too, which for a new tour is the one now picked in the form.
- What's typed and picked in a tour's form comes back after a reload or after leaving it, with a button to discard it. It stays on that device for that account, even through a sign-out, until it's posted, saved, canceled or discarded, or has gone unopened for six months. An edit's figures don't come back, so saving shows them again.
- The first screen lists the 60 soonest tours that match the search. A tour's card gives the number of its waiting pledges.

### Visits
- A full day is two fees, one share of travel and the whole night.
- If the price has fallen by the time a commitment arrives, the lower price becomes the ceiling.
- A school owes nothing for a visit that's withdrawn or canceled. On a canceled tour, the visits of earlier days are still owed.
- The author's cancellations count toward the two times that a school may leave a tour, since that's how an author turns a school away. Without that limit, a school could hop from day to day and halve everyone's night.
- The author is warned before a cancellation holds a price, and covers any gap that it leaves. The school sees its held price wherever it's shown what joining would cost, and in the notice and mail about the cancellation, even if no time is free just then. Its invitations quote a newcomer's share.
- A dialog, a notice or a mail that names a visit's day gives its year.

### Confirming an edit
- When an edit changes a cost or the days, "Save changes" first shows what saving would do: each cost that changes, each day added or dropped, each school's time and price, what's owed and uncovered, both now and afterward, and each waiting pledge that would lapse. Any other edit saves at once, and one that would be refused is refused at once.
- If any price would fall, it gives the falls' total, and warns that putting the costs back won't undo them.
- If the edit lowers any cost, it names each pledge that would still have its day as one that may be committed, whatever its limit. It gives the total of those schools' shares if all of them joined, at the old costs and at the new, ignoring held prices, and warns that putting the costs back won't raise the price of a school that this books. It also gives the falls' total if all of them joined, which is the most that saving can bring. The other figures leave pledges out, and say so.
- Going back keeps what was typed. Nothing of the edit is saved before it's confirmed, not even its title.
- The figures stay as they are while the author looks. If any is out of date when the author confirms, nothing is saved, and the new ones are shown to confirm again. If the tour itself was edited in another tab, the form first shows that change, and saving again gives the new figures.

### Pledging
- A school that could commit to a time may pledge to it instead. It gives a limit, and a last day from today to the day before the visit. The dialog says that this can book the school without asking again.
- The dialog shows today's price, the price if all the other pledges were committed first, and the least, if each other free half-day were taken first. In the last two, the parts of the travel and of the night are each rounded up to a cent, so the school may then pay a cent or two less. Each counts a held price. A limit below the least is refused, in a change too, but a waiting pledge stays if the least rises past it.
- A waiting pledge owes nothing, changes no price, counts in none of the author's totals, and stops nobody from committing to its time.
- A school can change its pledge's limit, last day or time, which puts it last in the order. A change or a taking back is refused if the pledge has been changed since the screen showed it.
- Whenever some pledges could be committed together, the largest such group joins at once, even a group of one, in the order of its pledges. The rest are then tried again. An ordinary commitment or an edit goes through first, and may then bring a group in.
- A pledge lapses for good when its last day ends, another school books any of its time, its day is dropped or the tour is canceled. A school's own commitment replaces its pledge.
- A school sees its waiting pledge on the tour and in "Our visits". The tour tells it that its latest pledge has lapsed, until it pledges again or commits. A tour that it has only pledged to leaves "Our visits" when the pledge ends.

### Notices and mail
This is all that's sent about a tour. A tour shows each person their latest 200 notices. Mail can arrive out of order, so one that was held up ends with its reader's newer notices.

| When | Who gets a notice | Mailed | Limit |
|-|-|-|-|
| A visit is booked, by a commitment or a pledge | The school and the author | Yes | None |
| A visit is withdrawn or canceled | The school and the author | Unless they did it | None |
| Staff cancel a tour | The author | Yes | None |
| A price falls | The school, once for the whole fall, even if it joined in the same change | No | 100 |
| An edit raises any cost | Each school that was on the tour just before it, once, with the old and new amount of each cost that rose | No | 100 |
| A pledge lapses, unless its last day ended or its school was disabled | The school, with the reason | Yes | 100 |
| An edit changes the title, the area or what a visit is like | Each school that had a visit or a waiting pledge just before it, once, saying which changed | Yes | 50 |
| An author changes their name, mailing address or "How to pay you" | The school of each visit on their tours, even a canceled one, until 90 days after its last day. It says which changed, and to check with the author before paying, and quotes no contact details | Yes | 50 |

A limit is for one school on one tour, and stops both the notice and its mail. The 100 counts all of the school's notices there, of any kind. The 50 counts only those of the last two rows, together, so they count toward both limits.
