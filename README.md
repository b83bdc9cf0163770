# Share an Author

Share an Author lets neighboring schools split the cost of a visiting author. It's a web page and its server, written in Stet.

An author posts a tour, with a travel cost, a nightly lodging cost and a fee for each half-day visit. A librarian sees what a morning, an afternoon or a full day would cost, and commits their school at that price. The price falls as other schools join, and it never rises. The author sees what each school owes, and covers whatever is left. The two sides get each other's contact details, and a librarian can print a statement for the business office.

If today's price is too high, a school can *pledge* the most that it can pay. Pledges are committed together as soon as they all fit.

[SPEC.md](SPEC.md) is the owner's brief, and [NOTES.md](NOTES.md) has the rules.

## Trying it
You need Stet, and Node 22.15 or later. Start the server from this folder:

    stet run --watch

It prints each mail instead of sending it. Open http://127.0.0.1:8081, and play three people in turn.

1. **Join as Ada.** Choose "Create an account", enter ada@example.com, a name and an uncommon password of at least 8 characters, and choose "Join". Enter the code that the server prints, and choose "Join" again.
2. **Say that she's an author.** Choose "Tell us who you are" and then "I'm an author". Enter a name and a town, and choose "Save profile".
3. **Post a tour.** Choose "Post a tour", enter a title and an area, and tick any two days that the calendar offers. Enter 400 as the fee, 600 for travel and 150 for lodging, and choose "Post tour". It shows **$900** left uncovered, which is the travel and both nights.
4. **Commit a school.** Sign out, and join as oak@example.com. This time choose "I'm a school librarian", and call the school Oak School. Open the tour, pick the first morning, and choose "Commit at **$1,150**". That's the fee, all of the travel and the whole night.
5. **Commit a second school.** Sign out, and join in the same way as elm@example.com, for Elm School. Pick that day's afternoon, and choose "Commit at **$775**". That's the fee, half of the travel and half of the night.
6. **See the first price fall.** Sign out, sign in as oak@example.com, and open the tour. Oak now owes **$775** too, and is told "Elm School joined, so your price fell by $375."

If you sign in as Ada again, the tour shows that the schools owe her **$1,550**, and that the empty night leaves **$150** uncovered.

These commands check the program. Some of the tests need Chromium.

    stet test --scripts     # runs the tests
    stet prove              # proves the claims
    stet accept             # records the stored types, after they change

## Limits
- **Nobody vouches for a school,** or for an author. Anyone with an email address can be either. Extra accounts that join a tour and withdraw lower a price for good, at the author's cost.
- **A pledge can leave almost no time to withdraw.** If its last day is the eve of its visit, it can book a school minutes before withdrawals close at midnight.
- **A tour is in one of seven US time zones.** A new tour starts as Eastern if the browser's zone isn't one of the seven, and a posted tour's zone can't be changed.
- **Pledging the least only fills a tour if each half-day has its own school.** The least is the lowest limit that a pledge may have. A full-day pledge leaves fewer schools to share the travel, so pledges at the least can cover every half-day and still all wait.
- **An edit's figures never say which pledges it would commit.** An author confirms what new costs or days would do before they're saved. For a cut, that only gives what the pledges' shares would total if they all joined.
- **A school is told of at most 50 changes to what it's buying or whom it pays** on one tour, however many other notices it has there.
- **Any admin can demote or disable another.** Admins also give out the roles.

## What's proved, and what's tested
In short, it's proved that the server divides the costs as the brief says, never raises a school's price, and never commits a school above the price or the limit that it accepted. The page, the wording of notices and mail, and working out today's date are only tested. The rest of this section says just where that line is.

A school's *share* is its fee, its part of the travel among all the schools, and its part of the night among that day's. Its *ceiling* is the price that it committed at. When an author cancels a visit, its price is *held*, in case the school comes back. src/fair.stet states shares without any of the code that sets prices, and the proofs judge that code by it.

These limits apply to all the proofs:
- They're about the server. What the page shows and sends is only tested, such as that it sends the price on the screen, and only confirms an edit when the author does.
- Every deadline goes by today's date in the tour's zone, and working that out is only tested.
- "Disabled" means that the account is on the app's own list of disabled accounts. Only one function can disable or enable an account, and it's proved to update that list. Listing those that an earlier release disabled is only tested.
- They assume that Stet's store works as it says, and that sign-in finds the right user. They don't rule out a panic or a failing disk.
- Some assume that the saved tours are sound, as `Tour.is_valid` defines it. The server checks that when it starts, and won't start on a bad one.

### Proved of every change
These are also checked on every change, in src/state.stet.

**Prices**
- While a school is on a tour, its price never rises, and its ceiling and its time never change.
- When a school joins or the costs change, each price falls to its school's share if that's lower, and no further. Nothing else, such as a withdrawal, changes a price.
- No price is above its share, so the schools never pay more than the tour costs.
- A new school's ceiling is a share that it had as it joined, or its held price if that's lower and the new visit isn't longer. If more schools join in the same change, its price falls as anyone's does.
- When an author cancels a visit, and not the whole tour, its price is held for good. No other price is held.

**Visits and tours**
- A school only joins by its own account or its own pledge, for a day after today. It can't join a canceled tour, or a disabled author's.
- No half-day or school is booked twice, a booked day stays on its tour, and a tour has each day once.
- Only its school, its author or staff can end a visit. A school can't withdraw once its day has begun, and nobody can end a visit after its day.
- Only its author or staff cancel a tour. That ends its visits from today on, and it stays canceled.
- Once a tour has ended or been canceled, its prices, visits, costs and days are final.
- Only its author changes a tour's listing, costs or days. Its time zone never changes, and no tour is erased.
- Nobody changes another's profile, only staff set another's name, and no notice is rewritten.

**Pledges**
- When someone else's change commits a school, that's to the time that it pledged, at no more than its limit, and by its last day.
- Only its school makes or changes a pledge, and not while it or the author is disabled. Nobody else can end one, unless it's committed or has a reason to lapse.
- No pledge is kept for a time that's booked, a day that's dropped, a tour that's canceled or a school that's on the tour. No two overlap, and no school has two on a tour.
- No group of pledges that could be committed is left waiting.

### Proved of particular calls
A call that's added later would need proofs of its own.

**Committing and withdrawing**
- A commitment is refused exactly when the account isn't a school's, the school is on the tour or has left it twice, the tour is missing or canceled, its author is disabled, the time isn't offered, isn't free or has begun, or the price is above the accepted one.
- Its ceiling is never above the accepted price. It's the price of joining alone, before any pledges that follow it in.
- A school that withdraws its own visit in time is never refused.
- *Only tested:* counting the times that a school has left, and accepting a valid post, edit or cancellation.

**Pledging**
- An accepted pledge either waits on the terms that were sent, or is committed to that time within that limit.
- Only a waiting pledge can be changed or taken back. Its school can always take it back, which changes no visit and doesn't count as leaving.
- Disabling a school removes all of its pledges.
- The search for pledges that fit together finds the largest group. Committing a group gives each school its share with the whole group on the tour, or its lower held price.
- The function that gives a dialog's second and third prices never goes above today's price. As a limit, its answer is enough wherever the school comes in a group, if that has at least as many other schools as it was asked about, in all and on that day.
- *Only tested:* that the group which is committed is the one that was found, which pledges are accepted, their order, and what's said about a lapse. So are the schools that each of a dialog's prices counts, that those prices are no higher than they should be, and that pledging the least for every half-day commits them all.

**Confirming an edit**
- New costs or days are only saved with a confirmation that has the old and new costs, and just the days that are added and dropped.
- If the edit commits no pledge, it saves the amounts that were confirmed, to the cent: each visit's old and new price, what's owed, what's uncovered and the falls' total.
- **If it commits a pledge, the saved amounts aren't the ones that were confirmed,** since what's owed and uncovered leave that school out. Of that, it's only proved that the confirmation named at least one pledge as possibly joining.
- Only a tour's author gets an edit's figures, and looking at them saves nothing.
- *Only tested:* that the right schools and pledges are named, the total of those pledges' shares, the most that prices could fall, that an up-to-date confirmation is accepted, and that looking sends no mail.

**Mail**
- `saving.save_tour` queues a mail to each school whose visit someone else has called off, however many notices it has. A queued mail only counts as done once the relay has taken it, whoever is disabled.
- **That doesn't say that it arrives.** A mail is given up, and that's logged, if the relay refuses it or stays down for three days.
- *Only tested:* that every call which ends a visit saves through that function, a mail's address and words, every other notice and mail, and the limit of 50.

**The amounts that people are sent**
- Each offer in a schedule is what the school would commit at, counting its held price. A school that's on the tour, or has left twice, gets a newcomer's share.
- A school that opens its tour or its statement gets its saved price and ceiling. The author gets each visit's price, ceiling and gap.
- The shares add up to the tour's cost, to the cent, apart from travel or a night that has no school. The schools that committed first pay the odd cents.
- What's uncovered on the author's screen for a tour is its cost less what the schools owe, leaving out a canceled tour's empty nights. The three reasons given add up to that, and none is negative.
- *Only tested:* which times are offered, marking a tour "Suspended", the lines that make up a price, a tour's lowest price, the price "if a school takes each free half-day", the school and day beside each of the author's amounts, and the amounts in notices and in the list of one's own tours.

**Privacy**
- What you're sent about one tour doesn't depend on a school's price, ceiling or held price, unless you're that school or the author. Nor does it depend on a pledge's limit, unless it's your own. That covers the schedule, the author's totals, the terms, an edit's figures, the contacts, and your own visit or pledge (src/privacy.stet). The two lists of tours start from tours with those amounts wiped.
- **That doesn't keep them secret.** The costs and the schedule are usually enough to work out a price. And an author can find a pledge's limit by cutting the fee in small steps until it's committed.
- Only two functions can open contact details or notices. One gives people their own. The other passes contact details between an author and a school on their tour, and gives no school those of a disabled author.
- *Only tested:* that each query tells those two functions who is really asking and about which tour, hiding a pledge's last day, and that the lists, the notices and the replies to changes give nothing else away.

### Not proved
**Checked whenever a visit is made or read:** its price isn't above its ceiling.

**Checked whenever the list of disabled accounts changes:** the changed rows agree with the accounts.

**Only tested:** everything else, including the page and the mail.
- Quotes, ceilings and prices are compared with a plain model over random histories. So is the whole server, with what it accepts, leaves uncovered and shows for an edit, through pledges, held prices, disabled accounts, deadlines and restarts. The model finds a group by trying every one.
- Each of the store's rules is broken on purpose, and has to be the one that refuses.
- For a price and a ceiling, a held price, a pledge's limit and last day, a school's and a disabled author's phone number, and an email address, a scene is played twice with different secrets, and outsiders have to be sent the same bytes.
- An author and a school repeat posts, commitments, pledges, edits of tours and profiles, and cancellations, and the store has to stop growing. Nothing limits how many accounts one person has.
- After random changes to a listing or a profile, each school has to be told of just what differs on its screens.
- With the mail relay slow or down, no mail may end on older news than the one before it.
- The calendar has to offer the days that the server takes, in every zone, and the longest texts have to fit a phone.
- After random typing and picking, a tour's form has to come back whole from a reload, or Back and Forward.
- Scenes run the real page and server through old screens, races, lost replies and crashes.

## Reading the code
- src/plan.stet divides the costs and keeps the guarantee, and src/coverage.stet works out what's left to the author.
- src/visits.stet commits and withdraws a school, and src/canceling.stet calls off a visit or a tour.
- src/group.stet finds the pledges that can be committed together, src/tour.stet lapses them, and src/pledging.stet makes them.
- src/posting.stet posts and edits a tour, and src/preview.stet works out what an edit would do.
- src/saving.stet saves every change to a tour. src/announcing.stet works out who is told what, src/telling.stet saves those notices within their limits, and src/notice_mail.stet mails them.
- src/fair.stet, src/sound.stet and src/tour_rules.stet say what that code has to do, and src/proofs/ has the lemmas.
- src/state.stet has what's saved and its rules, and src/access.stet says who may see and do what. src/routes.stet lists the files of queries and mutations.
- site/src/app.stet lists the screens, and share/ has what both sides use.

A server file's tests are beside it, in a .tests file of the same name. Their scenes test the page too.
- src/testing/ has what the tests share: plain values in samples.tests, people in users.tests, and tours, steps and what people see in scenes.tests.
- src/model/ has the plain model: the prices in prices.tests, and the whole server, with its random histories, in server.tests.
- src/store_growth.tests tries to fill the store, and src/readme.tests follows the example above.

The page uses Stet's look, icons, dialogs, toasts, drafts and data table. The schedule is a list of tiles and not a data table, since a full day spans both halves and there's nothing to sort. The pledges in an edit's dialog are a plain list, since each is just a school and its time. We left out tabs, so that a tour's schedule and prices can be watched together. Stet has no calendar here, so the one for picking days is our own, and a pledge's last day is the browser's date field.

## Putting it online
Stet's pages are experimental, and `stet doc KNOWN.pages` lists their known bugs.

For a hosting service, run `stet release --verify --target x86_64-linux-gnu` and then `stet deploy docker`, which adds a Dockerfile and out/backup. Ship everything in out/, and give it these settings. `stet doc DEPLOY BACKUPS` has the rest.
- HOST=0.0.0.0 serves other machines, and PORT is 8080 by default. HOSTS lists the names that people call it by, separated by commas, such as notes.example.com or a router's nas.lan or nas.fritz.box. The server refuses any other, apart from an address or a local name such as localhost.
- STET_BEHIND_PROXY=https says that a proxy in front of it handles TLS. With no proxy, as on a local network, set it to `none`. Passwords and cookies then travel unencrypted.
- DATA is the folder that it saves in, which has to be on a disk that lasts. After the first start, set DATA_THERE=1, so that it won't start empty if that disk is missing. Back it up with `out/backup --from FOLDER --to NEW_FOLDER`, and never with cp.
- ADMIN_EMAIL and ADMIN_PASSWORD add an admin. Use an address that's yours, since its mail can reset the password. If no admin can sign in, a new address adds another.
- SMTP is the mail relay's HOST:PORT, and SMTP_LOGIN is user:password@HOST if it needs a login. MAIL_FROM is the sender's address, and SITE_URL is where a mail's links lead.
