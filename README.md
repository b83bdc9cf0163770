# Share an Author

Neighboring schools share a visiting author's travel and lodging. An author posts a tour, and a librarian sees what each morning, afternoon or full day would cost, and commits at that price. It falls as other schools join, and never rises, even if the author cancels the visit and the school comes back for one that's no longer. If today's price is too high, a school can pledge the most that it can pay, and pledges are committed together as soon as they all fit. The author sees what each school owes and what's left uncovered, and confirms what new costs or days would do to those before they're saved. Each side gets the other's contact details, and a librarian can print a statement for the business office. [NOTES.md](NOTES.md) has the rules, and the questions that the brief leaves open.

It's a web page and its server, written in Stet. These need Node 22.15 or later, and some of the tests need Chromium.

    stet run --watch        # serves it at http://127.0.0.1:8081, and prints the mail that it would send
    stet test --scripts     # runs the tests
    stet prove              # proves the claims
    stet accept             # records the stored types, after they change

To try it, create an account with the code that's printed, say that you're an author, and post a tour. Then join as a librarian in a private window. Anyone can join. Admins give out roles, and can demote or disable each other.

## What's proved, and what's tested
A school's *share* is its fee, its part of the travel among all the schools, and its part of the night among that day's. src/fair.stet states that without any of the code that sets prices, and the proofs judge that code by it.

**Proved for every mutation,** and also checked on every change, in src/state.stet:
- A school is only added by its own account or its own pledge, for a day after today, on a tour that isn't canceled and whose author isn't listed as disabled. Its ceiling is its share at some point in that change, or the price of a visit that the author canceled, if that's lower and the new visit is no longer. Its price is the lower of that and its share once the change is over.
- When someone else's change commits a school, that's to the time that it pledged, at no more than its limit, and by its last day.
- Only its school makes or changes a pledge, and not while it or the author is listed as disabled. So nobody else can bring one back. Nobody else ends one either, unless it's committed or has a reason to lapse.
- No pledge is kept for a time that's booked, a day that's dropped, a tour that's canceled or a school that's on the tour. No two overlap, and no school has two on a tour.
- No group of pledges that could be committed is left waiting.
- When an author ends a visit without canceling the tour, its price is held for good. Nobody else can have a price held, and only an ended visit's can be.
- While a school is on a tour, its price never rises, and its ceiling and its time never change.
- When a school joins or the costs change, each price falls to its school's share if that's lower, and no further. Nothing else, such as a withdrawal, changes a price.
- No price is above its share, so the schools never pay more than the tour costs.
- No half-day or school is booked twice, a booked day stays on its tour, and a tour has each day once.
- Only its school, its author or staff can end a visit. A school can't withdraw once its day has begun, and nobody can end a visit after its day.
- Only its author or staff cancel a tour. That ends its visits from today on, and it stays canceled.
- Once a tour has ended or been canceled, its prices, visits, costs and days are final.
- Only its author changes a tour's listing, costs or days. Its time zone never changes, and no tour is erased.
- Nobody changes another's profile, only staff set another's name, and no notice is rewritten.

Some of these rest on the stored tours being sound, as `Tour.is_valid` and src/sound.stet define it. Rows that another release saved aren't proved to be, so the server checks them when it starts, and won't start on a bad one.

**Proved of the functions that decide and reply:**
- A commitment is refused exactly when it breaks a rule in NOTES.md: the account isn't a school's, the school is on the tour or has left it twice, the tour is missing or canceled, its author is listed as disabled, the time isn't offered, isn't free or has begun, or the price is above the accepted one. A school's withdrawal of its own visit, in time, is never refused. Neither proof rules out a panic or a failing disk. Counting the times that a school has left is only tested, and so is accepting a valid post, edit or cancellation.
- A commitment is never saved with a ceiling above the price that was sent as accepted, and its ceiling is its price before any group that it brings in. That the page sends the price it shows is only tested.
- A pledge that's accepted either waits with the time, limit and last day that were sent, or is committed to that time within that limit. Only a waiting pledge can be changed. Taking one back is refused exactly when it isn't waiting, removes it, and changes no visit or count of leavings. Disabling a school removes all of its pledges. Which pledges are accepted, their order, the dialog's three prices and what's said about a lapse are only tested.
- An edit of the costs or days is only saved with a confirmation that has the old and new costs, and just the days that it adds and drops. That's proved of every call of `save_tour`, though no store rule makes a later mutation use it. Unless the edit commits a pledge, the confirmation also has each visit's time and its old and new price, what's owed and uncovered before and after, and the falls' total, all to the cent. It only commits a pledge if the confirmation warned that it might. The schools' names, which pledges are listed, the most that prices could fall, and accepting a confirmation that's up to date are only tested. So is the page's sending one only when the author confirms.
- Only a tour's author gets an edit's figures, and no pledge's limit makes a difference to them. That's why they leave out the pledges that a cut would commit. They come from a query, which can't change the store. That looking sends nothing is only tested.
- The search for a group finds one that fits, and that has every other group that fits in it. Committing a group gives each school its share with the whole group on the tour, or its lower held price. That the group which is committed is the one that was found is only tested.
- Each offer in a schedule is what the school would commit at, counting its held price, or a newcomer's share if it's on the tour or has left twice. A school that opens its tour or its statement gets its saved price and ceiling. Which times are offered, the lines that make up a price, a tour's lowest price and the price "if a school takes each free half-day" are only tested.
- The shares add up to the tour's cost, to the cent, apart from travel or a night that has no school. Odd cents go by the order of the visits. Committing, withdrawing and changing the costs keep that order, but no store rule does.
- What an author is sent as uncovered on a tour's screen is the cost less what the schools owe, leaving out a canceled tour's empty nights. Its three reasons add up to it, and none is negative. The ledger has each visit's price, ceiling and gap, but the school and the day beside them are only tested. So are the amounts in notices, and in the list of one's own tours.
- A school's price, ceiling and held price make no difference to the reply or the refusal that anyone but it and the author gets for a tour's schedule, ledger, terms, an edit's figures, contacts, or their own visit or pledge (src/privacy.stet). Nor does a pledge's limit, for anyone but its school. The functions that find the two lists of tours wipe those figures. That the lists, the notices and the mutations give nothing else away is only tested, and so is hiding a pledge's last day. None of this keeps a price secret, since the costs and the schedule are usually enough to work it out. And whether a pledge waits says something of its limit, so an author who cuts the fee in small steps can find one by committing it.
- A tour's contacts go to no school while its author is listed as disabled. Only one function can disable or enable an account, and it updates that list. Listing the accounts that an earlier release disabled is only tested, and so is marking a tour "Suspended" and offering no times.
- Only two functions can open the private rows that hold contact details and notices. One opens a row for its owner, and the other opens contact details for an author and a school on their tour. That each query tells them who is really asking is only tested.

The proofs assume that Stet's store works as it says, and that sign-in finds the right user. Every deadline goes by today's date in the tour's zone, and working that out is only tested.

**Checked whenever a visit is made or read:** its price isn't above its ceiling.

**Checked whenever the list of disabled accounts changes:** the changed rows agree with the accounts.

**Only tested:** everything else, including the page and the mail.
- Quotes, ceilings and prices are compared with a plain model over random histories. So is the whole server, with what it accepts, leaves uncovered and shows for an edit, through pledges, held prices, disabled accounts, deadlines and restarts. The model finds a group by trying every one.
- Each of the store's rules is broken on purpose, and has to be the one that refuses.
- For a price and a ceiling, a held price, a pledge's limit and last day, a school's and a disabled author's phone number, and an email address, a scene is played twice with different secrets, and outsiders have to be sent the same bytes.
- An author and a school repeat posts, commitments, pledges, changes of costs and cancellations, and the store has to stop growing. Nothing limits how many accounts one person has.
- With the mail relay slow or down, no mail may end on older news than the one before it.
- The calendar has to offer the days that the server takes, in every zone, and the longest texts have to fit a phone.
- Scenes run the real page and server through old screens, races, lost replies and crashes.

## Reading the code
- src/plan.stet divides the costs and keeps the guarantee, and src/coverage.stet works out what's left to the author.
- src/group.stet finds the pledges that can be committed together, src/tour.stet lapses them, and src/pledging.stet makes them.
- src/posting.stet posts and edits a tour, and src/preview.stet works out what an edit would do.
- src/fair.stet, src/sound.stet and src/tour_rules.stet say what that code has to do, and src/proofs/ has the lemmas.
- src/state.stet has what's saved and its rules, and src/access.stet says who may see and do what. src/routes.stet lists the files of queries and mutations.
- site/src/app.stet lists the screens, and share/ has what both sides use.

The page uses Stet's look, icons, dialogs, toasts and data table. The schedule is a list of tiles and not a data table, since a full day spans both halves and there's nothing to sort. The pledges in an edit's dialog are a plain list, since each is just a school and its time. We left out tabs, so that a tour's schedule and prices can be watched together. Stet has no calendar here, so the one for picking days is our own, and a pledge's last day is the browser's date field.

## Putting it online
Stet's pages are experimental, and `stet doc KNOWN.pages` lists their known bugs.

For a hosting service, run `stet release --verify --target x86_64-linux-gnu` and then `stet deploy docker`, which adds a Dockerfile and out/backup. Ship everything in out/, and give it these settings. `stet doc DEPLOY BACKUPS` has the rest.
- HOST=0.0.0.0 serves other machines, and PORT is 8080 by default. HOSTS lists the names that people call it by, separated by commas, such as notes.example.com or a router's nas.lan or nas.fritz.box. The server refuses any other, apart from an address or a local name such as localhost.
- STET_BEHIND_PROXY=https says that a proxy in front of it handles TLS. With no proxy, as on a local network, set it to `none`. Passwords and cookies then travel unencrypted.
- DATA is the folder that it saves in, which has to be on a disk that lasts. After the first start, set DATA_THERE=1, so that it won't start empty if that disk is missing. Back it up with `out/backup --from FOLDER --to NEW_FOLDER`, and never with cp.
- ADMIN_EMAIL and ADMIN_PASSWORD add an admin. Use an address that's yours, since its mail can reset the password. If no admin can sign in, a new address adds another.
- SMTP is the mail relay's HOST:PORT, and SMTP_LOGIN is user:password@HOST if it needs a login. MAIL_FROM is the sender's address, and SITE_URL is where a mail's links lead.
