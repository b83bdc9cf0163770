# Share an Author

Neighboring schools share a visiting author's travel and lodging. An author posts a tour, and a librarian sees what each morning, afternoon or full day would cost, and commits at that price. It falls as other schools join, and never rises. The author sees what each school owes and what's left uncovered. Each side gets the other's contact details, and a librarian can print a statement for the business office. [NOTES.md](NOTES.md) has the rules, and the questions that the brief leaves open.

It's a web page and its server, written in Stet. These need Node 22.15 or later, and some of the tests need Chromium.

    stet run --watch        # serves it at http://127.0.0.1:8081, and prints the mail that it would send
    stet test --scripts     # runs the tests
    stet prove              # proves the claims
    stet accept             # records the stored types, after they change

To try it, create an account with the code that's printed, say that you're an author, and post a tour. Then join as a librarian in a private window. Anyone can join. Admins give out roles, and can demote or disable each other.

## What's proved, and what's tested
**Proved for every mutation,** in `State.rules`:
- While a school is on a tour, its price never rises, and its ceiling and its time never change.
- A school is only added by its own account, with that moment's quote as its ceiling, for a day after today, on a tour that isn't canceled. Working out the quote and today's date is only tested.
- Only its school, its author or staff can end a visit.
- Only its author changes a tour's listing, costs or days, and no tour is erased.

**Proved of the functions that decide:**
- A commitment is never saved with a ceiling above the price that was sent as accepted. That the page sends the price it shows is only tested.
- `Plan.commit` accepts a school exactly when its time is offered and free, it isn't on the tour already, and the quote is no higher than it accepted. The checks of the account and the date that come first are separate.
- `Plan.withdraw` leaves every other school's visit and price as they were.
- When one cost is divided, the parts add up to it, and each is within a cent of even. Which schools divide which cost is only tested.
- Only two functions can open the private rows that hold contact details and notices. One opens a row for its owner, and the other opens contact details for an author and a school on their tour. That each query tells them who is really asking is only tested.

The proofs assume that Stet's store works as it says.

**Checked on every change,** which is refused otherwise: no price is above its ceiling, no half-day or school is booked twice, the schools never pay more than the tour costs, nobody changes another's profile, and no notice is rewritten.

**Only tested:** everything else, including the page and the mail. Prices are compared with a plain model over random histories. Scenes run the real page and server through old screens, races, lost replies, crashes and deadlines.

## Reading the code
- src/plan.stet divides the costs and keeps the guarantee, and src/coverage.stet works out what's left to the author.
- src/state.stet has what's saved and its rules, and src/access.stet says who may see and do what. src/routes.stet lists the files of queries and mutations.
- site/src/app.stet lists the screens, and share/ has what both sides use.

The page uses Stet's look, icons, dialogs, toasts and data table. The schedule is a list of tiles and not a data table, since a full day spans both halves and there's nothing to sort. We left out tabs, so that a tour's schedule and prices can be watched together. Stet has no calendar here, so the one for picking days is our own.

## Putting it online
Stet's pages are experimental, and `stet doc KNOWN.pages` lists their known bugs.

For a hosting service, run `stet release --verify --target x86_64-linux-gnu` and then `stet deploy docker`, which adds a Dockerfile and out/backup. Ship everything in out/, and give it these settings. `stet doc DEPLOY BACKUPS` has the rest.
- HOST=0.0.0.0 serves other machines, and PORT is 8080 by default. HOSTS lists the names that people call it by, separated by commas, such as notes.example.com or a router's nas.lan or nas.fritz.box. The server refuses any other, apart from an address or a local name such as localhost.
- STET_BEHIND_PROXY=https says that a proxy in front of it handles TLS. With no proxy, as on a local network, set it to `none`. Passwords and cookies then travel unencrypted.
- DATA is the folder that it saves in, which has to be on a disk that lasts. After the first start, set DATA_THERE=1, so that it won't start empty if that disk is missing. Back it up with `out/backup --from FOLDER --to NEW_FOLDER`, and never with cp.
- ADMIN_EMAIL and ADMIN_PASSWORD add an admin. Use an address that's yours, since its mail can reset the password. If no admin can sign in, a new address adds another.
- SMTP is the mail relay's HOST:PORT, and SMTP_LOGIN is user:password@HOST if it needs a login. MAIL_FROM is the sender's address, and SITE_URL is where a mail's links lead.
