# Reviews

## 2027-01-08, of 3f22fb4
**No bug found.** Some known gaps can hurt a user, and they're listed below for the owner.

### What I tried
- **Money.** 6,000 random steps on the built server, against a model of my own: commitments, pledges, withdrawals, canceled visits and edits, with costs from $0 to $100,000. Each price, refusal and uncovered amount agreed, and so did the figures for 1,045 edits. No fall was above the "up to" amount.
- **The edit's dialog,** in Chromium at phone and desktop widths: double clicks, a held Enter key, a slow or dead network, an ended session, an edit in another tab, Back and reload, 16 ways of typing an amount, and school names with emoji, markup and control characters.
- **Old screens.** Committing, changing a pledge, and canceling a visit or a tour, each after someone else's change.
- **The server.** Strangers, a repeated confirmation, 40 races between a confirmation and two schools, and `kill -9` between looking and confirming. Invitations to disabled and existing accounts. A mail relay that deferred one address, refused another and then went down.
- **Dates.** Midnight after the clocks change, the two-year limit, confirming after an added day has begun or the tour has ended, and canceling partway through.
- **Size.** 200 tours of 20 days, and 40 pledges committed as one group. The calls that I timed took under 20 ms.

### For the owner to decide
The worst comes first. Each is on a tour of April 5 and 6, with $600 of travel, $150 a night and a $400 fee.

1. **The ticket's $1,080 slip still gets through if the three schools have pledged.** This is the open question in NOTES.md. Oak and Elm pledge $625 for Monday's halves, and Ash $700 for Tuesday morning. The author types a fee of $40. The dialog names the pledges as ones that may be committed, but says "No school is on this tour", owed "$0 → $0" and uncovered "$900 → $900". It gives no amount at risk, and doesn't say that saving can't be undone. Confirming books them at $315, $315 and $390, and putting the fee back leaves $1,080 uncovered. The ticket asks for the figures just after saving, which are $1,020 owed and $0 uncovered.
2. **Extra accounts lower a school's price for good, at the author's cost.** Oak commits at $1,150. Three other accounts take the free half-days, and withdraw at no charge. Oak then owes $625, and the author covers the other $525. While it's on the tour, such an account also gets the author's contact details. Nothing checks that an account is a real school.
3. **An author can get the most out of a pledge.** Oak pledges $1,000 on an empty tour. The author confirms cuts of $10 at a time, and at a fee of $250, Oak is booked at exactly its limit. With no other school on the tour, the search costs the author nothing.
4. **A rise in costs can leave a pledge hopeless, and nobody is told.** With Oak, Elm and Ash booked, the author adds Wednesday, and Fir pledges $600 for its morning. The author raises the fee to $900. The dialog doesn't mention Fir, Fir gets no notice, and its pledge goes on waiting.
5. **Two pledges can stop all others.** Two schools each pledge the least, $1,150, for a full day. They wait and owe nothing, and every half-day is then closed to other pledges, though a school can still commit.
6. **After 100 notices, a school isn't told that its pledge has lapsed.** The author raises the fee by a cent 100 times while Oak is on the tour. Oak withdraws and pledges to Tuesday, and the author drops that day. Oak gets no notice, and only the tour's screen shows the lapse.
7. **One author can fill the first screen.** One account posted 200 tours that start on April 1, which pushed every later tour off the list of 60. Search still finds them.
8. **Reloading, or the browser's Back, while the dialog is open resets the form.** The typed text is quoted in a notice, and the picked days are lost. With the dialog closed, both come back.
9. **A tour that's canceled before its first day shows $600 uncovered,** for travel that didn't happen.

## 2027-01-08, of f2671fb
**One bug found,** in the mail, and none in the money. This review looked where the one above didn't, and its gaps still stand. Unless a case says otherwise, it's on a tour of April 5 and 6, with $600 of travel, $150 a night and a $400 fee.

### Bug: a disabled school is never mailed that its visit is canceled, though the author is promised that it "will be told"
- **Input.** Oak commits to Monday morning, and staff disable Oak. The author cancels Oak's visit, and staff then enable Oak again.
- **The right answer.** Oak gets an email. NOTES.md says that a disabled school keeps its visits, and that when one side calls a visit off, the other gets an email, with no exception. Oak can't sign in while it's disabled, so it has no other way to hear. If you don't want disabled accounts mailed, the author has to be told that instead, and NOTES.md has to say so.
- **What it did.** The dialog said "The school will be told", and nothing on the author's screen showed that Oak was disabled. No mail was sent, then or once Oak was enabled. Oak only finds out by signing in afterward, so it may be expecting an author who isn't coming.
- **It goes the other way too.** Oak withdraws while the author is disabled, which NOTES.md allows. The author gets no mail, even once enabled.

### What I tried
- **Upgrades.** Data from three earlier releases (b356dac, e0f735f and 493bb11), killed and then opened by this one, with canceled visits, disabled accounts, a waiting pledge and a deferred mail.
- **The store.** A second server on the same folder, a file cut short and a damaged one. The server refused to start on each.
- **Accounts.** Joining from a tour's link, joining with an invited or taken address, a reset link used twice or after being disabled, staff acting on an invited admin, and another person signing in on the same browser.
- **Screens, in Chromium.** The pledge dialog while others commit and edit, 11 ways of typing a limit, reloading the form for a new tour, and printing a statement from dark mode. With 39 schools, sorting the author's table, and canceling a visit while its rows move.
- **Text.** Markup in the pages that the server draws, control characters and lone dots in mail, unusual email addresses, accents in a search, and the years 0 and 9999.
- **Size.** After 39 schools committed at once, each one's notices were in order. With 5,000 tours, the list took 0.12 s, and a search for 200 spaces took 2.5 s.
- **Not tried:** backups, since `stet deploy docker` doesn't run in this copy of Stet.

### For the owner to decide
The worst comes first.

1. **An author can change what a school is paying for, and nobody is told.** Oak commits and Elm pledges to "In person, three assemblies". The author changes that to "Ten minutes by video", and also changes the title, the area, their own name and "How to pay you". Neither school gets a notice or a mail. Oak's statement shows the new name and payment details, and Elm's pledge is then booked at $750.
2. **A pledge can book a school with no time left to withdraw.** Its last day is the eve of the visit, unless the librarian changes that. Elm pledges $800, and the author's cut books it at 11:58 pm on that eve. Three minutes later, Elm is refused a withdrawal and owes $800. The pledge dialog doesn't warn of this.
3. **Pledges at the price that their dialog shows can all wait over an odd cent.** On three days with $500 of travel, six schools take the six half-days, and each pledges the least, $558.33. Each dialog then says "If all the other pledges are committed first: $558.33", but none is committed, since the first two would owe $558.34. Nothing says why. If those two raise their limits to $600, that puts them last, and all six still wait.
4. **Dropping a tour's last future day ends it for good, with no warning.** On March 4, a tour has March 2, which was booked, and March 9, which is free. The author drops March 9, meaning to add another day later. The dialog shows only that day and uncovered "$150 → $0". The tour is then "Ended", and adding March 16 is refused.
5. **One click on "Disable" ends a school's pledges, and nothing asks first.** Enabling it again doesn't bring them back. The school gets no notice or mail, and the tour leaves "Our visits".
6. **A new tour starts as Eastern for some western authors.** That happens if the browser's zone is America/Boise, America/Juneau or America/Indiana/Knox. The form shows it, but it can't be corrected after posting, and it moves every deadline by one to four hours.
7. **Reloading the form for a new tour empties it, once the calendar has been turned to another month.** The typed text is quoted in a notice, and the days and the zone are lost. This is like gap 8 above, but needs no dialog.
