# Reviews

## 2027-01-08, of 3f22fb4
**No bug found.** Some known gaps can hurt a user, and they're listed below for the owner.

### What I tried
- **Money.** 6,000 random steps on the built server, against a model of my own: commitments, pledges, withdrawals, canceled visits and edits, with costs from $0 to $100,000. Each price, refusal and uncovered amount agreed, and so did the figures for 1,045 edits. No fall was above the "up to" amount.
- **The edit's dialog,** in Chromium at phone and desktop widths: double clicks, a held Enter key, a slow or dead network, an ended session, an edit in another tab, Back and reload, 16 ways of typing an amount, and school names with emoji, markup and control characters.
- **Old screens.** Committing, changing a pledge, and canceling a visit or a tour, each after someone else's change.
- **The server.** Strangers, a repeated confirmation, 40 races between a confirmation and two schools, and `kill -9` between looking and confirming. Invitations to disabled and existing accounts. A mail relay that deferred one address, refused another and then went down.
- **Dates.** Midnight after the clocks change, the two-year limit, confirming after an added day has begun or the tour has ended, and canceling partway through.
- **Size.** 200 tours of 20 days, and 40 pledges committed as one group. The calls that I timed took under 20 ms.

### For the owner to decide
The worst comes first. Each is on a tour of April 5 and 6, with $600 of travel, $150 a night and a $400 fee.

1. **The ticket's $1,080 slip still gets through if the three schools have pledged.** This is the open question in NOTES.md. Oak and Elm pledge $625 for Monday's halves, and Ash $700 for Tuesday morning. The author types a fee of $40. The dialog names the pledges as ones that may be committed, but says "No school is on this tour", owed "$0 → $0" and uncovered "$900 → $900". It gives no amount at risk, and doesn't say that saving can't be undone. Confirming books them at $315, $315 and $390, and putting the fee back leaves $1,080 uncovered. The ticket asks for the figures just after saving, which are $1,020 owed and $0 uncovered.
2. **Extra accounts lower a school's price for good, at the author's cost.** Oak commits at $1,150. Three other accounts take the free half-days, and withdraw at no charge. Oak then owes $625, and the author covers the other $525. While it's on the tour, such an account also gets the author's contact details. Nothing checks that an account is a real school.
3. **An author can get the most out of a pledge.** Oak pledges $1,000 on an empty tour. The author confirms cuts of $10 at a time, and at a fee of $250, Oak is booked at exactly its limit. With no other school on the tour, the search costs the author nothing.
4. **A rise in costs can leave a pledge hopeless, and nobody is told.** With Oak, Elm and Ash booked, the author adds Wednesday, and Fir pledges $600 for its morning. The author raises the fee to $900. The dialog doesn't mention Fir, Fir gets no notice, and its pledge goes on waiting.
5. **Two pledges can stop all others.** Two schools each pledge the least, $1,150, for a full day. They wait and owe nothing, and every half-day is then closed to other pledges, though a school can still commit.
6. **After 100 notices, a school isn't told that its pledge has lapsed.** The author raises the fee by a cent 100 times while Oak is on the tour. Oak withdraws and pledges to Tuesday, and the author drops that day. Oak gets no notice, and only the tour's screen shows the lapse.
7. **One author can fill the first screen.** One account posted 200 tours that start on April 1, which pushed every later tour off the list of 60. Search still finds them.
8. **Reloading, or the browser's Back, while the dialog is open resets the form.** The typed text is quoted in a notice, and the picked days are lost. With the dialog closed, both come back.
9. **A tour that's canceled before its first day shows $600 uncovered,** for travel that didn't happen.
