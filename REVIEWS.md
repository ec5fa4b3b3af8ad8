# Reviews

## 2027-01-09, after final costs
I found two bugs, which do the same harm, and no wrong amount, leak, lost data or panic. The examples use the ticket's Swan Lake, with the tutus approved.

**What I tried,** on the built server, in Chromium and in scenes:
- Final costs: odd amounts, eight at once, a stranger's and a representative's, a stale or hidden screen, a lost or repeated request, and a repeat after the server was killed.
- Forms: one answer changed in two tabs, a price or the partners changed under an open form, control characters, the year 9999, deadlines as the clocks change, a German browser, and a phone with 300-character notes.
- The largest production: 12 partners and 500 additions of ten billion, with the longest texts, new percentages, final costs, a call and a restart. The totals were exact, no call that I timed took 0.2 s, and the overview opened in about 4 s.
- The 30 days' warning, under a flood, an outage and 200 productions at once.

### Bugs
1. **A manager can crowd out the 30 days' warning, and take a representative's place without their being mailed.**
   - Input: Mia starts a second production, with herself as a representative, and proposes an addition there. By script, she saves a change of that representative 6,300 times, which took 82 s. In Swan Lake she then names herself for Ballet Boreal, and waits 30 days.
   - Right: Bo is mailed, even if late, or else he doesn't lose his place. The payments ticket gave this mail its own limits "so other mail can't crowd it out". NOTES.md does give it a limit of 6,000 waiting, but here the 6,000 are to someone else, about changes that have already ended.
   - Seen: Bo got no mail in the 30 days. Mia put the change into effect, and a $60,000 refund to Boreal then counted on her word alone. Bo could only have known by signing in.
2. **After a long mail outage, that warning is never sent, and the representative is still replaced.**
   - Input: the mail relay is down when Mia names herself for Ballet Boreal. It's back four days later.
   - Right: Bo is mailed then, with 26 days left to refuse. NOTES.md says that he's mailed whenever his consent is needed, and names no exception for an outage.
   - Seen: he got no mail, and Mia replaced him on day 30. After an outage of two days, he was mailed.

### For the owner to decide
I saw each of these. They follow from NOTES.md or README.md, but could hurt someone.
1. **An invoice above the price can't be recorded,** though the ticket allows any amount (the open question in NOTES.md). $8,100 for the tutus was refused even with both limits at $8,000. After reopening, Boreal declined the tutus that it had backed, and Aurora paid all $8,100.
2. **The manager can change the percentages while the first payment waits.** Cy entered $40,000. Mia raised City Dance from 20% to 90%, and then confirmed it. City Dance owed another $140,000, and Cy was neither asked nor mailed.
3. **A disabled account misses the 30 days' warning for good.** An admin disabled Bo for the minute in which Mia asked to replace him. He was never mailed, and lost his place on day 30. A manager who is also staff could do both.
4. **The manager can commit a company whose address has no account.** Mia named herself for it, backed an $8,000 addition and approved it, with nobody's consent.
5. **A representative can stop their company's payments from ever being recorded.** After one payment, Cy entered 199 refunds of a cent. Mia's next payment from City Dance was refused, since it had 200 entries.
6. **A company that's typed over another inherits its turns.** Delta Dance replaced City Dance and got its May turn, though a company with a turn can't be removed. Delta's representative also sees "City Dance", marked "You", beside the old decline.
7. **A stranger can mail someone 100 times at once,** counting the warnings, where README.md says 50.
