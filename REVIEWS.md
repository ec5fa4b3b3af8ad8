# Reviews

## 2027-01-09, after final costs
I found two bugs, which do the same harm, and no wrong amount, leak, lost data or panic. The examples use the ticket's Swan Lake, with the tutus approved.

**What I tried,** on the built server, in Chromium and in scenes:
- Final costs: odd amounts, eight at once, a stranger's and a representative's, a stale or hidden screen, a lost or repeated request, and a repeat after the server was killed.
- Forms: one answer changed in two tabs, a price or the partners changed under an open form, control characters, the year 9999, deadlines as the clocks change, a German browser, and a phone with 300-character notes.
- The largest production: 12 partners and 500 additions of ten billion, with the longest texts, new percentages, final costs, a call and a restart. The totals were exact, no call that I timed took 0.2 s, and the overview opened in about 4 s.
- The 30 days' warning, under a flood, an outage and 200 productions at once.

### Bugs
1. **A manager can crowd out the 30 days' warning, and take a representative's place without their being mailed.**
   - Input: Mia starts a second production, with herself as a representative, and proposes an addition there. By script, she saves a change of that representative 6,300 times, which took 82 s. In Swan Lake she then names herself for Ballet Boreal, and waits 30 days.
   - Right: Bo is mailed, even if late, or else he doesn't lose his place. The payments ticket gave this mail its own limits "so other mail can't crowd it out". NOTES.md does give it a limit of 6,000 waiting, but here the 6,000 are to someone else, about changes that have already ended.
   - Seen: Bo got no mail in the 30 days. Mia put the change into effect, and a $60,000 refund to Boreal then counted on her word alone. Bo could only have known by signing in.
2. **After a long mail outage, that warning is never sent, and the representative is still replaced.**
   - Input: the mail relay is down when Mia names herself for Ballet Boreal. It's back four days later.
   - Right: Bo is mailed then, with 26 days left to refuse. NOTES.md says that he's mailed whenever his consent is needed, and names no exception for an outage.
   - Seen: he got no mail, and Mia replaced him on day 30. After an outage of two days, he was mailed.

### For the owner to decide
I saw each of these. They follow from NOTES.md or README.md, but could hurt someone.
1. **An invoice above the price can't be recorded,** though the ticket allows any amount (the open question in NOTES.md). $8,100 for the tutus was refused even with both limits at $8,000. After reopening, Boreal declined the tutus that it had backed, and Aurora paid all $8,100.
2. **The manager can change the percentages while the first payment waits.** Cy entered $40,000. Mia raised City Dance from 20% to 90%, and then confirmed it. City Dance owed another $140,000, and Cy was neither asked nor mailed.
3. **A disabled account misses the 30 days' warning for good.** An admin disabled Bo for the minute in which Mia asked to replace him. He was never mailed, and lost his place on day 30. A manager who is also staff could do both.
4. **The manager can commit a company whose address has no account.** Mia named herself for it, backed an $8,000 addition and approved it, with nobody's consent.
5. **A representative can stop their company's payments from ever being recorded.** After one payment, Cy entered 199 refunds of a cent. Mia's next payment from City Dance was refused, since it had 200 entries.
6. **A company that's typed over another inherits its turns.** Delta Dance replaced City Dance and got its May turn, though a company with a turn can't be removed. Delta's representative also sees "City Dance", marked "You", beside the old decline.
7. **A stranger can mail someone 100 times at once,** counting the warnings, where README.md says 50.

## 2027-01-09, a second look
I looked where the review above didn't, and found one bug. I found no wrong total, leak, lost data or panic. I didn't try its two bugs again, and the code hasn't changed since.

**What I tried,** on the built server with a local mail relay, in Chromium and in scenes:
- Changes of terms as a representative sees them: companies reordered, swapped, typed over and removed, and a rename or a new currency under a call.
- Upgrades from the three releases before the last three tickets, with approvals, entries, a waiting change and unsent mail. The totals were the same, and a final cost could be entered. I waited for the unsent mail in one of them, and it came.
- A data file cut in half, which the server warned about, and an empty one, which it refused.
- Two callers at once: refunds that together pass what was paid, and a refusal against putting the change into effect.
- Addresses in capitals or with look-alike letters, titles with control characters in mail, 64-bit partner ids, the years 0 and 10000, time zones from -11 to +14, and odd percentages.
- Paging through 130 entries and 73 productions, formulas in the entries' CSV, going back to another addition under an open dialog or form, and printing the ledger.
- A stranger's 24 productions of 500 additions, all naming one person, whose list then took 0.15 s.

### Bugs
1. **A waiting change can show the wrong base shares, so a representative accepts $100,000 after being shown $40,000.**
   - Input: in Swan Lake, the tutus are proposed, and nothing is approved or paid. In "Change the terms", Mia types City Dance and Cy's address over the first row, and Aurora Ballet and Ann's address over the third. She leaves the percentages at 50, 30 and 20, and saves. Cy opens Partners.
   - Right: City Dance goes from $40,000 to $100,000, and Aurora from $100,000 to $40,000. NOTES.md says that everyone sees "each company's base share before and after".
   - Seen: the row "City Dance", marked "You", has $40,000.00 both today and after the change, and Aurora's has $100,000.00 in both. The lines above give the new names and addresses, but no percentage. All three accepted, Mia put it into effect, and Cy's commitment was $100,000. The history gives no percentage either, and City Dance's May turn had become Aurora's.
   - An honest reordering goes wrong too, and the form has no control for moving a row. If Mia retypes the percentages with the names, no share changes. But Cy is shown $40,000 rising to $100,000, under a line that says "City Dance: 50% → 20%".
   - So does replacing a company. If she types Delta Dance over City Dance, the table says that City Dance will still pay $40,000, and has no row for Delta Dance.

### For the owner to decide
I saw each of these. NOTES.md or README.md gives the first six, at least in part, but they could hurt someone.
1. **A stranger can pass for the manager.** Eve joined under Mia's name, started her own Swan Lake with the same partners, and called for 100%. The site mailed Cy that City Dance had USD 40,000.00 to pay. Its link opened "Swan Lake, Managed by mia", and neither the mail nor the screens gave Eve's address.
2. **A new currency changes what a call asks for, and nobody is told.** Before any addition or payment, Mia called for 50%, and Cy was mailed USD 20,000.00. She changed to pounds. City Dance then had £20,000 left to pay, and Cy got no other mail.
3. **If the manager leaves, no payment can ever count.** An admin disabled Mia. Cy could still enter $40,000, which was shown as waiting for the manager, with no sign that she had gone. Nobody can take her place.
4. **Correcting a company's name takes it out of the call.** Under a call for 50%, City Dance became City Dance Company. Its $20,000 left to pay became nothing, while the screen still said that the companies were called on for 50%.
5. **A new representative can be passed over within minutes.** Bo accepted Di as his successor, and left the tutus unanswered. Mia held that change for a week, put it into effect two minutes before the deadline, and approved them three minutes later. Di was never mailed.
6. **A call isn't mailed after a busy day.** Mia proposed 50 additions, and then called for 100%. Cy was mailed about the additions, and not about the call. Nothing tells Mia that.
7. **A printed ledger loses its last columns.** On upright Letter paper, with a budget of $2,000,000, eight partners fit. With ten, "All partners" is missing, and with twelve so are two companies. Nothing promises printing, and the CSV can be used instead.
