# Notes

## Open questions
The brief leaves these open. Each says what the app does today. **Settle 2, 5 and 7 before a release,** since together they mean that the partners have to trust the manager.

1. **When does an addition become a commitment?** When the production manager approves it. Until then its shares are only a forecast, and are shown apart from the totals, since any answer can still change them.
2. **What if a company doesn't answer?** It pays nothing. Each addition has a deadline, and after that the manager may approve it without the missing answers. The manager can also bring the deadline forward to a second from now, which keeps the answers and mails nobody. That shuts out those who were still deciding, and leaves an early backer with a larger share, though within its limit. Instead, a deadline could need a few days' notice, and only ever move later.
3. **Who may see a limit?** Only the person who entered it. A manager who knew the limits could price right up to them. The partners do see who was dropped and at what share, which tells them something about that limit.
4. **Does anything but the price clear the answers?** Yes, whatever changes the question: the addition's wording, or the partners and their percentages. Otherwise backing for 24 tutus could be spent on 12. A new deadline doesn't.
5. **Do the partners have to sign off the base budget?** No. The brief calls it agreed, so the manager enters it and can correct it, and every change is in the history. So the manager can add a declined addition's price to the base budget, or change a percentage, and a company then owes more with no say and no mail. Instead, new terms could wait for each representative to accept them.
6. **If several backers are over their limits, are they dropped together or one at a time?** Together, since the brief doesn't say which would go first. It only matters to a backer that's over by an odd cent. Say that 25.39 is divided 1, 49, 1 and 49, and the small partners' limits are 0.25 and 0.01. They're asked for 0.26 and 0.25, and both are dropped. If the second went first, the odd cent would move, and the first could stay at 0.25. With some figures, dropping either one first would keep the other.
7. **Who chooses a company's representative?** The manager, at any time, and the company isn't told. A new representative can't take back a decline, but can raise a limit, or back an addition once its answers are cleared. So a manager who names themselves or a second address, reopens a declined addition and backs it can make that company pay the whole price. Each step is in the production's history, and nothing stops it. Instead, a representative could have to hand over, with the site's staff stepping in if they've gone.
8. **May anyone join, and name anyone in a production?** Yes, and nobody can leave one. The limits below keep each screen working, but a stranger can still push someone's productions onto a later page, and mail them 50 times. One account can also save over 1 GB a day, and once memory is full nobody can answer or approve. Instead, joining could be by invitation (share/joining.stet), or a representative could have to accept.
9. **What if the manager leaves, or staff disable them?** Nothing in their productions can be proposed or decided again, since a production can't be handed over.

## Rules that must always hold

### Who may see and do what
- Anyone with an account can start a production, and is then its **production manager**. Only they can change its terms and its turns, and propose, edit, approve, withdraw or reopen its additions.
- A company's **representative** is whoever has confirmed the email address that the manager gave for it. Only they can answer for that company. The manager can't, unless they're its representative too.
- The manager and the representatives see the whole production, apart from other people's limits.
- Nobody else can see a production, or tell that it exists. That includes a representative who has been replaced, and the site's staff and admins, who only look after accounts.

### Money
- The partners' percentages add up to exactly 100, and their shares of the base budget add up to exactly the budget.
- An addition is divided among its backers by their percentages. A backer whose share would pass their limit is dropped and the rest are recalculated, until everyone left can pay or nobody remains.
- A company never pays for an addition that it declined, or didn't answer. A decline stands until the person who gave it changes it, or every answer is cleared.
- A company never pays more than its limit.
- An approved addition is paid for in full, to the cent. One that nobody is left to pay for can't be approved.
- A company's total commitment is its share of the base budget, plus its shares of the approved additions.

### Answers and approvals
- Changing the price clears every answer. So does changing the wording.
- An answer only counts for the company, the wording and the price that its giver was shown, and an approval only for the shares that the manager was shown.
- An addition can't be approved until every company has answered, or its deadline has passed.
- Nothing about an approved addition changes, even if the percentages do. The manager can only reopen it, which clears every answer.
- A withdrawn addition is kept, and can only be reopened, with no answers.
- A company that pays for an approved addition can't be removed.
- Every change to a production or an addition is in its history, which nobody can edit.

### Turns
- No two turns share a day, since there's only one set of scenery and costumes.

## Other rules that a user would notice
- A production has from 2 to 12 partners, with different names and different representatives. A company may have no representative yet, and then can't answer. A representative's address has to be plain ASCII.
- Percentages have two decimals, so three equal partners are 33.34, 33.33 and 33.33.
- An amount is from 0.01 to ten billion, and is typed with a point for decimals. "12,50" is refused, since it could be misread.
- Odd cents go to the shares that lost most by rounding down, and in a tie to the company that's listed first. It's the rounded share that's compared with the limit, and a share may equal it.
- All the backers that are over their limits are dropped in the same round. A dropped backer comes back if a later answer makes room for it.
- A representative can change their answer until the addition is approved or withdrawn, even after its deadline. Their comment is shown to every partner.
- Proposing or editing an addition needs a deadline that's still to come. If it's reopened, or new terms clear its answers, a deadline that has passed moves to a week from then.
- New terms are in an addition's own history only if they cleared answers to it. They're always in the production's.
- When a representative is replaced, the company's answers stand. The new one can replace a backing, but can't see its limit, and can't replace a decline. The manager chooses the representatives, and the history shows each change.
- A company that pays for an approved addition can't be renamed either, and one that has a turn can't be removed.
- The currency can't change once an addition has been proposed.
- A representative who has an account is mailed when an addition is proposed or its answers are cleared. Nobody else is, so the manager sends the first invitation. One manager's additions mail one person at most 50 times at once, and then about twice an hour. The rest aren't mailed, and nor is anything while 6,000 of that manager's mails are waiting.
- A manager can start up to 200 productions, and each can have 500 additions, counting withdrawn ones, and 500 turns. Someone's productions are listed 24 at a time, and a history's entries 50 at a time.
- A production can't be deleted or handed to another manager.
