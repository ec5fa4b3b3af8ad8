# Notes

## Open questions
There are none.

## Rules that must always hold

### Who may see and do what
- Anyone with an account can start a production, and is then its **production manager**. Only they can change its terms, with the consent below, and its turns, propose, edit, approve, withdraw or reopen its additions, and make or cancel a call for payment.
- A company's **representative** is whoever has confirmed the email address that the manager gave for it. Only they can answer for that company. The manager can't, unless they're its representative too.
- The manager and the representatives see the whole production, apart from limits. Only the person who entered a limit sees it, though everyone sees who was dropped and at what share.
- A representative sees the address that the manager signs in with, in full: on the production's screens, on its card in their list, and in every mail about it. Nobody outside the production learns it.
- Nobody else can see a production, or tell that it exists. That includes a representative who has been replaced, and the site's staff and admins, who only look after accounts.

### Changes of terms
- A production is **under way** once an addition has been proposed, or an entry counts. Until then, the manager changes its terms at once. After that, a new title needs nobody's consent, changing or blanking a representative needs that person's, and anything else needs every present representative's. An address with no account has no say until it gets one.
- So once it's under way, no company's base share or percentage changes unless every representative accepted that very change.
- From then on, a representative loses their place only by consent, or by 30 days' silence. Silence only passes a change of representatives alone.
- A representative's 30 days start when their warning is sent, which is when the relay takes it or refuses it for good. Two counts run from the asking instead: for a change that an earlier release saved, and for someone who had no account then.
- Silence passes a change once everyone who is asked has accepted, or has had their 30 days. Accepting and refusing never wait for the mail.
- The **warning** is the mail that tells a representative that silence would replace them. It's never dropped while its change waits for their answer, whatever the outage, a restart or the manager's other mail.
- The base shares shown for a waiting change are exactly those that each company has once it's put into effect.
- A change that needs someone's consent waits, whole, and the old terms govern until the manager puts it into effect. One waits at a time. A refusal, canceling it or saving another change ends it, with its acceptances.
- Each person accepts for themselves, even the manager, and only the change that they were shown.

### Money
- The partners' percentages add up to exactly 100, and their shares of the base budget add up to exactly the budget.
- An addition is divided among its backers by their percentages. A backer whose share would pass their limit is dropped and the rest are recalculated, until everyone left can pay or nobody remains.
- An addition only becomes a commitment when the manager approves it. Until then its shares are a forecast, and are shown apart from the totals.
- A company never pays for an addition that it declined, or didn't answer. A decline stands until the person who gave it changes it, or every answer is cleared.
- A company never pays more than its limit.
- An approved addition is paid for in full, to the cent. One that nobody is left to pay for can't be approved.
- A company's total commitment is its share of the base budget, plus its shares of the approved additions. So the commitments add up to the budget plus each approved addition's final cost, or its price if it has none.

### Final costs
- Only the manager can enter a **final cost**, only for an approved addition, and not from an out-of-date screen. It takes effect at once, and replaces the last. Entering the price removes it, and so does reopening the addition.
- It's divided among the companies that were charged at the approval, by the percentages that they had then. Its shares add up to it, to the cent, and take the place of the approved ones.
- It never raises a company's share above the approved one. So whether it's accepted says nothing about a limit. An overrun means reopening the addition, or a second one for the difference.

### Answers and approvals
- Changing the price clears every answer. So does changing the wording, or the partners or their percentages. A new deadline, budget or representative doesn't.
- An answer only counts for the company, the wording and the price that its giver was shown, and an approval only for the shares that the manager was shown.
- An addition can't be approved until every company has answered, or its deadline has passed.
- A company has at least 72 hours to answer before it can be passed over. A deadline that an earlier release saved stays as it was.
- Nothing about an approved addition changes but its final cost, even if the percentages do. Otherwise the manager can only reopen it, which clears every answer.
- A withdrawn addition is kept, and can only be reopened, with no answers.
- A company that pays for an approved addition can't be removed.
- Every change to a production or an addition, and every step of a change of terms, an entry or a call, is in its history, which nobody can edit.

### Payments
- An **entry** is a payment from a company or a refund to it. The manager can make one for any company, and a representative for their own.
- It counts once its **receiver** confirms it, or at once if they made it. That's the manager for a payment, and the company's present representative for a refund. If the company has none with an account, the manager stands in.
- Until then it waits, outside every total, and the manager or the company's representative can cancel it. Silence never confirms it.
- An entry that counts is never changed or removed.
- A company has **paid** its payments less its refunds. That rises only on the manager's word, and falls only on its representative's, if it has one. It's never below zero.
- Every **balance** is exactly the total commitment less what was paid, and may be in credit.
- A company can't be removed or renamed while it has an entry waiting, or what it has paid isn't zero. Its entries then stay under its name, and pass to no other.
- The currency can't change once the production is under way, or while an entry waits.

### Calls for payment
- A **call** asks every company to have paid a percentage of its commitment, by a time at least 72 hours away. A new one replaces the last.
- Each company's amount is fixed when the call is made, and is rounded down to the cent. A company that joins later has none.
- What's **left to pay** is the lesser of that amount and the present commitment, less what was paid, and never below zero. So a call never asks a company for more than it owes.

### Turns
- No two turns share a day, since there's only one set of scenery and costumes.
- A turn never passes to another company. So a company that has one can't be removed, renamed or typed over.

## Other rules that a user would notice
- A production has from 2 to 12 partners, with different names and different representatives. A company may have no representative yet, and then can't answer. A representative's address has to be plain ASCII.
- The manager's address is the first line of each mail, and the manager is shown it too. If it isn't plain ASCII, it comes with a caution that it may only look like another.
- Percentages have two decimals, so three equal partners are 33.34, 33.33 and 33.33.
- An amount is from 0.01 to ten billion, and is typed with a point for decimals. "12,50" is refused, since it could be misread.
- Odd cents go to the shares that lost most by rounding down, and in a tie to the company that's listed first. It's the rounded share that's compared with the limit, and a share may equal it.
- All the backers that are over their limits are dropped in the same round, even if dropping one first would move an odd cent and keep another. A dropped backer comes back if a later answer makes room for it.
- A final cost just under the price is refused too, in the rare case that it would move an odd cent onto a company and so raise its share.
- Entering the cost that's already in force does nothing. A final cost mails nobody, and the history gives the amounts before and after.
- A company that was charged at the approval still counts as paying for the addition if its share of the final cost is zero, since the approved shares can come back.
- A representative can change their answer until the addition is approved or withdrawn, even after its deadline. Their comment is shown to every partner.
- Proposing, a new price or wording, and bringing a deadline forward need a deadline at least 72 hours away. A later deadline only has to be still to come. If reopening or new terms ask the partners afresh with under 72 hours left, the deadline moves to a week from then, rounded down to the hour.
- Everyone in a production sees the waiting change, each company's base share before and after, and who has accepted. So they can tell which addresses have accounts, as they can from whether a refund waits. An invited or a disabled account counts as one.
- A change's table, its lines and the history go by each company's exact name, whichever row of the form it's in. So a renamed company is shown as one leaving and another joining. "You" marks only the name of the company that the reader represents today, on every screen.
- Only someone whose consent is needed can refuse, and they still can after accepting. Naming a representative for a company that has none needs nobody. Renaming or reordering the companies needs everyone.
- Saving the waiting change again starts it afresh. Saving the terms that are in force does nothing.
- Terms that can't be saved, such as those that remove a company that pays, are refused both on asking and on putting them into effect. The second leaves the change waiting.
- New terms are in an addition's own history only if they cleared answers to it. They're always in the production's.
- When a representative is replaced, the company's answers stand. The new one can replace a backing, but can't see its limit, and can't replace a decline.
- A company that pays for an approved addition can't be renamed either.
- A renamed company is another company, since typing over a name is also how one is replaced. So its entries stay under the old name, and it has no amount in the call that stands. Changing the name back brings both back. Retyping a company in another row of the form counts as renaming it, though the change's lines show at most a new order. So that's refused wherever a new name would be.
- The Partners screen gives no date while someone who hasn't answered is still to be warned, and says so. Then it gives the last of their dates. A warning gives its reader's own, as of the moment that it's offered to the relay, so a slow relay makes that a little early, and never late.
- A refusal is for good if the relay says that the address or the message is bad. One that may only mean a sending limit or a wrong setting is tried again, and starts nothing. If the server stops just as a warning goes, it's sent again, and the 30 days run from the second.
- A warning to someone whose invitation is withdrawn waits until that address has an account again. That a warning was sent isn't in the history.
- Silence doesn't pass a new representative that comes with a new title. The manager can save the title first.
- Someone who has only just become a representative gets no fresh 30 days or 72 hours, and no mail about what was already waiting.
- An entry's date is no later than tomorrow in UTC, and its note has up to 300 characters, as a comment does. Entries are listed by when they were made, whatever their dates. A canceled one is only in the history. In the list and its CSV, a refund's amount is below zero.
- A refund is checked against what counts, both on making and on confirming it. One that's refused on confirming goes on waiting.
- An entry is refused if its company has been renamed, or the currency has changed, since its maker last saw them.
- A company can have 200 entries that count, and ten waiting. Ten waiting don't hold up one that counts at once. Once the 200 are used up, nothing more can count for it, not even the opposite of a mistake. If what it has paid isn't zero, it can then never be removed or renamed.
- The manager doesn't stand in for a representative whose account is disabled. The refund waits until the representative is replaced.
- What's left to pay is overdue from the moment that the call is due. A call doesn't put a production under way, so the currency can still change, and its amounts then keep their numbers, as the budget does.
- A representative who has an account is mailed when an addition is proposed or its answers are cleared, and when its deadline is brought forward and they haven't answered, unless they're the manager. They're mailed in any case when their consent is needed, and when a call leaves them something to pay. The receiver of an entry that waits is mailed too. Nobody else is, so the manager sends the first invitation.
- One person mails another at most 50 times at once, and then about twice an hour. The rest aren't mailed, and nor is anything while 6,000 of that person's mails are waiting.
- Warnings have the same limit of 50, but counted apart from all other mail. Past that, a warning waits its turn. A disabled account gets its warning, and no other mail.
- A manager can start up to 200 productions, and each can have 500 additions, counting withdrawn ones, and 500 turns. Someone's productions are listed 24 at a time, and a history, or the entries that count, 50 at a time.
- A production can't be deleted or handed to another manager, and nobody can leave one by themselves. If its manager goes, nothing in it can be proposed or decided again.
