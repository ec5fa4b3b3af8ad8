# Notes

## Open questions
There are none.

## Rules that must always hold

### Who may see and do what
- Anyone with an account can start a production, and is then its **production manager**. Only they can change its terms and its turns, propose, edit, approve, withdraw or reopen an addition, enter a final cost, and make or cancel a call for payment.
- A company's **representative** is whoever has confirmed the email address that the manager gave for it. Only they can answer for that company. The manager can't, unless they're its representative too.
- The manager and the representatives see the whole production, apart from limits. Only the person who entered a limit sees it, though everyone sees who was dropped and at what share.
- They see the address that the manager signs in with, in full: on the production's screens, on its card in their list, and in the first line of every mail about it.
- Nobody else can see a production, or tell that it exists. That includes a representative who has been replaced, and the site's staff and admins, who only look after accounts.
- A decision only counts for what its maker was shown. That's the company, the wording and the price for an answer, the addition and its shares for an approval or a final cost, the very change for an acceptance, and the company and the currency for an entry.
- Every change to a production or an addition, and every step of a change of terms, an entry or a call, is in its history, which nobody can edit.

### Additions
- An addition is divided among its backers by their percentages. A backer whose share would pass their limit is dropped and the rest are recalculated, until everyone left can pay or nobody remains.
- A company never pays more than its limit, and never pays for an addition that it declined or didn't answer. A decline stands until the person who gave it changes it, or every answer is cleared.
- Changing the price clears every answer. So does changing the wording, or the partners or their percentages. A new deadline, budget or representative doesn't.
- An addition can't be approved until every company has answered or its deadline has passed, and a company has at least 72 hours to answer before it can be passed over.
- An approved addition is paid for in full, to the cent. One that nobody is left to pay for can't be approved.
- Nothing about an approved addition changes but its final cost, even if the percentages do. A withdrawn one is kept as it is. Either can be reopened, which clears every answer and any final cost.
- A **final cost** is only for an approved addition. It's divided among the companies that were charged at the approval, by the percentages that they had then. Its shares add up to it, to the cent, and take the place of the approved ones.
- A final cost never raises a company's share above the approved one. So whether it's accepted says nothing about a limit.

### Commitments
- The partners' percentages add up to exactly 100, and their shares of the base budget add up to exactly the budget.
- A company's total **commitment** is its share of the base budget, plus its shares of the approved additions. So the commitments add up to the budget plus each approved addition's final cost, or its price if it has none.
- Until an addition is approved, its shares are a forecast, and are shown apart from the totals.

### Payments
- An **entry** is a payment from a company or a refund to it. The manager can make one for any company, and a representative for their own.
- It counts once its **receiver** confirms it, or at once if they made it. That's the manager for a payment, and the company's present representative for a refund. If the company has none with an account, the manager stands in.
- Until then it waits, outside every total, and the manager or the company's representative can cancel it. Silence never confirms it. Once it counts, it's never changed or removed.
- A company has **paid** its payments less its refunds, which is never below zero. Its **balance** is exactly its commitment less that, and may be in credit.
- A **call** asks every company to have paid a percentage of its commitment, by a time at least 72 hours away. Each company's amount is fixed when the call is made, and is rounded down to the cent. A new call replaces the last.
- What's **left to pay** is the lesser of that amount and the present commitment, less what was paid, and never below zero. So a call never asks a company for more than it owes.

### Changes of terms
- A production is **under way** once an addition has been proposed, or an entry counts. Until then, the manager changes its terms at once.
- After that, a new title needs nobody's consent, and changing or blanking a representative needs that person's. Anything else needs every present representative's, so no company's base share or percentage changes without them all. An address with no account has no say until it gets one.
- A change that needs consent waits, whole, and the old terms govern until the manager puts it into effect. One waits at a time. A refusal, canceling it or saving another change ends it, with its acceptances.
- Each person accepts for themselves, even the manager. The base shares that they're shown are exactly those that each company has once the change is put into effect.
- The currency can't change once the production is under way, or while an entry waits.

### The 30 days
- Once a production is under way, a representative loses their place only by consent, or by 30 days' silence.
- Silence only passes a change of representatives alone, without even a new title. It does so once everyone who is asked has accepted, or has had their 30 days. Accepting and refusing never wait for the mail.
- The **warning** is the mail that tells a representative that silence would replace them. It's never dropped while its change waits for their answer. It outlasts an outage, a restart and the manager's other mail, goes even to a disabled account, and waits for an address whose invitation was withdrawn to have an account again.
- A representative's 30 days start when the relay takes their warning, or refuses it for good by saying that the address or the message is bad. A refusal that may only mean a sending limit or a wrong setting is tried again, and starts nothing.
- They run from the asking instead for someone who had no account then, and for a change that an earlier release saved.

### Companies and turns
- A company **leaves** if it's removed, renamed or typed over, or is retyped in another row of the form. Whichever takes its place is another company, and gets none of its shares of approved additions, its entries, its turns or its amount in a call.
- A company can't leave while it has an entry waiting, has paid something on balance, has a turn, or was charged for an approved addition. The last holds even if its share of the final cost is zero, since the approved shares can come back.
- No two turns share a day, since there's only one set of scenery and costumes.

## Other rules that a user would notice

### Productions and companies
- A production has from 2 to 12 partners, with different names and different representatives. A company may have no representative yet, and then can't answer.
- A representative's address has to be plain ASCII. A manager's that isn't is shown with a caution that it may only look like another.
- Percentages have two decimals, so three equal partners are 33.34, 33.33 and 33.33.
- An amount is from 0.01 to ten billion, and is typed with a point for decimals. "12,50" is refused, since it could be misread.
- A company's entries stay under its name when it leaves. Changing the name back, in the same row, brings back its entries and its amount in the call that stands. Any other company that joins after a call has no amount in it.
- What a reader is shown goes by each company's exact name, whichever row of the form it's in. So a change's table, its lines and the history show a renamed company as one leaving and another joining, and one that's retyped in another row as at most a new order. "You" marks only the name of the company that the reader represents today.
- A manager can start up to 200 productions, and each can have 500 additions, counting withdrawn ones, and 500 turns. Someone's productions are listed 24 at a time, and a history, or the entries that count, 50 at a time.
- A production can't be deleted or handed to another manager, and nobody can leave one by themselves. If its manager goes, nothing in it can be proposed or decided again.

### Additions
- It's the rounded share that's compared with the limit, and a share may equal it.
- All the backers that are over their limits are dropped in the same round, even if dropping one first would move an odd cent and keep another. A dropped backer comes back if a later answer makes room for it.
- A representative can change their answer until the addition is approved or withdrawn, even after its deadline. Their comment has up to 300 characters, and is shown to every partner.
- Proposing, a new price or wording, and bringing a deadline forward need a deadline at least 72 hours away. A later deadline only has to be still to come. If reopening or new terms ask the partners afresh with under 72 hours left, the deadline moves to a week from then, rounded down to the hour.
- A final cost takes effect at once, and replaces the last. Entering the price removes it, and entering the cost that's in force does nothing. The history gives the amounts before and after.
- A final cost just under the price is refused in the rare case that it would move an odd cent onto a company, and so raise its share.

### Payments
- An entry's date is no later than tomorrow in UTC, and its note has up to 300 characters.
- Entries are listed by when they were made, whatever their dates. A canceled one is only in the history. In the list and its CSV, a refund's amount is below zero.
- A refund is checked against what counts, both on making and on confirming it. One that's refused on confirming goes on waiting.
- The manager doesn't stand in for a representative whose account is disabled. The refund waits until the representative is replaced.
- A company can have 200 entries that count, and ten waiting. Ten waiting don't hold up one that counts at once. Once the 200 are used up, nothing more can count for it, not even the opposite of a mistake, so it may never be able to leave.
- What's left to pay is overdue from the moment that the call is due. A call doesn't put a production under way, so the currency can still change, and its amounts then keep their numbers, as the budget does.

### Changes of terms
- Everyone in a production sees the waiting change, each company's base share before and after, and who has accepted. So they can tell which addresses have accounts, as they can from whether a refund waits. An invited or a disabled account counts as one.
- Only someone whose consent is needed can refuse, and they still can after accepting. Naming a representative for a company that has none needs nobody. Renaming or reordering the companies needs everyone.
- Saving the waiting change again starts it afresh. Saving the terms that are in force does nothing.
- Terms that nobody's consent would allow are refused both on asking and on putting them into effect. The second leaves the change waiting. The refusal gives one obstacle: the currency first, then entries, then turns, and then approved additions.
- New terms are in an addition's own history only if they cleared answers to it.
- When a representative is replaced, the company's answers stand. The new one can replace a backing, though not a decline. They get no fresh 30 days or 72 hours, and no mail about what was already waiting.

### Mail
- A representative who has an account is mailed when an addition is proposed or its answers are cleared, and when its deadline is brought forward and they haven't answered, unless they're the manager. They're mailed in any case when their consent is needed, and when a call leaves them something to pay. The receiver of an entry that waits is mailed too. Nobody else is, so the manager sends the first invitation. A disabled account gets only its warning.
- One person mails another at most 50 times at once, and then about twice an hour. The rest aren't mailed, and nor is anything while 6,000 of that person's mails are waiting. Warnings have their own limit of 50, and past that they wait their turn.
- A warning gives its reader's own date, as of the moment that it's offered to the relay, so a slow relay makes that a little early, and never late. If the server stops just as one goes, it's sent again, and counts from the second. That it was sent isn't in the history.
- The Partners screen gives no date while someone who hasn't answered is still to be warned, and says so. Then it gives the last of their dates.
