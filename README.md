# Who Approved the Extra Tutus

A web app for ballet companies that produce a show together. They share its agreed budget, and a later addition is paid for only by the partners who back it.

The production manager enters the budget and the percentages, and proposes additions. Each company's representative declines an addition, or backs it up to a private limit. The app divides the price, shows who was dropped and why, and adds it to the companies' commitments once the manager approves it. If it then costs less, the manager enters its final cost, whose shares replace the approved ones. A cost above the price is refused, so an overrun means reopening the addition, or a second one for the difference. Payments and refunds count once their receiver confirms them, which gives each company a balance, and the manager can call for a percentage to be paid by a date. After the first addition, or the first payment that counts, changes to the terms wait for the representatives' consent. There's also a ledger to download, a calendar of the companies' turns, and a history of who did what. NOTES.md has the rules, and the decisions that the brief left open.

    stet run --watch    # serves it at http://127.0.0.1:8081, and needs Node 22.15 or later
    stet test           # checks the code and runs its tests
    stet prove          # proves its claims
    stet accept         # records the stored types, after they change
    stet release        # writes a release of the server, with the page in it, to out/

It needs no settings. Create an account, with the code that `stet run` prints in place of a mail, and start a production. Give your own address for one of the companies to try both sides.

## What the partners still take on trust
- **Anyone can take any name, so partners should check the manager's address.** A stranger can start a production with the same title and partners, under the real manager's name. The address that its manager signs in with is on its screens, on its card and at the top of every mail about it.
- **The terms at the first addition or payment are the manager's word.** Until then the manager can change nearly anything, even a representative whose payment is waiting, and nobody is asked to accept the result. So check them when the first addition arrives, and before paying.
- **A company without a representative has no say.** That includes one whose address has no account. The manager can name anyone for it, even themselves, its share can change without it, and the manager confirms its refunds.
- **30 days' silence can lose a representative their place.** Their successor, who may be the manager, then answers, accepts and confirms refunds for the company. The 30 days start when the mail relay takes their warning or refuses it for good, which doesn't show that they read it. They run from the asking for someone who had no account then, and for a change that an earlier release saved.
- **A final cost is the manager's word.** Nobody confirms it or is mailed, and nothing makes them enter one. It can't take a share above the approved one.
- **No money moves through the app.** An entry is its receiver's word that it arrived, and nothing makes them confirm it.
- **A site that's open to the public should require invitations** (share/joining.stet). Otherwise a stranger can name anyone in a production, mail them 100 times at once, and save over 1 GB a day until memory is full.

## What's proved, and what's only tested
The proofs cover the server, for calls that finish without a panic. They take Stet's store and its sign-in on trust. Below, a *representative* is one whose address has an account, and finding which addresses have accounts is only tested.

**Proved of the division,** for any price, percentages and limits (src/division.stet):
- The first round has every backer. Each round splits the whole price by percentage, and drops just those whose shares pass their limits. That goes on until everyone left can pay, or nobody remains and nobody pays.
- Each share is within a cent of its exact proportion. Odd cents go to the shares that lost most by rounding down, and in a tie to the company that's listed first.
- Only a backer pays, and never more than its limit.
- If some group of backers could share the whole price by their percentages, within their limits before rounding, none of them is dropped.

That it matches dropping one backer at a time is only tested, and only where no share is rounded. With rounding the two can differ, by where an odd cent goes.

**Proved of every request that saves something,** and checked again as it's saved (src/rules.stet):
- An addition is approved with exactly that division, from each company's own percentage and limit. So it charges only companies that backed it, within their limits, and the charges add up to its price.
- A final cost is divided among just the companies that were charged at the approval, by their percentages then, with odd cents as above. Its shares add up to it, and none is above the approved one. So none passes a limit.
- An open addition is put to today's partners, at today's percentages. A company that pays for an approved one stays a partner, under the same name.
- Changing an addition's price or wording clears every answer.
- Only a company's representative can give its answer. The manager can only clear all the answers at once.
- Until all the answers are cleared, only the person who gave a decline can change it.
- Only the manager can change a production, propose, edit or decide on an addition, or change its final cost.
- An addition isn't approved until every company has answered or its deadline has passed. Once it's approved or withdrawn, it can only be reopened, with no answers and no final cost. Until then nothing about it changes but an approved one's final cost.
- Proposing an addition, clearing its answers or bringing its deadline forward leaves at least 72 hours to answer. A new representative gets no fresh 72 hours, and a deadline that an earlier release saved may be shorter.
- Only the manager can ask for a change of terms, and it starts with no acceptances. While it waits, all that can be added to it is someone's own acceptance. Who can end it, by refusing or canceling, is only tested.
- A payment only counts on the manager's word. A refund only counts on the word of the company's representative, or of the manager if it has none.
- An entry counts for its own company, and is then never changed or removed.
- Only the manager or the company's representative can make or end a waiting entry, and nobody can edit one.
- Only the manager can make or cancel a call for payment, and it's due at least 72 hours later.
- A turn never passes to a company with another name.
- Only the server can record that a warning was sent, and only with the present time.
- Every change to a production, its waiting change of terms, an addition, an entry or the call adds a line to its history, in the name of whoever made it. No line is ever changed or removed. What a line says was done is only tested.

These rules say what can't be saved. That a fair request succeeds, and saves what was asked for, is only tested, partly against a model of the whole server (src/model.tests).

**Proved of the checks for consent,** once there's an addition or an entry that counts (`needs_nobody`, `ask_for` and `check_consent` in src/amendments.stet):
- The budget, the currency and the partners' names, percentages and order stay as they are, unless every representative has accepted those very terms.
- A representative keeps their place, unless they've accepted, or it's a change of representatives alone and they've had their 30 days.
- A new change lists everyone with an account whom it would replace, and their 30 days run from when their own warning was recorded. Anyone who isn't listed counts from the asking.

That no request gets around these checks isn't proved, but is checked as each change is saved. It's proved that the code that sends a warning only reports it as sent once the relay's answer was to take it or to refuse it for good (src/warnings.stet). That it goes to the right person, is then recorded and looked up under their address, and is never dropped is only tested, and so are the dates in the mail and on the screen.

**Proved of the table for a waiting change** that the server sends (src/consents.stet):
- It has one row for each company's name, in today's terms or the new ones, with that company's own base share under each, to the cent.

That putting the change into effect gives just those shares is only tested, and so are the lines above the table.

**Proved of the totals** that the server sends for a production's overview (src/commitments.stet):
- A company's total is its percentage of the base budget, plus just its own shares of the approved additions, which are those of the final cost if there is one.
- The totals add up to the budget plus each approved addition's final cost, or its price if it has none.
- Beyond the base budget, no company owes more than the limits that it gave for the approved additions.

The ledger, the list of productions and the forecast for open additions are only tested.

The totals, and the rule that a paying company stays a partner, assume that the saved data is valid (src/valid.stet). Every request is proved to keep it so. A new release checks the data that it starts with, and won't start if that's invalid.

**Proved of the balances** that the server sends for the Payments screen and the overview (src/balances.stet and src/call.stet):
- What a company has paid is its payments less its refunds, among just its own entries that count.
- Its balance is exactly the total above, less that.
- What's left to pay is never below zero, and never more than the company owes.

The arithmetic of a call is proved too: a percentage of a commitment, rounded down to the cent, and what that leaves to pay. That a call saves those amounts and the screen uses them is only tested, and so is what's overdue.

**Proved of what's private** (src/privacy.stet):
- Each request to read a production refuses anyone but its manager and its representatives, in the same words as if it didn't exist. The proof lists those requests, so a new one has to be added.
- An addition's answers and shares, as all the partners get them, say no more about a limit than the division does. The division shows whether each share fitted within it, so a limit can be narrowed down as the other answers change.
- How a final cost is divided, and whether it's refused, say no more about a limit than the approved shares do.

The rest is only tested (src/secrets.tests): that a limit is sent only to the person who entered it, that no other reply or refusal gives one away, and that a stranger learns nothing from the list of productions or by trying to save something.

**Checked as each change is saved, but not proved:**
- The percentages add up to 100, and new terms end the change that was waiting.
- The currency is fixed while there's an addition or an entry.
- What a company has paid is never below zero. It only leaves or is renamed with nothing paid and no entry waiting.
- Each turn is a partner's, and none overlap.
- A waiting change's list of those to be warned stays as it was.
- Only staff can set someone else's name, and the address that makes someone a representative is the one that they sign in with.

**Also only tested:** that an answer, an acceptance, an approval or a final cost from an out-of-date screen is refused, the limits on an entry's date and on how many there are, that every screen stops growing however many requests someone sends (src/growth.tests), the accounts, the mail and its limits, the manager's address, and everything that the page shows.

## Reading the code
- src/ is the server. Start with terms.stet, change.stet, addition.stet, division.stet, entry.stet and call.stet, which are the idea. state.stet is what's saved, rules.stet, fair_additions.stet, fair_terms.stet and fair_payments.stet say how it may change, access.stet says who may see what, and quotas.stet how much they may add. fair_division.stet and fair_totals.stet define the words that the claims use. The files that routes.stet lists have the queries and mutations.
- site/ is the page, which starts in site/src/app.stet. share/ is what both sides use.
- The .tests files are the tests, and most start from the production in src/samples.tests. `stet test --scripts` also starts the built server, and opens its page in Chromium.
- The page uses Stet's look, data tables, dialogs, menus, toasts and icons. It leaves widgets/tabs, since each of a production's sections has its own address and so is a link, and widgets/combobox, since its selects have a dozen options at most. The entries that wait are a plain list, since each is a sentence with its buttons.

## Accounts
- Anyone can join, with a code that's mailed to their address, unless share/joining.stet says otherwise. Invitations and forgotten passwords go by mail too, so nobody learns another's password.
- The site needs no admin. If it has any, they give roles, and can demote or disable each other. Staff can invite members and disable them. Neither can see into a production.

## Putting it online
Stet's pages are experimental, and `stet doc KNOWN.pages` lists their known bugs.

For a hosting service, run `stet release --verify --target x86_64-linux-gnu` and then `stet deploy docker`, which adds a Dockerfile and out/backup. Ship everything in out/, and give it these settings. `stet doc DEPLOY BACKUPS` has the rest.
- HOST=0.0.0.0 serves other machines, and PORT is 8080 by default. HOSTS lists the names that people call it by, separated by commas, such as notes.example.com or a router's nas.lan or nas.fritz.box. The server refuses any other, apart from an address or a local name such as localhost.
- STET_BEHIND_PROXY=https says that a proxy in front of it handles TLS. With no proxy, as on a local network, set it to `none`. Passwords and cookies then travel unencrypted.
- DATA is the folder that it saves in, which has to be on a disk that lasts. After the first start, set DATA_THERE=1, so that it won't start empty if that disk is missing. Back it up with `out/backup --from FOLDER --to NEW_FOLDER`, and never with cp.
- ADMIN_EMAIL and ADMIN_PASSWORD add an admin. Use an address that's yours, since its mail can reset the password. If no admin can sign in, a new address adds another.
- SMTP is the mail relay's HOST:PORT, and SMTP_LOGIN is user:password@HOST if it needs a login. MAIL_FROM is the sender's address, and SITE_URL is where a mail's links lead. While mail can't be sent, warnings wait, and so do their 30 days.
