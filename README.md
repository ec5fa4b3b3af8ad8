# Who Approved the Extra Tutus

This is a web app for ballet companies that produce a show together. They share its agreed budget by fixed percentages. A later addition, such as more tutus, is paid for only by the companies that back it.

The production manager proposes each addition. Each company's representative declines it, or backs it up to a private limit. The app divides the price among the backers, drops any whose share would pass their limit, and divides it again. Once the manager approves the addition, its shares join each company's total.

The app also follows the production from there. The manager can enter what an addition finally cost, call for payment, and arrange the companies' turns with the scenery. A payment counts once its receiver confirms it, and a change to the terms waits for the representatives' consent. Everyone can download a ledger, and read a history of who did what. NOTES.md has the rules in full.

## Try it
You need Stet, and Node 22.15 or later. Start the server from this folder, and open http://127.0.0.1:8081.

    stet run --watch

It needs no settings. It prints each mail in the terminal instead of sending it, and saves its data in data/. In this example, you play three people in turn.

1. **Join as Mia.** Press "Create an account". Enter mia@example.com, the name Mia and a password of at least 8 characters, and press "Join". Enter the code that the terminal prints, and press "Join" again.
2. **Start a production.** Press "Start a production", and enter the title Swan Lake and a base budget of 200,000. Press "Add a partner" for a third row, fill in the rows as below, and press "Start the production". Mia is now its manager, and represents Aurora Ballet too.

   | Company | Percentage | Representative's email |
   |-|-|-|
   | Aurora Ballet | 50 | mia@example.com |
   | Ballet Boreal | 30 | bo@example.com |
   | City Dance | 20 | cy@example.com |

3. **Propose an addition.** Press "Propose an addition", enter the title Tutus and a price of 8,000, and press "Propose it".
4. **Answer for Aurora Ballet.** Choose "Back it", enter 8,000 as the most you'd pay, and press "Save my answer".
5. **Answer for the other two.** Sign out from the menu at the top right, and join as Bo, with bo@example.com. Open Swan Lake and then Tutus, and back it up to 3,000. Do the same as Cy, with cy@example.com, but back it only up to 1,000. City Dance's 20% would be $1,600, so it's dropped, and the other two divide the whole price.
6. **Approve it.** Sign out, and sign in as Mia. Open Swan Lake and then Tutus, and press "Approve" and then "Approve it".
7. **See the totals.** Press "Overview". Its table of commitments has these figures.

   | Company | Base budget | Approved additions | Total commitment |
   |-|-|-|-|
   | Aurora Ballet | $100,000.00 | $5,000.00 | $105,000.00 |
   | Ballet Boreal | $60,000.00 | $3,000.00 | $63,000.00 |
   | City Dance | $40,000.00 | $0.00 | $40,000.00 |

## What the partners take on trust
- **Anyone can take any name, so partners should check the manager's address.** A stranger can start a production with the same title and partners, under the real manager's name. The address that its manager signs in with is on its screens, on its card and at the top of every mail about it.
- **The terms at the first addition or payment are the manager's word.** Until then the manager can change nearly anything, even a representative whose payment is waiting, and nobody is asked to accept the result. So check them when the first addition arrives, and before paying.
- **A company without a representative has no say.** That includes one whose address has no account. The manager can name anyone for it, even themselves, its share can change without it, and the manager confirms its refunds.
- **30 days' silence can lose a representative their place.** Their successor, who may be the manager, then answers, accepts and confirms refunds for the company. The 30 days start when the mail relay takes their warning or refuses it for good, which doesn't show that they read it. They run from the asking for someone who had no account then, and for a change that an earlier release saved.
- **A final cost is the manager's word.** Nobody confirms it or is mailed, and nothing makes them enter one. It can't be above the price, so an overrun means reopening the addition, or proposing a second one for the difference.
- **No money moves through the app.** An entry is its receiver's word that it arrived, and nothing makes them confirm it.
- **A site that's open to the public should require invitations** (share/joining.stet). Otherwise a stranger can name anyone in a production, mail them 100 times at once, and save over 1 GB a day until memory is full.

## What's proved, and what's only tested
A proof covers every input, where a test covers the ones that it tries. The proofs are about the server, for calls that finish without a panic, and they take Stet's store and its sign-in on trust. Here, a representative is one whose address has an account.

### Proved
- **The division follows the brief,** for any price, percentages and limits. Only backers pay, and never more than their limits. Either they pay the whole price, or nobody remains and nobody pays. Each share is within a cent of its exact proportion. Odd cents go to the shares that lost most by rounding down, and in a tie to the company that's listed first. (src/division.stet)
- **No request can get around the division.** An addition is only approved with exactly that division, and once every company has answered or its deadline has passed. After that it can only be reopened, or given a final cost. That's divided among those who were charged, and raises nobody's share. A company that pays for it stays a partner, under the same name. (src/rules.stet, as are the next three)
- **No request can tamper with the answers.** Only a company's representative answers for it. A new price or wording clears every answer, and until they're all cleared, only its giver can change a decline. Asking the companies, or bringing a deadline forward, leaves them at least 72 hours, though an earlier release may have saved a shorter deadline.
- **No request can act in another's place.** Only the manager changes a production, proposes, edits or decides on an addition, asks for new terms, or makes a call for payment. Each person accepts a change for themselves. An entry only counts on its receiver's word, and is then never changed or removed. A turn never passes to a company with another name.
- **No request can get around the history.** Every change to a production, its waiting terms, an addition, an entry or the call adds a line in its maker's name, and no line is ever changed or removed.
- **The totals and balances that the server sends for the overview and the Payments screen are right.** A company's total is its percentage of the budget plus its own shares of the approved additions, and the totals add up to the cent. Its balance is that total less what it has paid, and a call never leaves it more to pay than that. This assumes that the saved data is valid. Every request is proved to keep it so, and a new release won't start if it isn't. (src/commitments.stet, src/balances.stet and src/valid.stet)
- **The checks for consent are sound.** Once there's an addition or an entry that counts, they only pass a new budget, currency, partners or percentages if every representative accepted those very terms. They only replace a representative who has accepted, or who has had their 30 days in a change of representatives alone. Those run from that person's recorded warning, or from the asking for someone who had no account then, or in a change that an earlier release saved. The table for a waiting change has each company's own base share, before and after. (src/amendments.stet and src/consents.stet)
- **A production is private.** Each request to read one refuses a stranger, in the same words as if it didn't exist. The proof lists those requests, so a new one has to be added. An addition's answers and shares, as all the partners get them, and whether a final cost is refused, say no more about a limit than the division does. That does show whether each share fitted, so a limit can be narrowed down as the other answers change. (src/privacy.stet)

### Checked as each change is saved, but not proved
- No request gets around the checks for consent, and new terms end the change that was waiting.
- The percentages add up to 100, and the currency is fixed while there's an addition or an entry.
- What a company has paid is never below zero, and it only leaves with nothing paid and no entry waiting.
- Each turn is a partner's, and none overlap.
- The address that makes someone a representative is the one that they sign in with, and only staff can set someone else's name.

### Only tested
- The rules say what can't be saved. That a fair request succeeds, and saves what was asked for, is only tested, partly against a model of the whole server (src/model.tests). So is refusing a request from an out-of-date screen, who can end a waiting change, and what a line of the history says.
- The mail is only tested, with its words, its dates and its limits. That includes whether a warning reaches the right person, is recorded under their address and is never dropped. It's only proved that one isn't reported as sent before the relay has taken it or refused it for good.
- That a limit is sent only to the person who entered it, and that no other reply or refusal gives away a limit or a production, is only tested (src/secrets.tests).
- The ledger, the forecast for open additions, the list of productions, and the amounts that a call saves are only tested. So is that a change, once it's put into effect, gives the shares that its table showed.
- The accounts, finding which addresses have one, and the limits on how much can be added are only tested (src/growth.tests for the last). So is everything that the page shows, including the example above (site/src/readme.tests).

## Working on it

    stet test            # checks the code and runs its tests
    stet test --scripts  # also starts the built server, and opens its page in Chromium
    stet prove           # proves its claims
    stet accept          # records the stored types, after they change
    stet release         # writes a release of the server, with the page in it, to out/

- src/ is the server. Start with terms.stet, addition.stet and division.stet, which are the idea, and then change.stet, entry.stet and call.stet. The files that routes.stet lists have the queries and mutations.
- state.stet is what's saved, and rules.stet says how that may change. The files whose names begin with `fair_` define the words that the rules and the claims use, apart from the code that they judge. access.stet says who may see what, and quotas.stet how much they may add.
- production_mail.stet has what all the mail about a production shares. Each kind has a file of its own: answer_mail.stet, consent_mail.stet, payment_mail.stet and warnings.stet.
- site/ is the page, which starts in site/src/app.stet. share/ is what both sides use.
- The .tests files are the tests, and most start from the production in src/samples.tests. They read mail through src/mailboxes.tests, and open screens through site/src/screens.tests.
- The page uses Stet's look, data tables, dialogs, menus, toasts and icons. It leaves widgets/tabs, since each of a production's sections has its own address and so is a link, and widgets/combobox, since its selects have a dozen options at most. The entries that wait are a plain list, since each is a sentence with its buttons.

## Accounts
- Anyone can join, with a code that's mailed to their address, unless share/joining.stet says otherwise. Invitations and forgotten passwords go by mail too, so nobody learns another's password.
- The site needs no admin. If it has any, they give roles, and can demote or disable each other. Staff can invite members and disable them. Neither can see into a production.

## Putting it online
Stet's pages are experimental, and `stet doc KNOWN.pages` lists their known bugs.

For a hosting service, run `stet release --verify --target x86_64-linux-gnu` and then `stet deploy docker`, which adds a Dockerfile and out/backup. Ship everything in out/, and give it these settings. `stet doc DEPLOY BACKUPS` has the rest.
- HOST=0.0.0.0 serves other machines, and PORT is 8080 by default. HOSTS lists the names that people call it by, separated by commas, such as notes.example.com or a router's nas.lan or nas.fritz.box. The server refuses any other, apart from an address or a local name such as localhost.
- STET_BEHIND_PROXY=https says that a proxy in front of it handles TLS. With no proxy, as on a local network, set it to `none`. Passwords and cookies then travel unencrypted.
- DATA is the folder that it saves in, which has to be on a disk that lasts. After the first start, set DATA_THERE=1, so that it won't start empty if that disk is missing. Back it up with `out/backup --from FOLDER --to NEW_FOLDER`, and never with cp.
- ADMIN_EMAIL and ADMIN_PASSWORD add an admin. Use an address that's yours, since its mail can reset the password. If no admin can sign in, a new address adds another.
- SMTP is the mail relay's HOST:PORT, and SMTP_LOGIN is user:password@HOST if it needs a login. MAIL_FROM is the sender's address, and SITE_URL is where a mail's links lead. While mail can't be sent, warnings wait, and so do their 30 days.
