# Who Inherits What Share

A web app for settling an estate. The executor lists the children of someone who has died, and marks each as living, dead or unknown. The app asks only about the branches that matter, and shows each heir's exact share with the reason for it. She records what each heir is paid, singly or in rounds, and it shows what's still owed and warns if a correction leaves anyone overpaid. The entries can be searched by name, and for her by reference too, with a total of what's found. A relative whom she admits gets an invitation that shows her address, and can accept it, decline it or block her. Those who accept see the tree, the shares, the open questions, the payments and a history of her changes, and can send her private tips.

It has these limits:
- It divides an estate among descendants only, and knows nothing of wills, spouses or local law.
- It doesn't ask when a child died. One who outlived the deceased may have a claim, through their own estate, that the app doesn't show.
- It records payments, and doesn't make them.
- Anyone may join, and a history is never trimmed. So a public server can be filled over time, despite each account's daily limit.

SPEC.md is the brief, and NOTES.md has the rules.

    stet run --watch    # serves it at http://127.0.0.1:8081, and needs Node 22.15 or later
    stet prove
    stet test --scripts

Create an account, with the code that `stet run` prints in place of mailing it, and choose "Try a sample family". A server from `stet build` also starts with no settings, but nobody can join until it has SMTP, which can be `log`.

## What's proved
These hold for every call that returns. They take Stet's store, its sign-in and its big integers on trust, and they stop at the server's reply.

**The rule.** For every tree, the division follows src/inheritance.stet: children share equally, a dead child's share passes down, and a branch with no survivors drops out. By src/guarantees.stet:
- The shares add up to exactly the whole estate, counting what's held or left without an heir.
- Only a living person inherits.
- A branch drops out, or the estate has no heir, exactly when everyone in it is dead and has a confirmed list of children.

**The report that people read,** for any tree in which no id repeats (src/faithful.stet):
- It lists everyone who isn't set aside, each with the standing and the fraction that the rule gives them, and that amount rounded down.
- Its open questions are just the unknown people, and the dead whose children aren't confirmed.
- Each of its three totals is the exact sum of its shares. The amounts never come to more than the estate's value, and the rest is what's shown as left by rounding.

**What an executor can pay out,** however the open questions are then answered (src/promises.stet):
- No heir's share goes down.
- A share that's sent with no "May rise to" keeps its fraction, and its amount while the estate's value stays the same.
- No share rises past its "May rise to", and each is that high in some tree that keeps all that's known.

Adding a child to an open list, confirming a list, settling an unknown status, and editing a descendant's name or note or the estate's details, are each proved to count as such an answer (src/interview.stet, src/estates.stet). Nothing is promised across a correction: removing someone, changing a known status, reopening a list or adding to a confirmed one.

**The account** (src/accounting.stet, src/books.stet):
- It has rows for just the heirs and anyone else whose Paid isn't zero. Due is the rule's share rounded down, Paid is payments less repayments that aren't void, and Owed or Overpaid is the difference. Each total is the sum of its rows, and In hand is the value less all that's paid.
- To the cent, In hand plus Overpaid equals Owed plus what's held, without an heir or left by rounding, in any tree in which no id repeats.
- At the same value, no answer to an open question makes anyone overpaid, or more so.

**Searching the entries** (src/books.stet):
- A search finds just the entries that have its text in their person's name or, for the executor, in their reference, however old they are, and void or not. What a relative finds doesn't depend on any reference. Texts are compared by Stet's `unicode.name_key`, and what that ignores is only tested. So is looking a person's name up in the tree.
- It lists the last 100 matches, or all on request, last recorded first, and says truly how many more there are. A blank search matches every entry, and has no total.
- The total is the payments less the repayments that aren't void, over every match, to the cent.
- A search is a query, which the compiler doesn't let change anything, including the day's count of changes.

**Recording and voiding,** by the claims of today's exports (src/payments.stet):
- No payment, alone or in a round, takes anyone past their Due or leaves less in hand than is held. Voiding a repayment can do either.
- A payment or a repayment adds one entry, with the person, amount and date that were given. A round adds just the payments that its preview lists for the same estate and entries, which bring each heir up to its percentage of their Due, rounded down.
- Neither a repayment nor a voiding takes its person's Paid below zero. Voiding a void entry changes nothing.
- Each is refused unless it names the estate's current revision, and changes no estate's tree or details.
- Editing the details doesn't clear the value or change the currency unless every entry is void.

**Every mutation,** by the rules in src/state.stet:
- Only an estate's executor can change it, record or void its entries, delete it, or admit or remove a relative. A relative may accept, decline or leave.
- An admission becomes accepted only by a change that's made from its own address. So nobody's change lets someone at another address into an existing estate.
- Nobody can block or unblock for anyone else.
- No change gives two people in a tree the same id, or marks the deceased as anything but dead.
- Each change to an estate makes its next revision, and adds the event for that revision and no other. There's no revision, and so no event, unless its tree, its details or its entries have changed. No event is edited or removed while the estate exists, so a history gets no gaps.
- Recording or voiding an entry makes a revision. No entry is otherwise edited, or removed while its estate exists, and a void one stays void.
- Nobody can forge or edit a tip, or remove another relative's.
- A change that adds an event, an entry, an admission, a block or a tip, or accepts an invitation, raises its user's count for the day, which never passes 5,000.
- A deleted estate leaves no admissions, history, entries, removed names or tips in the tables.

**Today's exports,** each by its own claims, which a new one would need too:
- Editing or deleting an estate changes no other estate's tree or details.
- Admitting someone admits the address that was given. That, removing a relative, accepting, declining and leaving change nobody else's admission.
- Accepting, declining and blocking each need an invitation to that estate, from an executor who isn't blocked. Accepting lets its invitee in, and declining ends it.
- Blocking hides all of that executor's invitations. Blocking and unblocking change no admission, and no other block.
- An estate's link finds an invitation exactly when the user has one that isn't hidden. The home screen lists only those, and all of them if it says that no more are waiting. Each has the deceased's name.
- The executor's name and address, on an invitation, an estate or the list of estates, are those of the account that owns it. Her list says truly whether each relative in it has accepted.
- Admitting an address gets the same answer and leaves the same admissions, whoever else has an account and whoever has blocked her (src/privacy.stet).
- Confirming or reopening a list, setting a status, removing someone and deleting an estate are refused unless they name its current revision. An edit is refused if what it edits has changed.
- Just the executor and the relatives who have accepted can read an estate, its history, its account and its entries, and only she can list its relatives. The list of entries gives a reference to nobody but her. A tip is shown only to her, or to its author while they can read the estate.
- The report, account, entries, events, relatives and tips that are returned are those of the estate that was asked for. A user's list has just the estates that they may read.
- Anyone else who is signed in gets one fixed refusal from every call about an estate, whether or not it exists (src/privacy.stet). The exceptions are that an invitee can see and answer their invitation, and that looking for one gives everyone else none.

The compiler checks that only seven functions in src/access.stet can open a saved estate, event, entry, removed name or tip, apart from four that give the rules a revision or a Bool. They trust the user's id that they're given, so a new export has to pass its caller's.

## What's checked at run time
- That an account's email address never changes, on every write.
- That no id repeats in a tree that another release saved, when this one first starts. Such a release's histories aren't checked for gaps.
- That an estate's entries are numbered with no gap, and that whoever has one has a name, when they're read.
- That what a fraction is reduced by divides it exactly, on every call.

## What's only tested
src/model.tests is a separate model of the tree and its shares. Generated answers and corrections are given to it and to the real code, both directly and through the server, and the whole reports are compared. That covers:
- That a valid edit is accepted and recorded, and does just what was asked.
- Each person's parent, generation, count of descendants and percentage, and that totals are in lowest terms.
- That "May rise to" is left out when it would only repeat the share, and is reached by answering that nobody else was found.

src/ledger_model.tests does the same for the account, through the server. That covers:
- That a valid payment, repayment, round or voiding is accepted, and that entries prevent no correction and no new value.
- The name on each row and entry, why a row is due nothing, and that nobody has two rows.
- That a search goes by the name that an entry is listed under.

Other tests cover:
- That no other reply, such as the history, tells a relative anything of a reference.
- That a search ignores capitals and spaces at its ends, counts accents, gives no character a special meaning, and is refused over 100 characters.
- An entry's date and reference, the amount that a refusal gives, the limit of 5,000 entries, and that each of a round's payments counts toward the day's changes.
- That the account fits a phone and a sheet of paper, and that the sample's chart is at full size on a phone.
- All of the page, including its turning the report into "Settled" and "May rise to". Its figures are read back and compared with answers that were worked out by hand.
- The history's wording and pages, that the lists of tips, relatives and blocked executors leave nothing out, and the other limits.
- Who is named as a tip's author, and the counts in the list of estates.
- That a valid answer to an invitation succeeds, against a model in src/invitations.tests, and that declining and unblocking don't count toward the day's changes.
- Which invitations are the newest 20, how many more are waiting, and that large trees don't slow that list.
- That admissions from before there were invitations count as accepted, and that an estate from then has nothing paid, on data that such a release saved.
- That no other reply tells an executor whether an address has an account, or has blocked her. This doesn't compare how long replies take.
- That a child is refused if a sibling's name reads the same, and that an address can join only if it can be admitted.
- That no reply tells a visitor or an invitee about a tree, or a relative about another's admission or tips.
- Changes that are made at once, lost replies, crashes and restarts.
- The largest estate, and a day's worth of entries, on the built server. Their fractions, sums and searches are compared with Python's.
- That a 128 MB server still works for others once one account has made all the edits that a day allows.

## Reading it
Start with src/family.stet, src/shares.stet and src/report.stet, and then src/state.stet and src/access.stet. The proofs about shares build on each other in this order: inheritance, guarantees, best_case, faithful, promises. For payments, read ledger, statement, books and payments, whose claims use the words of accounting. The page starts in site/src/app.stet.

It uses Stet's look, data_table, tree_view, zoomable, dialog, toasts, tabs, tooltips and icons. These parts might have fitted and were left:
- tabs, for an estate's screens, since each has its own address and so is a link.
- data_table's search box, since it looks for separate words and ignores accents, where a search here is one phrase that may be refused.
- menus, since no row has more than two buttons, and an invitation's three answers should all be in view.
- combobox, for whom a tip is about, since a select keeps the tree's order and a question's link fills it in.
- panes, since the tree's side panel has to move below it on a phone, and needs no resizing.

## Putting it online
Stet's pages are experimental, and `stet doc KNOWN.pages` lists their known bugs.

For a hosting service, run `stet release --verify --target x86_64-linux-gnu` and then `stet deploy docker`, which adds a Dockerfile and out/backup. Ship everything in out/, and give it these settings. `stet doc DEPLOY BACKUPS` has the rest.
- HOST=0.0.0.0 serves other machines, and PORT is 8080 by default. HOSTS lists the names that people call it by, separated by commas, such as notes.example.com or a router's nas.lan or nas.fritz.box. The server refuses any other, apart from an address or a local name such as localhost.
- STET_BEHIND_PROXY=https says that a proxy in front of it handles TLS. With no proxy, as on a local network, set it to `none`. Passwords and cookies then travel unencrypted.
- DATA is the folder that it saves in, which has to be on a disk that lasts. After the first start, set DATA_THERE=1, so that it won't start empty if that disk is missing. Back it up with `out/backup --from FOLDER --to NEW_FOLDER`, and never with cp. A release refuses data that has a table or a version of a row which it doesn't know, so back up before upgrading.
- SMTP is the mail relay's HOST:PORT, and SMTP_LOGIN is user:password@HOST if it needs a login. MAIL_FROM is the sender's address, and SITE_URL is where a mail's links lead.
