# Who Inherits What Share

A web app for settling an estate. The executor lists the children of someone who has died, and marks each as living, dead or unknown. The app asks only about the branches that matter, and shows each heir's exact share with the reason for it. She records what each heir is paid, singly or in rounds, and it shows what's still owed and warns if a correction leaves anyone overpaid, or too little in hand for what's owed and held. The entries can be searched by name, and for her by reference too, with a total of what's found. A relative whom she admits gets an invitation that shows her address, and can accept it, decline it or block her. Those who accept see the tree, the shares, the open questions, the payments and a history of her changes, and can send her private tips.

It has these limits:
- It divides an estate among descendants only, and knows nothing of wills, spouses or local law.
- It doesn't ask when a child died. One who outlived the deceased may have a claim, through their own estate, that the app doesn't show.
- It records payments, and doesn't make them.
- Siblings' names and searches ignore capitals, spacing, invisible marks and the kind of apostrophe or hyphen. Other look-alikes count as different, such as a Latin A and a Cyrillic А, or O and 0. So a child can be entered twice that way, and a search can miss them.
- Relatives with one name are told apart by their kinship, which names only a parent. Namesakes whose parents are namesakes too can still look alike.
- Anyone may join, and a history is never trimmed. So a public server can be filled over time, despite each account's daily limit.

SPEC.md is the brief, and NOTES.md has the rules.

    stet run --watch    # serves it at http://127.0.0.1:8081, and needs Node 22.15 or later
    stet prove
    stet test --scripts

Create an account, with the code that `stet run` prints in place of mailing it, and choose "Try a sample family". A server from `stet build` also starts with no settings, but nobody can join until it has SMTP, which can be `log`.

## What's proved
The proofs take Stet's store, its sign-in and its big integers on trust. These gaps apply to all of them:
- They stop at the server's reply. What the page shows and sends is only tested.
- They cover calls that return, and mostly say what can't go wrong. That a valid change is accepted, and that an edit to the tree does just what was asked, is only tested.
- They know a user by their account's email address. That joining saves the address which they confirmed is only tested.

Someone is *set aside* if they're listed under a person who is no longer marked as dead. A *revision* is the number of an estate's latest change. The page sends the one that it shows, so that the server can refuse a screen that's out of date.

**The shares.** For every tree, children share equally, a dead child's share passes down, and a branch with no survivors drops out (src/inheritance.stet, src/guarantees.stet).
- The shares add up to exactly the whole estate, counting what's held or left without an heir.
- Only a living person inherits.
- A branch drops out, or the estate has no heir, exactly when everyone in it is dead and has a confirmed list of children.

**The report of the shares** (src/faithful.stet):
- It lists everyone who isn't set aside, says truly what becomes of their share, and gives its fraction and its amount, rounded down.
- Its open questions are just the unknown people, and the dead whose children aren't confirmed.
- Its totals for what's inherited, held and without an heir are each the exact sum of their shares. Their amounts never come to more than the estate's value, and the rest is shown as left by rounding.

**What an executor can rely on,** however the open questions are then answered (src/promises.stet):
- No heir's fraction goes down.
- An heir's fraction stays the same if it has no "May rise to". A share that's held has no such promise.
- No fraction rises past its "May rise to", and it is that high in some family that fits all that's known.

An answer is adding a child to an open list, confirming a list, or settling an unknown status. The promises also outlast a new name, a new note or an edit of the estate's details, though amounts follow the estate's value (src/interview.stet, src/estates.stet). Nothing is promised across a correction: removing someone, changing a known status, reopening a list or adding to a confirmed one.

**The account** (src/statement_spec.stet, src/books.stet):
- It has rows for just the heirs and anyone else whose Paid isn't zero.
- Due is the person's share, rounded down. Paid is their payments less their repayments, leaving out void ones. Owed or Overpaid is the difference.
- Each total is the sum of its rows, and In hand is the estate's value less all that's paid.
- To the cent, In hand plus Overpaid equals Owed plus what's held, without an heir or left by rounding.
- Its shortfall is exactly what In hand lacks to pay all that's owed and still have what's held, and is zero if it lacks nothing.
- While the estate's value stays the same, no answer makes anyone overpaid, or more so.

**Searching the entries** (src/books.stet):
- A search finds just the entries that have its text in their person's name or, for the executor, in their reference. It misses none for being old or void.
- Two spellings that count as one name among siblings find the same entries.
- What a relative finds doesn't depend on any reference.
- It lists the last 100 matches, or all on request, last recorded first, and says truly how many more there are.
- Its total is the payments less the repayments among all the matches, leaving out void ones, to the cent. A blank search matches every entry, and has no total.
- Searching changes nothing, not even the day's count of changes, since the compiler doesn't let a query do so.

Looking up a person's name is only tested, and so is which texts count as the same. The check of a sibling's name is proved to use the same rule as a search (src/family.stet), but that every new name goes through that check is only tested.

**Recording and voiding** (src/payments.stet):
- No payment, alone or in a round, takes anyone past their Due or leaves less in hand than is held. Voiding a repayment can do either.
- A payment or a repayment adds one entry, with the person, amount and date that were given. Saving its reference is only tested.
- A round brings each heir up to its percentage of their Due, rounded down. It adds just the payments that a preview of that percentage lists at that revision. The preview's names and total are only tested.
- A preview comes with the account at its own revision, including the shortfall. That the page then warns is only tested.
- Neither a repayment nor a voiding takes its person's Paid below zero. Voiding a void entry changes nothing.
- Each of these is refused unless it gives the current revision, and none changes any estate's tree or details.
- The estate's value can't be cleared, nor its currency changed, unless every entry is void (src/estates.stet).

**Every change that's saved,** including by code that's added later (src/state.stet):
- Only an estate's executor can change it, record or void its entries, delete it, or admit or remove a relative. A relative may accept, decline or leave.
- Only the owner of an invited address can accept. So nobody can let anyone else into an existing estate.
- Nobody can block or unblock for anyone else.
- No two people in a tree get the same id, which the proofs about shares rely on, and the deceased stays marked as dead.
- Each change to an estate's tree, details or entries makes the next revision, and adds one event to its history. Nothing else does.
- While an estate exists, no event is edited or removed. What an event says, and that the history's pages show them all, is only tested.
- While an estate exists, an entry can be voided, but not edited or removed. A void one stays void.
- Nobody can forge or edit a tip, and only its author or the executor can remove it.
- Adding an event, an entry, an admission, a block or a tip, or accepting an invitation, raises that user's count for the day, which never passes 5,000.
- A deleted estate leaves no admissions, history, entries, removed names or tips in the store's tables.

Only that list binds a new call. Everything else here is proved of today's calls, so a new one would need claims of its own.

**Who can read what:**
- Just the executor and the relatives who have accepted can read an estate, its history, its account and its entries. A user's list has just the estates that they may read.
- Only the executor can list an estate's relatives, and the list of entries gives a reference to nobody but her.
- A tip is shown only to her, or to its author while they can read the estate.
- The report, account, entries, events, relatives and tips in a reply are those of the estate that was asked for.
- Anyone else who is signed in gets the same refusal from every call about an estate, whether or not it exists (src/privacy.stet). There are two exceptions: an invitee can see and answer their invitation, and anyone else who looks for one is told that there's none.

**Invitations:**
- Admitting someone admits the address that was given. The result doesn't depend on whether it has an account, or has blocked the executor (src/privacy.stet).
- Admitting, removing a relative, accepting, declining and leaving change nobody else's admission.
- Accepting, declining and blocking each need an invitation to that estate, from an executor who isn't blocked. Accepting lets its invitee in, and declining ends it.
- Blocking an executor hides all of her invitations. Blocking and unblocking change no admission, and no other block.
- An estate's link finds an invitation exactly when the user has one that isn't hidden. The home screen lists only such invitations, and all of them unless it says that more are waiting. Each has the deceased's name.
- The executor's name and address, on an invitation, an estate or the list of estates, are those of the account that owns the estate.
- Her list of relatives says truly whether each has accepted. That it leaves nobody out is only tested.

**Editing:**
- Confirming or reopening a list, answering whether someone is living, removing someone and deleting an estate are refused unless they give the current revision.
- An edit of a person or of the estate's details is refused if they no longer match what the form showed.
- Editing or deleting an estate changes no other estate's tree or details.

The compiler checks that only seven functions in src/access.stet can open a saved estate, event, entry, removed name or tip. Four more, in src/state.stet, look inside one only to give the rules a revision or a yes or no. The seven trust the user's id that they're given, so a new call has to pass its caller's.

## What's checked at run time
- That an account's email address never changes, on every write.
- That no id repeats in a tree that another release saved, when this one first starts. Such a release's histories aren't checked for gaps.
- That an estate's entries are numbered with no gap, and that whoever has one has a name, when they're read.
- That what a fraction is reduced by divides it exactly, on every call.

## What's only tested
src/model.tests is a separate model of the tree and its shares. Generated answers and corrections are given to it and to the real code, both directly and through the server, and the whole reports are compared. That covers:
- That a valid edit is accepted and recorded, and does just what was asked.
- Each person's parent, generation, count of descendants and percentage, and that totals are in lowest terms.
- That "May rise to" is left out when it would only repeat the share, and is reached by answering that nobody else was found.

src/ledger_model.tests does the same for the account, through the server. That covers:
- That a valid payment, repayment, round or voiding is accepted, and that entries prevent no correction and no new value.
- The name on each row and entry, why a row is due nothing, and that nobody has two rows.
- Which of an heir's dead ancestors have been paid, and that everyone can be paid in full unless there's a shortfall.
- That a search goes by the name that an entry is listed under.

Other tests cover:
- That no other reply, such as the history, tells a relative anything of a reference.
- Which spellings read the same, and that a search gives no character a special meaning, doesn't look in a kinship, and is refused over 100 characters.
- That the account, the payment form and a preview warn of a shortfall, even one that another device has just made.
- That entries, tips, the tip form and the question before voiding give the kinship that the account does.
- That no name turns the text around it. The tests read each screen's characters, and not the order in which a browser draws them.
- That a new name which shows as nothing is refused, and that names which an earlier release saved prevent no other change.
- That leaving the page brings a warning only while the server hasn't replied to a change.
- That an entry keeps its reference and can't be dated in the future, the amount that a refusal gives, the limit of 5,000 entries, and that each of a round's payments counts toward the day's changes.
- That the account fits a phone and a sheet of paper, and that the sample's chart is at full size on a phone.
- All of the page, including its turning the report into "Settled" and "May rise to". Its figures are read back and compared with answers that were worked out by hand.
- The history's wording and pages, that the lists of tips, relatives and blocked executors leave nothing out, and the other limits.
- Who is named as a tip's author, and the counts in the list of estates.
- That a valid answer to an invitation succeeds, against a model in src/invitations.tests, and that declining and unblocking don't count toward the day's changes.
- Which invitations are the newest 20, how many more are waiting, and that large trees don't slow that list.
- That admissions from before there were invitations count as accepted, and that an estate from then has nothing paid, on data that such a release saved.
- That no other reply tells an executor whether an address has an account, or has blocked her. This doesn't compare how long replies take.
- That a child is refused if a sibling's name reads the same, and that an address can join only if it can be admitted.
- That no reply tells a visitor or an invitee about a tree, or a relative about another's admission or tips.
- Changes that are made at once, lost replies, crashes and restarts.
- The largest estate, and a day's worth of entries, on the built server. Their fractions, sums and searches are compared with Python's.
- That a 128 MB server still works for others once one account has made all the edits that a day allows.

## Reading it
Start with src/family.stet, src/shares.stet and src/report.stet, and then src/state.stet and src/access.stet. The proofs about shares build on each other in this order: inheritance, guarantees, best_case, faithful, promises. For payments, read ledger, statement, books and payments, whose claims use the words of accounting. The page starts in site/src/app.stet.

It uses Stet's look, data_table, tree_view, zoomable, dialog, toasts, tabs, tooltips and icons. These parts might have fitted and were left:
- tabs, for an estate's screens, since each has its own address and so is a link.
- data_table's search box, since it looks for separate words and ignores accents, where a search here is one phrase that may be refused.
- menus, since no row has more than two buttons, and an invitation's three answers should all be in view.
- combobox, for whom a tip is about, since a select keeps the tree's order and a question's link fills it in.
- panes, since the tree's side panel has to move below it on a phone, and needs no resizing.

## Putting it online
Stet's pages are experimental, and `stet doc KNOWN.pages` lists their known bugs.

For a hosting service, run `stet release --verify --target x86_64-linux-gnu` and then `stet deploy docker`, which adds a Dockerfile and out/backup. Ship everything in out/, and give it these settings. `stet doc DEPLOY BACKUPS` has the rest.
- HOST=0.0.0.0 serves other machines, and PORT is 8080 by default. HOSTS lists the names that people call it by, separated by commas, such as notes.example.com or a router's nas.lan or nas.fritz.box. The server refuses any other, apart from an address or a local name such as localhost.
- STET_BEHIND_PROXY=https says that a proxy in front of it handles TLS. With no proxy, as on a local network, set it to `none`. Passwords and cookies then travel unencrypted.
- DATA is the folder that it saves in, which has to be on a disk that lasts. After the first start, set DATA_THERE=1, so that it won't start empty if that disk is missing. Back it up with `out/backup --from FOLDER --to NEW_FOLDER`, and never with cp. A release refuses data that has a table or a version of a row which it doesn't know, so back up before upgrading.
- SMTP is the mail relay's HOST:PORT, and SMTP_LOGIN is user:password@HOST if it needs a login. MAIL_FROM is the sender's address, and SITE_URL is where a mail's links lead.
