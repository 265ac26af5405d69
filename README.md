# Who Inherits What Share

This web app helps an *executor*, the person who is settling an estate, to work out who inherits what. She lists the children of whoever has died, and marks each as living, dead or unknown. The app asks only about the branches that matter, and shows each heir's exact share with the reason for it. A share that depends on an open question is *held* until she answers it.

She can also record payments and repayments, which are called *entries*. The estate's account then shows what each heir is due, has been paid and is still owed. Relatives whom she invites, and who accept, can read all of this and a history of her changes, and can send her private tips.

## Try it
You need Stet, and Node 22.15 or later. Start the app from this folder:

    stet run --watch

1. When it prints "Open http://127.0.0.1:8081", go there and press **Create an account**.
2. Enter `ann@example.com`, `Ann` and `a-password`, and press **Join**. No mail is sent. Copy the code that the terminal prints under "Your code to join", and press **Join** again.
3. Press **Try a sample family**. Edith Hale has left $486,000.00. Her granddaughter Anna has 1/9, or $54,000.00, which "May rise to 1/6". Another 1/9 is held for Anna's brother Peter, who has lost touch.
4. Press **Continue the interview**. It asks "Is Peter Hale still living?" Press **No, they have died**, and then **There were no children**.
5. Open **Shares**. Peter's branch has dropped out, so Anna now has 1/6, or $81,000.00, and it's "Settled". Choose her row to see how that's worked out.

For a real estate, press **Open an estate** on the first screen, and answer its questions in the same way. Admit the family under **Relatives**, and pay the heirs under **Payments**.

## Limits
- It divides an estate among descendants only, and knows nothing of wills, spouses or local law.
- It doesn't ask when a child died. One who outlived the deceased may have a claim, through their own estate, that the app doesn't show.
- If a dead person is corrected to living or unknown, their descendants are *set aside*: they're hidden and get nothing until that person is marked as dead again. "Settled" can rest on someone who is set aside, and so isn't shown. If they were listed by mistake, the share can still change.
- It records payments, and doesn't make them. An entry can be dated before the death.
- Siblings' names and searches ignore capitals, spacing, invisible marks and the kind of apostrophe or hyphen. Other look-alikes count as different, such as a Latin A and a Cyrillic А, or O and 0. So a child can be entered twice that way, and a search can miss them.
- Relatives with one name are told apart by their kinship, which names only a parent. Namesakes whose parents are namesakes too can still look alike.
- The tree's chart cuts long names short, and a tall one prints badly. The outline prints well.
- Anyone may join, and a history is never trimmed. So a public server can be filled over time, despite each user's daily limit.

## What's proved
`stet prove` checks these for every input. The proofs stop at the server's reply, and cover only calls that return. They mostly say what can't go wrong, and not that a valid change is accepted. They take Stet's store, sign-in and big integers on trust, and know a user by their account's email address.

**The shares are right.**
- Children share equally, a dead child's share passes down, and a branch drops out just when it's known to have no survivors. Only the living inherit.
- The shares add up to exactly the whole estate, counting what's held or without an heir.
- The report lists everyone who isn't set aside, with their true fraction and its amount, rounded down. Its open questions are just the unknown people among them, and the dead whose children aren't confirmed.

**An answer doesn't undo what an heir was shown.**
- However the open questions are answered, no heir's fraction goes down or passes its "May rise to". One that has no "May rise to" stays the same.
- No answer makes anyone overpaid, or more so, while the estate's value stays the same.
- Nothing is promised across a correction, which is removing someone, changing a known status, reopening a list of children or adding to a confirmed one.

**The money adds up.**
- The account's figures follow from the shares and the entries, to the cent. That includes its *shortfall*, which is how much more it would take to pay all that's owed and still have what's held.
- No payment takes an heir past what they're due, or leaves less in hand than is held. Voiding a repayment can do either.
- No repayment or voiding leaves its person having repaid more than they were paid.
- A *round*, which pays every heir up to a percentage, records just the payments that its preview lists.
- A search finds just the entries that match, however old, and totals them exactly. It reads a name as the check of a sibling's name does. Looking up an entry's name, and which spellings count as the same, are only tested.

**An estate is private.**
- Only the executor and the relatives who have accepted can read it. An invitee can see and answer their invitation. To anyone else who is signed in, a call about it gives the same answer as if it didn't exist.
- The list of entries gives a reference, such as a cheque's number, only to the executor, and what a relative finds doesn't depend on one. A tip is shown only to her and its author.
- Admitting an address has the same result whether or not its owner has an account, or has blocked her.

**Changes are the executor's, and are on record.**
- Only she can change an estate or admit a relative, and nobody can accept or block for anyone else.
- Each change to the tree, details or entries adds one event to the history. While the estate exists, no event or entry is edited or removed, though an entry can be voided.
- Nobody can forge or edit a tip, and a deleted estate leaves no rows in the store's tables. Whatever a user adds raises their count for the day, which never passes 5,000.
- A screen that's out of date can't confirm or reopen a list, set a status, remove someone, record or void an entry, or delete the estate. Nor can a form overwrite details that have changed since it showed them.

The first three points of that last group are the store's rules, which also bind any call that's added later. All the rest is proved only of today's calls.

## What's checked as it runs
Every write is checked not to change a user's address. A tree that another release saved is checked for repeated ids when this one first starts, though its history isn't checked for gaps. Reading an estate's entries checks that they have no gap, and showing one checks that its person has a name. Each reduction of a fraction is checked to be exact.

## What's only tested
`stet test --scripts` runs the tests.
- **The whole page is only tested.** That includes its warnings, its "Settled" and "May rise to", and how it fits a phone or a sheet of paper. The tests read its figures back, and compare them with answers that were worked out by hand. They check that no name turns the text around it by reading each screen's characters, and not the order in which a browser draws them.
- **A valid change is accepted, and does just what was asked.** Generated edits, payments and answers to invitations are given both to the server and to separate, plain models, and the results are compared.
- **Names, wording and limits are right.** That covers the rules for a new name, the name and reason on each row, a preview's total, that a reference is saved, what an event or a refusal says, dates in the future, and the limits on an estate's size.
- **No other reply gives a secret away,** such as a reference in the history, or who else is admitted. This doesn't compare how long replies take. That joining saves the address which was confirmed is only tested too.
- **The server copes with faults and size.** The tests make changes at once, lose replies, crash and restart it, and open data that earlier releases saved. They also run the largest estate and a day's worth of entries through the built server.

## Reading it
SPEC.md is the brief, NOTES.md has the rules, and AGENTS.md says how to make a change.
- For the shares, read src/family.stet, shares.stet and report.stet. Their proofs build on each other in this order: inheritance, guarantees, best_case, faithful, promises.
- For the money, read ledger, statement, books and payments, whose claims use the words of statement_spec. In the code an estate's account is a *statement*, and an account is a user's.
- For what's saved and who may see it, read state, rules, access and privacy.
- The page starts in site/src/app.stet.

The page uses Stet's look, data_table, tree_view, zoomable, dialog, toasts, tabs, tooltips and icons. It leaves five parts that might have fitted:
- An estate's screens aren't tabs, since each has its own address and so is a link.
- The search doesn't use data_table's box, which looks for separate words and ignores accents.
- There are no menus, since no row has more than two buttons, and an invitation's three answers should all be in view.
- Whom a tip is about isn't a combobox, since a select keeps the tree's order and a question's link fills it in.
- The tree's side panel doesn't use panes, since it has to move below the tree on a phone, and needs no resizing.

## Putting it online
Stet's pages are experimental, and `stet doc KNOWN.pages` lists their known bugs.

A server from `stet build` starts with no settings, but nobody can join until it has SMTP, which can be `log`.

For a hosting service, run `stet release --verify --target x86_64-linux-gnu` and then `stet deploy docker`, which adds a Dockerfile and out/backup. Ship everything in out/, and give it these settings. `stet doc DEPLOY BACKUPS` has the rest.
- HOST=0.0.0.0 serves other machines, and PORT is 8080 by default. HOSTS lists the names that people call it by, separated by commas, such as notes.example.com or a router's nas.lan or nas.fritz.box. The server refuses any other, apart from an address or a local name such as localhost.
- STET_BEHIND_PROXY=https says that a proxy in front of it handles TLS. With no proxy, as on a local network, set it to `none`. Passwords and cookies then travel unencrypted.
- DATA is the folder that it saves in, which has to be on a disk that lasts. After the first start, set DATA_THERE=1, so that it won't start empty if that disk is missing. Back it up with `out/backup --from FOLDER --to NEW_FOLDER`, and never with cp. A release refuses data that has a table or a version of a row which it doesn't know, so back up before upgrading.
- SMTP is the mail relay's HOST:PORT, and SMTP_LOGIN is user:password@HOST if it needs a login. MAIL_FROM is the sender's address, and SITE_URL is where a mail's links lead.
