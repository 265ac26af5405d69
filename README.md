# Who Inherits What Share

A web app for settling an estate. The executor lists the children of someone who has died, and marks each as living, dead or unknown. The app asks only about the branches that matter, and shows each heir's exact share with the reason for it. Relatives whom she admits see the tree, the shares, the open questions and a history of her changes, and can send her private tips.

It divides an estate among descendants only, and knows nothing of wills, spouses or local law. SPEC.md is the brief, and NOTES.md has the rules and the open questions.

    stet run --watch    # serves it at http://127.0.0.1:8081, and needs Node 22.15 or later
    stet prove
    stet test --scripts

Create an account, with the code that `stet run` prints in place of mailing it, and choose "Try a sample family". A server from `stet build` also starts with no settings, but nobody can join until it has SMTP, which can be `log`.

## What's proved
For every tree, the function that divides an estate follows the rule in src/inheritance.stet: children share equally, a dead child's share passes down, and a branch with no survivors drops out. src/guarantees.stet proves that under that rule:
- The shares add up to exactly the whole estate, counting what's held or left without an heir.
- Only a living person inherits.
- A branch drops out, or the estate has no heir, exactly when everyone in it is dead and has a confirmed list of children.
- However the open questions are answered, no heir's share goes down.

For every mutation, by the rules in src/state.stet:
- Only an estate's executor can change it, delete it, or admit or remove a relative. A relative may leave.
- Each change to its tree or details adds to its history, which is never edited while the estate exists.
- Nobody can forge or edit a tip, or remove another relative's.
- A deleted estate leaves no admissions, history or tips in the tables.

A saved estate, its history and its tips can only be opened by three functions in src/access.stet. They are proved to do that only for the executor or an admitted relative, and for a tip only its author or the executor. That each query passes them the real user is only tested. The proofs take Stet's store and its sign-in on trust.

## What's only tested
- Editing the tree, which questions are asked, the history's wording, and refusing a screen that's out of date.
- The way from a division to the screen: matching shares to people, totals in lowest terms, amounts of money, and how far a share may rise. Shares and amounts are compared with a separate model on generated trees, and the largest tree's fractions with Python's.
- All of the page. Its figures are read back and compared with answers that were worked out by hand.
- That no reply tells a stranger about a tree, or a relative about another's admission or tips.
- Changes that are made at once, lost replies, crashes and restarts.

That an account's email address never changes is checked on every write.

## Reading it
Start with src/family.stet, src/shares.stet and src/report.stet, and then src/state.stet and src/access.stet. The page starts in site/src/app.stet.

It uses Stet's look, data_table, tree_view, zoomable, dialog, toasts, tabs, tooltips and icons. These parts might have fitted and were left:
- tabs, for an estate's screens, since each has its own address and so is a link.
- menus, since no row has more than two buttons.
- combobox, for whom a tip is about, since a select keeps the tree's order and a question's link fills it in.
- panes, since the tree's side panel has to move below it on a phone, and needs no resizing.

## Putting it online
Stet's pages are experimental, and `stet doc KNOWN.pages` lists their known bugs.

For a hosting service, run `stet release --verify --target x86_64-linux-gnu` and then `stet deploy docker`, which adds a Dockerfile and out/backup. Ship everything in out/, and give it these settings. `stet doc DEPLOY BACKUPS` has the rest.
- HOST=0.0.0.0 serves other machines, and PORT is 8080 by default. HOSTS lists the names that people call it by, separated by commas, such as notes.example.com or a router's nas.lan or nas.fritz.box. The server refuses any other, apart from an address or a local name such as localhost.
- STET_BEHIND_PROXY=https says that a proxy in front of it handles TLS. With no proxy, as on a local network, set it to `none`. Passwords and cookies then travel unencrypted.
- DATA is the folder that it saves in, which has to be on a disk that lasts. After the first start, set DATA_THERE=1, so that it won't start empty if that disk is missing. Back it up with `out/backup --from FOLDER --to NEW_FOLDER`, and never with cp.
- SMTP is the mail relay's HOST:PORT, and SMTP_LOGIN is user:password@HOST if it needs a login. MAIL_FROM is the sender's address, and SITE_URL is where a mail's links lead.
