# Notes

## Open questions about the spec
None.

## Rules that must always hold
Who may see and do what:
- Whoever opens an estate is its executor, and can't be replaced. Only she can change it, record or void an entry, delete it, or admit a relative.
- A relative can read an estate only while she admits them, and once they themselves have accepted. Until then they see only the deceased's name, and her name and address. Admissions from before there were invitations count as accepted.
- Anyone else is answered as if the estate didn't exist. Nobody is in charge of the site, so there is no exception.
- Nobody can accept, decline, block or unblock for anyone else.
- An executor can't tell whether an address has an account until its owner accepts or declines, nor ever whether they have blocked her.
- A relative can't read another's tip, and can't learn anything of an entry's reference, even by searching.

Changes:
- Every change to an estate's tree, details or entries goes in a history that its relatives can read, and that nobody can rewrite. A request that changes nothing makes no event and no revision.
- Nothing is confirmed, overwritten, removed, recorded, voided or undone from a screen that is out of date. From one that isn't, confirming a confirmed list, reopening an open one or voiding a void entry succeeds. A child can be added from either, even just after their list was confirmed.

The shares:
- The shares are exact fractions. With whatever is held or left without an heir, they add up to the whole estate.
- Children share equally, and a dead child's share passes to that child's children in the same way, whenever that child died. Only a living person inherits, and someone who descends by two lines has a separate share in each.
- The app asks for someone's children only if that person has died, and holds their whole share until the list is confirmed.
- A branch with no survivors drops out, and one that may still have a survivor is held. The estate is without an heir only when every branch is known to have died out.
- Answering an open question never lowers a share that an heir has been shown, changes a settled one, takes one past what it "may rise to", or makes anyone overpaid or more so. Only a correction can.

The payments:
- Due is what someone inherits today. Paid is their payments less their repayments, and is never below zero. A void entry is in no total.
- To the cent, In hand plus Overpaid equals Owed plus what's held, without an heir or left by rounding.
- No payment, alone or in a round, takes an heir past their Due or leaves less in hand than is held.
- The executor is never shown a payment to record during a shortfall without being told its size. The account, the payment form and a round's preview each warn of it, and it doesn't itself stop a payment.
- An entry is never edited, and is removed only with its estate. Voiding one is for good.
- A round records just the payments that the executor was shown, or none of them.
- Entries change no share, and never prevent a correction to the tree or a new value. But while any isn't void, the estate has a value and keeps its currency.
- A search finds every entry, however old or void, that has its text in the name that it's listed under or, for the executor, in its reference. Two spellings that count as one name among siblings find the same entries. Its total is exactly that of all the matches, listed or not. It changes nothing, not even the day's count of changes.

Names:
- No name turns the words or amounts around it, even in a name or an event that's already saved. So a mark that overrides the direction of text is left out everywhere but in the field where it's edited. Hebrew and Arabic names read from right to left.

## Other rules that a user would notice
The tree:
- Adding or removing a child reopens their parent's list, and changing someone's status reopens their own.
- "May rise to" supposes that each unknown person has died, leaving only the descendants who are set aside under them.
- On a phone, the tree opens as an outline, and its chart gives each person a row, indented under their parent.

Names:
- A new name is refused if it shows as nothing, whoever's it is, and a child's is refused if it counts as the same as a sibling's. A name that's already saved stays, and prevents no other change.
- Among siblings and in a search, the letters i, I, İ and ı are one. Accents count, though not whether an accented letter was typed as one character or two.
- Entries follow their person through a change of name. Someone who is removed or set aside keeps theirs, under the name that they last had, and can still repay. Anyone added later is a different person. A tip keeps the name that its person had when it was sent.
- Each entry, the question before voiding it, the tip form and each tip give the person's kinship as the account does, while the tree shows them. A tip from before tips had kinships gives none.

Amounts and dates:
- An estate's value is optional, but the account needs one. Each amount is rounded down to the cent, and what that leaves over is shown and given to nobody.
- Neither a date of death nor an entry's date can be in the future. That's judged by the earliest time zone, UTC+14, so a date is accepted once it has begun anywhere.
- Refusals and the history write amounts in English, as in $62,000.00. The exception is a change of the estate's value, as in "from 486000.00 USD to 1250000.00 USD".

The payments:
- The account has a row for each heir, in the tree's order, and then for anyone else whose Paid isn't zero, which says why they're due nothing. The Shares screen warns when anyone is overpaid.
- An entry is for whole cents above zero, and may have a reference of up to 100 characters.
- The payment form and a round's preview name each dead ancestor of those whom they pay whose Paid isn't zero, with that Paid, even if there's no shortfall.
- A payment that's too large is refused with the most that can be paid. If it's within what's owed, the refusal says that it would leave less in hand than is held or, when nothing is held, that too little is in hand.
- A round brings each heir's Paid up to a whole percentage of their Due, rounded down to the cent, in one revision and one event. One that pays nobody is refused.
- Entries are listed last recorded first: the last 100, or all of them on request. A void one stays listed in its own currency, even once the estate has no value.
- A search is one phrase of up to 100 characters, counting any spaces at its ends. No character in it is special, and it doesn't look in a kinship. One that shows as nothing gives the usual list. The matches are listed as entries are, under their count and their total: payments less repayments, which can be below zero. The search is in the screen's address, so it stays through a reload or a change, and a printout says what it was.

Relatives:
- Admitting an email address makes an invitation, before or after its owner joins. The app doesn't mail them. A link to any of the estate's screens leads them to the invitation.
- An address has to be in ASCII, both to join and to be admitted. An older account with any other can still sign in.
- The home screen shows the 20 invitations that were sent last, and how many more are waiting. The size of their trees doesn't slow it. One that was accepted on one device can't then be answered from another.
- Wherever a relative is shown the executor's name, her address is beside it.
- The executor's list marks each relative "Invited" or "Accepted", and she can remove either. If they accept just as she does, she is asked to press again. Declining or giving up their access takes them off it. Whoever is invited again has to accept again.
- Blocking an executor, from one of her invitations, hides all of them, present and future, also from their links. A hidden one can't be answered, and stays "Invited" in her list. Estates that were already accepted stay. A user's account page lists whom they have blocked, and unblocking brings back the invitations that still stand.
- Relatives read the executor's notes, but not the list of who else is admitted. The history keeps the names of people who were renamed or removed, but never the text of a note.
- Only its author or the executor can remove a tip. A removed relative's tips stay with her, under their email address.

Leaving, deleting and limits:
- The page asks before it's left, and then says that a change may not have been saved, only if the server hasn't yet replied to one. An offer of Undo, or a question that she hasn't answered, doesn't count.
- Deleting an estate is final, and takes its history, entries, admissions and tips with it.
- A tree has up to 500 descendants in 20 generations, counting those who are set aside. An executor has up to 100 estates, an estate up to 500 relatives, invited or accepted, and 5,000 entries, void or not, and a relative up to 20 tips waiting in each.
- A user can make up to 5,000 changes in a day, by UTC, counting admitting, accepting, blocking, sending a tip, and each entry that's made or voided. Removing a relative or a tip, declining, unblocking, leaving and deleting an estate don't count.
