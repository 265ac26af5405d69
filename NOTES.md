# Notes

## Open questions about the spec
None.

## Rules that must always hold
Who may see and do what:
- Anyone can join, and open an estate. They are then its executor, and can't be replaced.
- Only the executor can change an estate or its tree, record or void an entry, delete it, or admit a relative to it.
- A relative can read an estate only if its executor admitted them and they themselves then accepted. Admissions that were saved before there were invitations count as accepted.
- Until they accept, they see only the deceased's name, and the executor's name and address.
- Anyone else but the executor is answered as if the estate didn't exist. Nobody is in charge of the site, so there is no exception.
- Nobody can accept, decline, block or unblock for anyone else.
- An executor can't tell whether an address has an account until its owner accepts or declines, nor ever whether they have blocked her.
- A relative who is removed can read nothing more.
- A relative can send the executor a tip, which no other relative can read.
- A relative reads the account and its entries, but is never sent a reference, and can't learn anything of one by searching. So a relative's search looks only in names.
- Every change to an estate's tree, details or entries goes in a history that its relatives can read, and that nobody can rewrite. A request that changes nothing makes no event and no revision.

Names:
- No name turns the words or amounts around it, even in a name or an event that's already saved. Hebrew and Arabic names read from right to left.

The shares:
- The shares are exact fractions. With whatever is held or left without an heir, they add up to the whole estate.
- Children share equally, and a dead child's share passes to that child's children in the same way. When a child died makes no difference.
- Someone who descends by two lines has a separate share in each.
- A parent's whole share is held until their list of children is confirmed.
- A branch with no survivors drops out. A branch that may still have one doesn't, and its share is held.
- Only a living person inherits.
- The estate is without an heir only when every branch is known to have died out.
- Answering an open question never lowers a share that an heir has been shown. Only correcting an earlier answer can.
- Nor does an answer change a share that's shown as settled, or take one past what it "may rise to".

The payments:
- Due is what someone inherits today, and Paid is their payments less their repayments. A void entry is in no total.
- No payment, alone or in a round, takes an heir past their Due or leaves less in hand than is held.
- The executor is never shown a payment to record, while In hand is less than Owed plus what's held, without being told by how much. That's the *shortfall*.
- To the cent, In hand plus Overpaid equals Owed plus what's held, without an heir or left by rounding.
- Answering an open question never makes anyone overpaid, or more so.
- Nobody's Paid is ever below zero.
- An entry is never edited, and is removed only with its estate. Voiding one is for good.
- A round records just the payments that the executor was shown, or none of them.
- Payments change no share, and never prevent a correction to the tree or a new value.
- While any entry isn't void, the estate has a value and keeps its currency.
- Nothing is recorded or voided from a screen that is out of date.
- A search never misses an entry for being old or void.
- Two spellings that count as one name among siblings find the same entries.
- A search's total is exactly that of the entries that it found, listed or not, to the cent.
- Searching changes nothing, and doesn't count toward the day's changes.

The interview:
- The app asks for someone's children only if that person has died.
- Nothing is confirmed, overwritten or removed from a screen that is out of date. A child can be added from one, even just after their list was confirmed, which reopens it.

## Other rules that a user would notice
- The page asks before it's left, and then says that a change may not have been saved, only if the server hasn't yet replied to one. An offer of Undo, or a question that she hasn't answered, doesn't count.
- Adding or removing a child reopens their parent's list, and changing someone's status reopens their own.
- If a dead person is corrected to living or unknown, their descendants are set aside and get nothing. They come back if that person is marked as dead again.
- "May rise to" supposes that each unknown person has died, leaving only the descendants who are set aside under them.
- Two texts *read the same* whatever their capitals, extra spaces, invisible marks, or kind of space, apostrophe or hyphen. The letters i, I, İ and ı are one. Accents do count, though not whether an accented letter was typed as one character or two.
- A child can't be added or renamed so that their name reads the same as a sibling's. Such siblings who are already saved stay, and their names prevent no other change.
- A new name that shows as nothing is refused, whether it's a child's, the deceased's, a relative's or an account's. One that's already saved stays, and prevents no other change.
- A name is shown without any mark that overrides the direction of text, except in the field where it's edited.
- On a phone, the tree opens as an outline, and its chart gives each person a row, indented under their parent.
- An estate's value is optional. Each amount is rounded down to the cent, and what that leaves over is shown and given to nobody.
- Neither a date of death nor an entry's date can be in the future. That's judged by the earliest time zone, UTC+14, so a date is accepted once it has begun anywhere.
- Confirming a confirmed list, reopening an open one, or voiding a void entry succeeds unless the screen is out of date.
- The account needs the estate to have a value. It has a row for each heir, in the tree's order, and then for anyone else whose Paid isn't zero, which says why they're due nothing. The Shares screen warns when anyone is overpaid.
- An entry is for whole cents above zero, and may have a reference of up to 100 characters.
- The account, the payment form and a round's preview each warn of a shortfall, which doesn't itself stop a payment. The form and the preview also name each dead ancestor of those whom they pay whose Paid isn't zero, with that Paid, even if there's no shortfall.
- A payment that's too large is refused with the most that can be paid. If it's within what's owed, the refusal says that it would leave less in hand than is held or, when nothing is held, that too little is in hand. Refusals and the history write amounts in English, as in $62,000.00. The exception is a change of the estate's value, which the history writes as in "from 486000.00 USD to 1250000.00 USD".
- A round brings each heir's Paid up to a whole percentage of their Due, rounded down to the cent. One that pays nobody is refused. It makes one revision and one event.
- Voiding a repayment can leave its person overpaid, or less in hand than is held.
- Entries are listed last recorded first: the last 100, or all of them on request. A void one stays listed in its own currency, even once the estate has no value.
- A search finds the entries that have its text in the name that they're listed under or, for the executor, in their reference. The text is one phrase, in which no character is special. It finds whatever reads the same.
- A search of more than 100 characters is refused, counting any spaces at its ends. An empty one, or one of only spaces and invisible marks, gives the usual list.
- The matches are listed as entries are, under their count and their total: payments less repayments that aren't void, which can be below zero. The account isn't narrowed.
- A search is in the screen's address, so it stays through a reload, a new entry or a voiding. A printout says what was searched for.
- Entries follow their person through a change of name. Someone who is removed or set aside keeps theirs, under the name that they last had, and can still repay. Anyone added later is a different person.
- Each entry, the question before voiding it, the tip form and each tip give the person's kinship as the account does, while the tree shows them. A search doesn't look in it. A tip keeps the name that its person had when it was sent, and one from before tips had kinships has only that.
- Admitting an email address makes an invitation, before or after its owner joins. The app doesn't mail them.
- The home screen shows the 20 invitations that were sent last, and how many more are waiting. The size of their trees doesn't slow it. A link to any of an estate's screens leads its invitee to the invitation.
- Wherever a relative is shown the executor's name, her address is beside it.
- The executor's list marks each relative "Invited" or "Accepted", and she can remove either. If they accept just as she does, she is asked to press again. Declining or leaving takes them off it. Whoever is invited again has to accept again.
- Blocking an executor, from one of her invitations, hides all of them, present and future, also from their links. A hidden one can't be answered, and stays "Invited" in her list. Estates that were already accepted stay.
- A user's account page lists whom they have blocked. Unblocking brings back the invitations that still stand.
- An invitation that was accepted on one device can't then be answered from another.
- An address has to be in ASCII, both to join and to be admitted. An older account with any other can still sign in.
- Relatives read the executor's notes, but not the list of who else is admitted. A relative can give up their access.
- The history keeps the names of people who were renamed or removed, but never the text of a note.
- A removed relative's tips stay with the executor, under their email address.
- Deleting an estate is final, and takes its history, entries, admissions and tips with it.
- A tree has up to 500 descendants in 20 generations, counting those who are set aside. An executor has up to 100 estates, an estate up to 500 relatives, invited or accepted, and 5,000 entries, void or not, and a relative up to 20 tips waiting in each.
- An account can make up to 5,000 changes in a day, by UTC, counting admitting, accepting, blocking, sending a tip, and each entry that's made or voided. Removing a relative or a tip, declining, unblocking, leaving and deleting an estate don't count.
