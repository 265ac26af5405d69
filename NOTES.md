# Notes

## Open questions about the spec
- **Does it matter when a child died?** In law, a child who outlived the deceased and died later often inherits through their own estate. The spec has only "dead", so every dead child's share passes to their children.
- **What is a share while a list of children may be incomplete?** Nobody can tell, so the whole of that parent's share is held until the executor confirms the list.
- **Can someone descend from the deceased by two lines,** as a child of two cousins does? They are entered once in each line and get a share in each. The app doesn't add the two together.
- **Can the executor be replaced?** The spec doesn't say, so an estate stays with whoever opened it.
- **Should a child be refused if their list has just been confirmed on another device?** They are added and the list reopens, so a share that was shown as settled is held again. That counts as a correction. Refusing would keep the share settled, but could leave out a real heir.
- **Should a relative have to accept an admission?** Anyone can put an estate in anyone's list, under any executor's name, and can put it back after they leave. So a forged estate looks like the real one, and enough large ones make that list slow. The alternative is an invitation to accept or block, which shows the executor's address.
- **Should anyone be able to join?** One account's additions are limited each day, but a history is never trimmed. So many accounts, or one over many days, can still fill the server, and nobody is in charge to remove them. The alternative is joining by invitation.

## Rules that must always hold
Who may see and do what:
- Anyone can join, and open an estate. They are then its executor.
- Only the executor can change an estate or its tree, delete it, or admit a relative to it.
- Only the executor and the relatives she has admitted can read an estate. Anyone else is answered as if it didn't exist. Nobody is in charge of the site, so there is no exception.
- A relative who is removed can read nothing more.
- A relative can send the executor a tip, which no other relative can read.
- Every change to an estate's tree or details goes in a history that its relatives can read, and that nobody can rewrite.

The shares:
- The shares are exact fractions. With whatever is held or left without an heir, they add up to the whole estate.
- Children share equally, and a dead child's share passes to that child's children in the same way.
- A branch with no survivors drops out. A branch that may still have one doesn't, and its share is held.
- Only a living person inherits.
- The estate is without an heir only when every branch is known to have died out.
- Answering an open question never lowers a share that an heir has been shown. Only correcting an earlier answer can.
- Nor does an answer change a share that's shown as settled, or take one past what it "may rise to".

The interview:
- The app asks for someone's children only if that person has died.
- Nothing is confirmed, overwritten or removed from a screen that is out of date. A child can be added from one.

## Other rules that a user would notice
- Adding or removing a child reopens their parent's list, and changing someone's status reopens their own.
- If a dead person is corrected to living or unknown, their descendants are set aside and get nothing. They come back if that person is marked as dead again.
- "May rise to" supposes that each unknown person has died, leaving only the descendants who are set aside under them.
- Two children of one parent can't have the same name, whatever its capitals, extra spaces, invisible marks, or kind of apostrophe or hyphen. Accents do count.
- An estate's value is optional. Each amount is rounded down to the cent, and what that leaves over is shown and given to nobody.
- A date of death can't be in the future.
- A relative is admitted by email address, before or after they join. The app doesn't mail them, and doesn't tell the executor whether they have an account.
- An address has to be in ASCII, both to join and to be admitted. An older account with any other can still sign in.
- Relatives read the executor's notes, but not the list of who else is admitted. A relative can give up their access.
- The history keeps the names of people who were renamed or removed, but never the text of a note.
- A removed relative's tips stay with the executor, under their email address.
- Deleting an estate is final, and takes its history, admissions and tips with it.
- A tree has up to 500 descendants in 20 generations, counting those who are set aside. An executor has up to 100 estates, an estate up to 500 admitted relatives, and a relative up to 20 tips waiting in each.
- An account can make up to 5,000 changes in a day, by UTC, counting admissions and tips. Removing a relative or a tip, leaving and deleting an estate don't count.
