# Reviews

## 2027-01-08, at f8e04da
Four small bugs, two of them in searching. I found no wrong share or account, no lost data, no panic, and no way to read or change someone else's estate.

### What I tried
All of it was on the built server, with the page in Chromium.
- 20 estates of random answers, corrections, payments, rounds, repayments and voidings, compared after each step with a model of my own: the shares, the account, a search, and what's refused.
- A stranger, a visitor, twelve copies of one payment at once, and a restart after a kill. Joining, signing in and resetting answer alike whether or not an address has an account, and admitting takes as long.
- Extreme amounts, dates and ids, odd addresses, and amounts typed in American, German, French and Indian browsers.
- Double clicks, typing ahead on a slow network, and voiding, removing and editing while another device changes the estate.
- 500 heirs with 4,000 entries. Listing them all takes under 4 seconds. The slowest search that's known took 0.14 seconds, and 16 of those at once didn't hold up another user.

### Bugs, worst first
1. **A search misses an entry that's listed with exactly the text that was typed.**
   - Input: in the sample, pay Margaret $100.00 with the reference `cheque  4417`, which has two spaces, and search for `cheque 4417`. Or rename Noah as `Noah  Hale`, pay a round of 50%, and search for `Noah Hale`.
   - Right: the entry is found. The ticket matches text "in the name that it's listed under, or in its reference", and the list shows "cheque 4417" and "Noah Hale", with one space. Nothing on the screen tells anyone to type two.
   - Seen: "Nothing matches", so Noah seems not to have been sent his $13,500.00. A no-break space or an invisible left-to-right mark in a name does the same, and pasted text often has those.
2. **Capitals make a difference in a Turkish name.**
   - Input: pay an heir named `İpek Yıldız`, and search for `YILDIZ` or `ipek`.
   - Right: her entry is found. Those are her names in capitals and in lower case, and the ticket and NOTES.md say that capitals make no difference.
   - Seen: no match, and a total of 0.00. `yıldız` and `İPEK` do find it.
3. **The page says that a saved answer may not have been saved.**
   - Input: on the sample's Questions screen, press "Yes, they are living", wait for "Your answer about Peter Hale is saved", and reload or leave the site while that shows. "There were no children" sets off the same prompt.
   - Right: the page reloads with no warning, since the answer is saved and is in the history.
   - Seen: the browser asks whether to leave. The next page says "Your last change may not have been saved before you left. Please check.", and still does 15 seconds later.
4. **The history writes the estate's value unlike any other amount.**
   - Input: change the sample's value to 1,250,000, and open History.
   - Right: "from $486,000.00 to $1,250,000.00". NOTES.md says that the history writes amounts "as in $62,000.00".
   - Seen: "Changed the value from 486000.00 USD to 1250000.00 USD.", right above "Recorded a payment of $100.00". src/history.tests expects that wording, so the note may be what's wrong.

### For the owner to decide
These look deliberate, or the spec allows them, but each could hurt a user.
- **A phone's apostrophe hides an entry.** `O'Brien` doesn't find `Sean O’Brien`, and a plain hyphen doesn't find a non-breaking one. NOTES.md says so, though the tree treats each pair as one name.
- **Two heirs with one name can't be told apart among the entries.** Rename Anna as Lily Hale, pay a round of 50%, and search for that name. The total is $40,500.00, which neither was sent, and nothing says that the two rows are different people's. The history and the question before voiding also give only a name.
- **A relative can't search by reference,** though the ticket gives everyone the same search. This is the open question in NOTES.md, and I'd keep it as it is.
- **A searched reference is in the page's address,** so it stays in the executor's browser history, and goes to a relative in a link that she copies from there. It wasn't in the server's log. An address with a search of over 100 characters lists every entry, with no message.
- **Voiding a repayment can spend what's held, and isn't refused.** In the sample, pay Margaret $100,000.00, have her repay it, pay a round of 100%, and void the repayment. That leaves $116,000.00 in hand against $216,000.00 held.
- **Adding a child to a confirmed list shows everyone under it as overpaid** until it's confirmed again, and an out-of-date screen can do that. After a round of 100% in the sample, a new child of Edith makes all $270,000.00 overpaid.
- **A date can be a day ahead.** At 12:43 UTC on January 8, a payment dated January 9 was accepted. NOTES.md rules out the future, but doesn't say that it goes by the earliest time zone.

## 2027-01-08, at ce4289a
A second review of the same code, which looked where the first didn't. It found two more small bugs, both about names. I found no wrong sum, no lost data, no panic, and no way into someone else's estate. The first choice for the owner matters more than either bug.

### What I tried
All of it was on the built server, with the page in Chromium.
- Printing the shares, the payments and the tree to PDF, with long names, the largest value and a dark theme. Deep and wide trees, at a phone's width too, and Hebrew and Arabic names.
- The interview's Undo, a child's name that's typed and not added, and sending a tip, paying or recording a round while another device changes the estate.
- Signing out and going Back, a relative who is removed with a tab open, and a session that ends under an open form, after which the same or another person signs in. Old reset links, another address's code, a request from another site, and markup in names.
- A mail relay that's down, refuses or hangs. Other people's mail still went, and a waiting code outlasted a restart.
- A payment whose reply is lost, followed by an outage and a restart. It was recorded once, and the page said so.
- A data file that can't grow, is damaged or is missing, and a second server on the same folder. Each was refused. A file that's cut short loses its later changes, with a warning in the log.
- Time zones from UTC−11 to UTC+14, two-digit years, and an account's last change of the day.
- A relative of 63 estates with 500 descendants each. Their list takes 0.05 seconds.

I didn't try backups, TLS, a real phone or another browser.

### Bugs, worst first
1. **A child can be entered twice, and takes two shares.**
   - Input: open an estate of $90,000.00, add the living children `Sean O'Brien`, `Sean O´Brien`, `Ayşe Yıldız` and `AYŞE YILDIZ`, and confirm the list. The second has U+00B4, which is often typed for an apostrophe on a German or Spanish keyboard.
   - Right: the second and the fourth are refused as already listed. NOTES.md says that two children can't have the same name, "whatever its capitals" or "kind of apostrophe or hyphen".
   - Seen: all four are accepted, and each has a "Settled" 1/4, or $22,500.00. These also pass as a different name: `` ` ``, `′`, `‛` or `＇` for the apostrophe, and `−` or `－` for a hyphen. The first review saw Turkish capitals fail only in a search.
2. **An invisible mark in a name turns the rest of a sentence backwards, amounts included.**
   - Input: in the sample, add U+202E, a right-to-left override, to the end of Margaret's name. Pay her $12,500.00, reopen Edith's list of children, and open Shares.
   - Right: "Margaret Okafor is overpaid by $12,500.00." A name shouldn't change the words around it, and the page already sees to that for an executor's own name.
   - Seen: "Margaret Okafor.00.005,21$ yb diaprevo si". In the history, adding such a child reads "fo dlihc a sa (gnivil)". So an executor can garble what her relatives rely on, with a name that looks ordinary. Plain Hebrew and Arabic names are fine.

### For the owner to decide
These look deliberate, or the spec allows them, but each could hurt a user.
- **If an heir dies after being paid, her share can be paid again, out of another heir's.** Ann and Ben share $100,000.00, and Ann is paid her half. Mark her as dead, and confirm her child Kit. Ann is then overpaid, and the form says that Kit is "owed $50,000.00", and records it with no warning. Ben is still owed $50,000.00, with $0.00 in hand. Paying him is refused as leaving "less in hand than is held", though nothing is held. README.md says that the app doesn't ask when a child died, but no screen does. A payment could warn whenever less is in hand than is owed and held.
- **"Settled" can rest on someone whom nobody can see.** Edith has Margaret and Robert. List Anna under Robert by mistake, and then correct him to unknown, which hides her. Margaret's 1/2 is "Settled", and "No open question can change this share". If he died childless, Anna comes back and has to be removed, and Margaret gets everything. Until then Anna is on neither the tree nor the shares, and can't be removed.
- **A tip doesn't say which of two namesakes it's about.** In the sample, add an unknown Peter Hale under June. The tip form offers "Peter Hale (grandchild)" twice. A tip that's sent from his own question reaches the executor as "About Peter Hale", so she could mark the wrong cousin as dead.
- **A payment can be dated before the death.** The sample accepts 2026-01-08, which is January's usual slip of the year. An entry can't be edited, so such a round has to be voided a payment at a time.
- **The history doesn't give a changed date of death,** old or new, as it does for a name or a value.
- **The tree cuts off what tells people apart.** The chart shows "John Smith (born 1950)" and "John Smith (born 1953)" both as "John Smith (born …", though the app itself advises adding a year. On a phone 375 pixels wide, the outline also loses the fraction from the fourth generation down, as in "inherits 1…". Choosing the person shows it all.
- **A tall chart prints badly.** With 96 descendants, it starts on the third page, and cards are split between pages. The outline prints well.
