# Reviews

## 2027-01-08, at f8e04da
Four small bugs, two of them in searching. I found no wrong share or account, no lost data, no panic, and no way to read or change someone else's estate.

### What I tried
All of it was on the built server, with the page in Chromium.
- 20 estates of random answers, corrections, payments, rounds, repayments and voidings, compared after each step with a model of my own: the shares, the account, a search, and what's refused.
- A stranger, a visitor, twelve copies of one payment at once, and a restart after a kill. Joining, signing in and resetting answer alike whether or not an address has an account, and admitting takes as long.
- Extreme amounts, dates and ids, odd addresses, and amounts typed in American, German, French and Indian browsers.
- Double clicks, typing ahead on a slow network, and voiding, removing and editing while another device changes the estate.
- 500 heirs with 4,000 entries. Listing them all takes under 4 seconds. The slowest search that's known took 0.14 seconds, and 16 of those at once didn't hold up another user.

### Bugs, worst first
1. **A search misses an entry that's listed with exactly the text that was typed.**
   - Input: in the sample, pay Margaret $100.00 with the reference `cheque  4417`, which has two spaces, and search for `cheque 4417`. Or rename Noah as `Noah  Hale`, pay a round of 50%, and search for `Noah Hale`.
   - Right: the entry is found. The ticket matches text "in the name that it's listed under, or in its reference", and the list shows "cheque 4417" and "Noah Hale", with one space. Nothing on the screen tells anyone to type two.
   - Seen: "Nothing matches", so Noah seems not to have been sent his $13,500.00. A no-break space or an invisible left-to-right mark in a name does the same, and pasted text often has those.
2. **Capitals make a difference in a Turkish name.**
   - Input: pay an heir named `İpek Yıldız`, and search for `YILDIZ` or `ipek`.
   - Right: her entry is found. Those are her names in capitals and in lower case, and the ticket and NOTES.md say that capitals make no difference.
   - Seen: no match, and a total of 0.00. `yıldız` and `İPEK` do find it.
3. **The page says that a saved answer may not have been saved.**
   - Input: on the sample's Questions screen, press "Yes, they are living", wait for "Your answer about Peter Hale is saved", and reload or leave the site while that shows. "There were no children" sets off the same prompt.
   - Right: the page reloads with no warning, since the answer is saved and is in the history.
   - Seen: the browser asks whether to leave. The next page says "Your last change may not have been saved before you left. Please check.", and still does 15 seconds later.
4. **The history writes the estate's value unlike any other amount.**
   - Input: change the sample's value to 1,250,000, and open History.
   - Right: "from $486,000.00 to $1,250,000.00". NOTES.md says that the history writes amounts "as in $62,000.00".
   - Seen: "Changed the value from 486000.00 USD to 1250000.00 USD.", right above "Recorded a payment of $100.00". src/history.tests expects that wording, so the note may be what's wrong.

### For the owner to decide
These look deliberate, or the spec allows them, but each could hurt a user.
- **A phone's apostrophe hides an entry.** `O'Brien` doesn't find `Sean O’Brien`, and a plain hyphen doesn't find a non-breaking one. NOTES.md says so, though the tree treats each pair as one name.
- **Two heirs with one name can't be told apart among the entries.** Rename Anna as Lily Hale, pay a round of 50%, and search for that name. The total is $40,500.00, which neither was sent, and nothing says that the two rows are different people's. The history and the question before voiding also give only a name.
- **A relative can't search by reference,** though the ticket gives everyone the same search. This is the open question in NOTES.md, and I'd keep it as it is.
- **A searched reference is in the page's address,** so it stays in the executor's browser history, and goes to a relative in a link that she copies from there. It wasn't in the server's log. An address with a search of over 100 characters lists every entry, with no message.
- **Voiding a repayment can spend what's held, and isn't refused.** In the sample, pay Margaret $100,000.00, have her repay it, pay a round of 100%, and void the repayment. That leaves $116,000.00 in hand against $216,000.00 held.
- **Adding a child to a confirmed list shows everyone under it as overpaid** until it's confirmed again, and an out-of-date screen can do that. After a round of 100% in the sample, a new child of Edith makes all $270,000.00 overpaid.
- **A date can be a day ahead.** At 12:43 UTC on January 8, a payment dated January 9 was accepted. NOTES.md rules out the future, but doesn't say that it goes by the earliest time zone.
