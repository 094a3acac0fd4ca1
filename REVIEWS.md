# Reviews

## 2027-01-08, at fa2382d

**No new bug.** The gaps below were each seen on the built server. The first is known, but it loses
money and goes against two rules that must always hold.

### For the owner to decide
1. **A run still pays the wrong member after a correction** (the open question in NOTES.md). Start
   from the ticket's data, close October, and correct book 1 to Cy. Run 1 then pays Ann 75,000 and
   Bo 25,000. Close November, and run 2 pays Cy 75,000. So 175,000 goes out on a fee of 100,000, and
   Ann is left at -75,000, with no book to earn it back. By the ticket and rule 15 she should keep
   none of it. README.md says to close first, but when the books are up to date the first open month
   is the present one, and closing it gets 409 `not_ended`. Neither the run nor `GET /balances`
   warns of the correction. Holding the money with an advance does work.
2. **One member of finance can pay themselves, despite `own_payment`.** One added a book under their
   own id, recorded their own fee of ₦10,000,000, read ten words, closed the month and made a run,
   which had a payment to them for all of it. They also corrected Ann's book, which had been paid
   for, to a second account of theirs. After the next close, a run paid that account for it again.
3. **No route tells finance who a book's author is,** or which books have been corrected.
   `GET /books/:id` leaves the author out, and finance's statement has only each author's totals.
   Yet step 5 of "Shutting out an admin" says to check those authors. Finance can only test a guess,
   by sending the whole book again for a 200 or a 409.
4. **A colleague's repeat undoes a corrected fee.** Boss records 100,000 under a key, and corrects
   it to 5. Another member of finance sends the first request under the same key, and the fee is
   100,000 again. README.md says that keys go by member, but rule 10 has no such exception.
5. **Runs outgrow their time limit, at ten times the size that was asked for.** With 10,000 authors
   who are all paid monthly, runs began to get 422 `over_cpu` after about 80 months, once eight
   times in a row. Nothing was saved, and it went through after a restart. README.md's "Size"
   doesn't give this limit.
6. **An author's statement fails sooner than "Size" says.** One of 1,080,000 lines got 500
   `over_cpu` on three tries of five, and one of 810,000 always worked. It can't be asked for in
   parts. Closing did better than "Size" says: 5.4 million lines took under a second.

These are already rules in NOTES.md, and work as it says, but can hurt an author:
- A view that's dated in an earlier month with no fee took back all 75,000 that Ann had earned.
- A thousand views at the same instant all counted, and took 99.98% of that reader's fee.
- A view that came before its book earned nothing, since the phone didn't resend it.
- An author with one reader saw that reader's exact fee.

### What was tried, and held
- 40 random histories of 160 steps over HTTP, against a separate word-by-word model. They mixed
  fees, late reports, corrections, closes, runs, statuses, advances and kills, with reports and runs
  repeated at the same time. Each chapter's earnings, both kinds of statement, reach, balances and
  payments agreed to the kobo, and no closed statement changed.
- The edges of the reading time and of a Lagos month, the years 0 to 9999, the largest integers, odd
  months, ids, titles, names and passwords, and malformed JSON. Nothing panicked.
- A stranger and a plain member on the finance routes, finance on the admin routes, and an admin's
  dismissal.
- Keys that were reused, or repeated after a refusal, a write that changed nothing, a password reset
  or a restart.
- Kills during eight streams of reports, which lost none that had been answered. A second server on
  the same folder is refused, as is a journal that's missing or cut in half. One that's cut within
  its last change starts without that change, and logs it. A linked folder works.
- The largest book under a key, and correcting 15 books of 2,000 chapters with 36 closed months.

## 2027-01-08, at 4c74b2b

**No new bug.** This review looked where the one above didn't: upgrades, a full disk or memory, a
year of readers, sessions, the clock and README.md's own steps. The six gaps above are still open.

### For the owner to decide
Each was seen on the built server. The first two start from the ticket's data, with October closed.
1. **An admin who is shut out can still be paid an author's earnings.** Boss reset the password of
   Fin, who is finance, signed in as Fin, and corrected book 1 to boss. The log has that under Fin's
   id, so it isn't among the lines that step 5 of "Shutting out an admin" goes through. After boss
   was demoted, both passwords were reset and November was closed, a run had a payment of Ann's
   75,000 to boss. The steps don't say to check what was done from accounts that the admin reset.
2. **A run pays out a fee that has already been refunded.** Ada's fee was corrected to 0, and run 1
   still had payments of 100,000. After November closed, Ann was at -75,000 and Bo at -25,000. That
   follows the rule that open statements don't count. But it's the same loss as in NOTES.md's open
   question, which only asks about a corrected author, and so does README.md's warning.
3. **A reset that wasn't done can get `already_done`.** Boss reset one member's password under a
   key, and then another's under the same key. The second got 409 `already_done`, which README.md
   gives as the answer to a repeat, and that member's old password and token still worked. A fee
   under a used key gets `key_reused`.
4. **No route shows an advance by its number, or lists advances or runs.** The log has only the
   number, and step 5 says to check each against the bank. An advance of 25,000 took Bo's balance to
   0, so he wasn't in `GET /balances` either. Finance would have to know whose account to open.
5. **One subscriber can fill the memory, within the quotas.** The quota of passages is for each
   book. With a limit of 300 MB, a reader with a fee of 0 stored 8.5 million one-word passages in
   856 books in three minutes. Even after a restart, Ada's report of a new book then got 507, and
   joining got 503. Nothing removes that reading or ends that subscription. Staff could still work.
6. **One subscriber can slow every write.** A reader with 10,000 passages in a chapter kept sending
   one report of 1,000 views, which changed nothing. Finance recorded 210 fees in ten seconds, down
   from 17,600. Sixteen connections did little more harm than one.

### What was tried, and held
- Data from builds of three earlier versions, with late reading and closed months. Each opened with
  the same statements, sessions and keys, and could be corrected. Going back was refused, or lost
  nothing. Kills at five points in the first start on a million closed lines left the right total.
- A year of 20,000 readers, each with 50 chapters a month and some of them late, on 16 connections,
  with closes and runs in between. No request failed, and payments and balances equalled the fees to
  the kobo. It took 1.5 GB, as README.md says, and came back in 16 s from a kill during a rewrite of
  the journal.
- Finance's statement for 1,080,000 lines, before and after correcting all 1,000 books (0.15 s).
- A journal that can't grow, a data folder that's moved or removed while in use, a journal that's
  replaced, and 61 flipped bits. Writes were refused, and no damaged data was served.
- Requests whose bodies were held back across a logout, a reset or a dismissal. Old tokens on twelve
  open connections just after a reset. Which of 21 sessions ends, also after a restart.
- A fee's key after a dismissal and a reappointment, a logout, or the loss of `state.repeats`. Odd
  keys, and the repeat of a run of 7,500 payments.
- In a simulation, a session's 30th day, closing on each side of midnight in Lagos, and a clock
  that's set back into a closed month.
- Yoruba and Hausa names, composed and decomposed accents, odd offsets and numbers, chunked bodies,
  bad admin settings, and README.md's example as it's written.
