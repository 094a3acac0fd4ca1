# Reviews

## 2027-01-08, at fa2382d

**No new bug.** The gaps below were each seen on the built server. The first is known, but it loses
money and goes against two rules that must always hold.

### For the owner to decide
1. **A run still pays the wrong member after a correction** (the open question in NOTES.md). Start
   from the ticket's data, close October, and correct book 1 to Cy. Run 1 then pays Ann 75,000 and
   Bo 25,000. Close November, and run 2 pays Cy 75,000. So 175,000 goes out on a fee of 100,000, and
   Ann is left at -75,000, with no book to earn it back. By the ticket and rule 15 she should keep
   none of it. README.md says to close first, but when the books are up to date the first open month
   is the present one, and closing it gets 409 `not_ended`. Neither the run nor `GET /balances`
   warns of the correction. Holding the money with an advance does work.
2. **One member of finance can pay themselves, despite `own_payment`.** One added a book under their
   own id, recorded their own fee of ₦10,000,000, read ten words, closed the month and made a run,
   which had a payment to them for all of it. They also corrected Ann's book, which had been paid
   for, to a second account of theirs. After the next close, a run paid that account for it again.
3. **No route tells finance who a book's author is,** or which books have been corrected.
   `GET /books/:id` leaves the author out, and finance's statement has only each author's totals.
   Yet step 5 of "Shutting out an admin" says to check those authors. Finance can only test a guess,
   by sending the whole book again for a 200 or a 409.
4. **A colleague's repeat undoes a corrected fee.** Boss records 100,000 under a key, and corrects
   it to 5. Another member of finance sends the first request under the same key, and the fee is
   100,000 again. README.md says that keys go by member, but rule 10 has no such exception.
5. **Runs outgrow their time limit, at ten times the size that was asked for.** With 10,000 authors
   who are all paid monthly, runs began to get 422 `over_cpu` after about 80 months, once eight
   times in a row. Nothing was saved, and it went through after a restart. README.md's "Size"
   doesn't give this limit.
6. **An author's statement fails sooner than "Size" says.** One of 1,080,000 lines got 500
   `over_cpu` on three tries of five, and one of 810,000 always worked. It can't be asked for in
   parts. Closing did better than "Size" says: 5.4 million lines took under a second.

These are already rules in NOTES.md, and work as it says, but can hurt an author:
- A view that's dated in an earlier month with no fee took back all 75,000 that Ann had earned.
- A thousand views at the same instant all counted, and took 99.98% of that reader's fee.
- A view that came before its book earned nothing, since the phone didn't resend it.
- An author with one reader saw that reader's exact fee.

### What was tried, and held
- 40 random histories of 160 steps over HTTP, against a separate word-by-word model. They mixed
  fees, late reports, corrections, closes, runs, statuses, advances and kills, with reports and runs
  repeated at the same time. Each chapter's earnings, both kinds of statement, reach, balances and
  payments agreed to the kobo, and no closed statement changed.
- The edges of the reading time and of a Lagos month, the years 0 to 9999, the largest integers, odd
  months, ids, titles, names and passwords, and malformed JSON. Nothing panicked.
- A stranger and a plain member on the finance routes, finance on the admin routes, and an admin's
  dismissal.
- Keys that were reused, or repeated after a refusal, a write that changed nothing, a password reset
  or a restart.
- Kills during eight streams of reports, which lost none that had been answered. A second server on
  the same folder is refused, as is a journal that's missing or cut in half. One that's cut within
  its last change starts without that change, and logs it. A linked folder works.
- The largest book under a key, and correcting 15 books of 2,000 chapters with 36 closed months.
