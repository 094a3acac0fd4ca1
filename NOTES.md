# Notes

## Open questions for the owner
- **Should a fee that's already saved for a year before 2010 stop making its reader a subscriber?**
  For now it still does, even at 0. So that reader's views from a reset clock still count, and what
  they've taken from an author isn't given back.
- **Should admins share their keys too?** Another admin who resends a change of role or a password
  reset under its key does it again, even if it has since been undone. For now an admin's keys for
  those stay their own, since otherwise two admins who chose the same key could be told that a
  dismissal or a reset was done when it wasn't.

## Rules that must always hold
1. A word earns money at most once per reader, however often it is reread.
2. Author shares and the unallocated remainder equal the distributable fees to the kobo.
3. A range shown for less than the minimum reading time earns nothing.
4. A closed month's statement never changes. Late reading, or a corrected author, appears as an
   adjustment in an open one.
5. What an author earns in the end doesn't depend on when, in what order or how often the phones
   upload their reports, if they resend what README.md says to and the reader is within the quotas.
6. An author sees only their own earnings and reach, and never who read.
7. Only finance staff add books, correct their authors, record fees and close months, and only a
   reader reports their own reading.
8. Once a password is replaced, neither the old password nor any earlier token gets in, even after a
   restart.
9. Only an admin of a higher role can change another member's password or role.
10. A fee that's repeated under its key never undoes a later correction, whoever repeats it. Nor
    does a repeated correction of a book's author.
11. No kobo is paid twice: a run pays only what's owed at that moment, however requests repeat or
    overlap.
12. Each author's closed earnings equal their advances, paid and pending payments and balance, to
    the kobo.
13. A run's amounts never change, and paying changes no statement.
14. Only finance staff make runs, set a payment's status, and record or cancel advances. Nobody, not
    even an admin, sets their own payment's status, or records or cancels their own advance, or
    corrects a book's author to themselves.
15. All that a book earns ends up with its right author, and the wrong one keeps none of it.
16. A correction moves no money but that book's.
17. A run never pays what an author's adjustments are already taking back, and what it holds is
    never lost.
18. A reset gets `already_done` only if that member's password was reset under that key.

Keys that earlier versions saved are exceptions to rules 10 and 18, as README.md says.

## Other rules
- The service takes no cut. Finance records, for each reader and month, the amount that is meant for
  authors.
- The minimum reading time is 100 ms a word, and at least a second. Each showing is judged alone, so
  several quick flips don't add up to a reading.
- A word belongs to the month in which it was first read, whenever the report arrives, and that
  month's fee is divided again. So an adjustment, and even an author's total for a month, can be
  negative. That comes off their balance once the month is closed.
- Reading in an unpaid month uses a word up. It earns nothing unless a fee is recorded for that
  month, and isn't new when it's reread in a paid one.
- The fee of someone who read nothing new is the unallocated remainder. It isn't carried forward,
  and only late reading for that month can still claim it.
- Months begin and end in Lagos time, and a view belongs to the month in which it began.
- A subscriber is a member for whom finance has recorded a fee, even one of 0. Until then their
  reports get 403 `not_subscribed`.
- A view from before the reader's first month with a fee is dropped, since it's likely to come from
  a reset clock. So record a reader's earliest fee first, or have the phone send those views again.
- A view that ends more than ten minutes ahead of the server's clock is dropped.
- The phone keeps a view that arrives before its book, its reader's first fee or its time. The
  service drops it with a 200, and its author isn't paid unless the phone resends it. Some never will
  count, so the app needs a limit on how long it tries.
- A phone's clock is believed, since nothing tells a slow clock from a late report. There's no
  deadline for a late report, and views that overlap in time all count.
- If anything new was read, the whole fee goes to authors. Odd kobo go by a fixed order of author,
  book and chapter, so they don't even out: the first author loses half a kobo a fee on average, and
  the last gains it. A corrected book keeps the place of the author that it was added under, so it
  may be rounded apart from its author's other books.
- A month with reading but no recorded fee is shown to finance as a fee of 0. That counts as saved,
  so it can be corrected even if the month is out of range.
- An open month's figures are provisional, and move as reports and fees arrive.
- A fee that's recorded or corrected after its month has closed is an adjustment too. A refund is a
  correction to 0.
- A fee can't be removed. So one that was put in too early a month, or on the wrong member, still
  makes them a subscriber from then on, and nothing ends a subscription.
- A staff write that its sender repeats under its `Idempotency-Key` changes nothing. Those keys are
  kept for 31 years, which is the longest that the store allows.
- A fee's repeat gets 204 even if its sender has used that key for something else. Sending a
  colleague's repeat uses up that key for its sender too.
- Months close in order, once they've ended. Earlier months with nothing on their statements close
  along with a later one. Otherwise the refusal names the month to close first.
- A balance is an author's total over all closed statements, less their uncancelled advances, less
  the gross of their payments that haven't failed. A negative one is recovered only from that
  author's later earnings.
- A run pays each author their balance less what's held, if that's at least its minimum, even the
  member of staff who makes it. Tax is rounded down. A run with nobody due is saved, and uses up its
  number.
- A paid payment can still fail, and failure is final. Its gross returns to the balance, and stays
  in its run's totals.
- An advance can go to any member, and is an amount before tax. Cancelling it is final, and doesn't
  free its number.
- A payment or an advance that doesn't exist gets 404, even if it would be the caller's own.
  Otherwise `own_payment` comes before any 409, and applies to a repeat too.
- A run or an advance that's repeated under its `Idempotency-Key` gets its first answer, which may
  be 201, like any staff write. Without that key, it gets 200 and shows how things stand now.
- A book has one author, whom finance can correct. Nothing else of it can be changed, and it can't
  be removed. A new edition is a new book, whose words are new to every reader.
- A correction gives the new author the book's reach and its lines on all open statements at once.
  What it earned on closed statements moves on the first open one, as adjustments by month and
  chapter, in words and kobo. The former author sees those, and nothing that the book earns later.
- That statement has to be closed before a later one, and balances move when it is. Corrections that
  fall on the same statement count as one, so correcting a book back leaves nothing on it.
- A correction changes no month's fees or earnings, so finance sees it in the authors' totals, and
  not in the statement's list of adjusted months.
- Naming yourself as a book's author in a correction gets `own_payment` even if the book is already
  yours. Staff may correct their own book to someone else.
- An author who subscribes earns from reading their own book, out of their own fee.
- Reach covers all time, and includes reading in months that have no fee.
- Small audiences aren't hidden from authors. Reach and earnings are exact and move as each report
  arrives, so an author who knows when someone reads, or that their fee is unusual, could guess that
  it was them.
- Finance staff can see which chapters a reader's fee went to, even if they're authors too.
- Accounts can't be deleted.
- A member changes their own password by giving the old one, and an admin resets that of anyone with
  a lower role. Either ends all of the member's sessions, and changes nothing else of theirs.
- A new password has to be one that joining would accept, and can't have a NUL character. It may be
  the same as the old one. A refusal changes no password and ends no session.
- Every role from 2 up is an admin. Only the startup settings add one, and only under a new name.
- A session ends 30 days after its login, and a member keeps only the 20 that they used last.
- A book has at most 2,000 chapters of 1,000,000 words, and a fee is at most ₦10,000,000.
- A report has at most 1,000 views (400 beyond that), which may cross 10,000 chapters in all (413).
- A reader may have 10,000 separate passages in a book, and new words in 5,000 chapters in a month.
  A report that goes over gets 409 `over_quota`.
- A report that takes over a second to merge gets 422 `over_cpu`, even within the quotas. One that
  changes 80 months of 5,000 chapters each does, and other writes wait for it.
