# Notes

## Rules that must always hold
1. A word earns money at most once per reader, however often it is reread.
2. Author shares and the unallocated remainder equal the distributable fees to the kobo.
3. A range shown for less than the minimum reading time earns nothing.
4. What an author earns in the end doesn't depend on when, in what order or how often the phones
   upload their reports, if they resend what README.md says to and the reader is within the quotas.
5. A closed month's statement never changes. Late reading, a late or corrected fee, or a corrected
   author appears as an adjustment in an open one.
6. All that a book earns ends up with its right author, and the wrong one keeps none of it.
   Correcting its author moves no other money.
7. No kobo is paid twice. However requests repeat or overlap, a run pays only what's owed at that
   moment, less what the author's adjustments are already taking back. What it holds is never lost.
8. Each author's closed earnings equal their advances, paid and pending payments and balance, to
   the kobo.
9. A run's amounts never change, and paying changes no statement.
10. An author sees only their own earnings and reach, and never who read.
11. Only a reader reports their own reading. Only finance staff add books, correct their authors,
    record fees, close months, make runs, set a payment's status, and record or cancel advances.
12. Nobody, not even an admin, sets their own payment's status, records or cancels their own
    advance, or corrects a book's author to themselves.
13. Only an admin of a higher role can change another member's password or role.
14. Once a password is replaced, neither the old password nor any earlier token gets in, even after
    a restart.
15. A fee or a correction of an author that's repeated under its key never undoes a later one,
    whoever repeats it.
16. A reset gets `already_done` only if that member's password was reset under that key.

Keys that earlier versions saved are exceptions to the last two (README.md, on upgrading).

## Other rules

### Reading
- Each showing is judged alone, so several quick flips don't add up to a reading, and views that
  overlap in time all count. There's no deadline for a late report.
- A phone's clock is believed, since nothing tells a slow clock from a late report. A view is only
  dropped for its date if it's from before the reader's first month with a fee, or ends over ten
  minutes ahead of the server's clock.
- Months begin and end in Lagos time, and a view belongs to the month in which it began.
- A word belongs to the month in which it was first read, whenever the report arrives, and that
  month's fee is divided again. That takes back what the word earned later, so an adjustment, and
  even an author's total for a month, can be negative.
- Reading in a month with no fee uses a word up. It earns nothing unless a fee is recorded for that
  month, and isn't new when it's reread in a paid one.
- Reach covers all time, and includes reading in months that have no fee.
- Small audiences aren't hidden from authors. Reach and earnings are exact and move as each report
  arrives, so an author who knows when someone reads, or that their fee is unusual, could guess that
  it was them.

### Fees
- The service takes no cut. Finance records, for each reader and month, the amount that is meant for
  authors. A refund is a correction to 0.
- A member is a subscriber from their first month with a fee, and until they have one their reports
  get 403 `not_subscribed`. A fee can't be removed, so nothing ends a subscription. That goes even
  for a fee of 0, one on the wrong member, or one that's saved for a year before 2010.
- A new fee's month has to be from 2010-01 to 24 months ahead, or it gets 400 `month_out_of_range`.
  A slip inside that range, such as 2016 for 2026, isn't caught. A saved fee can be corrected
  whatever its month, and so can the 0 that finance is shown for a month with reading but no fee.
- If anything new was read, the whole fee goes to authors, even to the reader if the book is theirs.
  Otherwise it's the unallocated remainder, which isn't carried forward, and which only late reading
  for that month can still claim.
- Odd kobo go by a fixed order of author, book and chapter, so they don't even out: the first author
  loses half a kobo a fee on average, and the last gains it. A corrected book keeps the place of the
  author that it was added under.
- Finance staff can see which chapters a reader's fee went to, even if they're authors too.

### Books and statements
- A book has one author. Nothing else of it can be changed, and it can't be removed. A new edition
  is a new book, whose words are new to every reader.
- An open month's figures are provisional. Months close in order, once they've ended. Earlier months
  with nothing on their statements close along with a later one. Otherwise the refusal names the
  month to close first.
- A correction's adjustments are by month and chapter, in words and kobo. The former author sees
  those, and nothing that the book earns later. Finance sees them in the authors' totals, and not in
  the statement's list of adjusted months.
- Corrections that fall on the same statement count as one, so correcting a book back leaves nothing
  on it.

### Payouts
- A balance is an author's total over all closed statements, less their uncancelled advances, less
  the gross of their payments that haven't failed. A negative one is only recovered from that
  author's later earnings.
- What's held is never more than the balance, and open royalties don't offset it. It still counts in
  `owed_kobo`.
- Runs and advances each have their own numbers, from 1 to 999,999,999. A different request under a
  used one gets 409 `payout_exists` or `advance_exists`. A run before any month is closed gets 409
  `nothing_closed`, and `paid` after `failed` gets 409 `already_failed`.
- A run pays even the member of staff who makes it. One with nobody due is saved, and uses up its
  number. A failed payment stays in its run's totals.
- An advance can go to any member. Cancelling it doesn't free its number.
- A payment or an advance that doesn't exist gets 404, even if it would be the caller's own.
  Otherwise their own gets 403 `own_payment` before any 409, even in a repeat. So does naming
  yourself in a correction, even if the book is already yours. Staff may correct their own book to
  someone else.

### Keys
- Keys are kept for 31 years, which is the longest that the store allows. A report's is ignored.
- A run or an advance that's repeated under its key gets its first answer, which may be 201. Without
  that key, it gets 200 and shows how things stand now.
- The same fee or correction under the same key is a repeat whichever member of staff sends it. It
  gets 204, and uses up that key for its sender too. If they had used the key for something else, a
  fee still gets 204, but a correction gets `key_reused`. A different request under a colleague's
  key goes through.
- A second reset of the same member under one key gets 409 `already_done`, and its password isn't
  set. A reset of another member gets 409 `key_reused`. Both come before a bad password's 400.
- An admin's keys for roles and resets are their own. Another admin who sends the same request under
  the same key does it again, even if it has since been undone.

### Members
- Members can't be deleted. Every role from 2 up is an admin, and only the startup settings add one.
  Those change neither the role nor the password of an existing member. Unless `ADMIN_ROLE` is a
  whole number from 2 to 1,000, the service doesn't start.
- A new password gets 400 `bad_password` if it has a NUL character or joining would refuse it, as
  when it's short, common or the member's name. It may be the same as the old one. A wrong old
  password gets 403 `bad_password`. A refusal changes no password and ends no session.
- A session ends 30 days after its login, and a member keeps only the 20 that they used last.

### Quotas
- A book has at most 2,000 chapters of 1,000,000 words, and a fee is at most ₦10,000,000.
- A report has at most 1,000 views (400 beyond that), which may cross 10,000 chapters in all (413).
- A reader may have 10,000 separate passages in a book, and new words in 5,000 chapters in a month.
  A report that goes over gets 409 `over_quota`.
- A report that takes over a second to merge gets 422 `over_cpu`, even within the quotas. One that
  changes 80 months of 5,000 chapters each does, and other writes wait for it.
