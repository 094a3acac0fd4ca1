# Notes

## Open questions for the owner
SPEC.md is silent on these. Each has the answer that the program gives today.

1. **What part of a fee is distributable?** The service takes no cut itself. Finance records, for
   each reader and month, the amount that is meant for authors.
2. **What is the minimum reading time?** 100 ms a word (600 words a minute), and at least a second.
   Each showing is judged alone, so several quick flips don't add up to a reading.
3. **Can late reading take money back from an author?** Yes. A word belongs to the month in which
   it was first read, whenever the report arrives, and that month's fee is divided again. So an
   adjustment, and even an author's total for a month, can be negative. Finance has to net that off.
4. **Does reading in an unpaid month use a word up?** Yes. It earns nothing unless a fee is recorded
   for that month, and isn't new when it's reread in a paid one.
5. **What happens to the fee of someone who read nothing new?** It's the unallocated remainder. It
   isn't carried forward, and only late reading for that month can still claim it.
6. **Should small audiences be hidden from authors?** They aren't. No reply to an author names a
   reader, but reach and earnings are exact and move as each report arrives. So an author who knows
   when someone reads, or that their fee is unusual, could guess that it was them. An author on the
   finance staff can simply look.
7. **Who keeps a view that arrives too soon?** The phone. A view of a book that finance hasn't added
   yet, from before the reader's first recorded fee, or from the future, is dropped with a 200. If
   the phone doesn't resend it, its author isn't paid for it. Some never will count, so the app needs
   a limit on how long it tries. The service could store such views instead, under a quota.
8. **How is an admin dismissed, or a stolen password replaced?** They can't be. One admin can't
   lower another, and no password can be changed, so whoever has an admin's password can set fees and
   close months for good. A higher role that's set at startup, and a route to change a password,
   would mend that. Until then, give people the finance role, which can be taken away.
9. **How far is a phone believed?** Fully. Views that overlap in time all count. A rereading on a
   phone whose clock is months slow moves those words to the earlier month, even one with no fee, and
   so can take back what they earned. A deadline for late reports would limit that.
10. **Can a fee be removed?** No, only corrected to 0. So one that was put in too early a month, or
    on the wrong member, still makes them a subscriber from then on, and nothing ends a subscription.
11. **Should odd kobo even out?** They don't. Each author is within a kobo of their part of each
    fee, but the order is always by their ids. So the first loses half a kobo on average and the last
    gains it, which is about ₦100 over 20,000 fees. The order could change each month instead.

## Rules that must always hold
1. A word earns money at most once per reader, however often it is reread.
2. Author shares and the unallocated remainder equal the distributable fees to the kobo.
3. A range shown for less than the minimum reading time earns nothing.
4. A closed month's statement never changes. Late reading appears as an adjustment in an open one.
5. What an author earns in the end doesn't depend on when, in what order or how often the phones
   upload their reports, if they resend what README.md says to and the reader is within the quotas.
6. An author sees only their own earnings and reach, and never who read.
7. Only finance staff add books, record fees and close months, and only a reader reports their own
   reading.

## Other rules
- Months begin and end in Lagos time, and a view belongs to the month in which it began.
- A subscriber is a member for whom finance has recorded a fee, even one of 0. Until then their
  reports get 403 `not_subscribed`.
- A view from before the reader's first month with a fee is dropped, since it's likely to come from
  a reset clock. So record a reader's earliest fee first, or have the phone send those views again.
- A view that ends more than ten minutes ahead of the server's clock is dropped.
- There's no deadline for a late report.
- If anything new was read, the whole fee goes to authors. Odd kobo go by a fixed order of author,
  book and chapter.
- A month with reading but no recorded fee is shown to finance as a fee of 0.
- An open month's figures are provisional, and move as reports and fees arrive.
- A fee that's recorded or corrected after its month has closed is an adjustment too. A refund is a
  correction to 0.
- Months close in order, once they've ended. Earlier months with nothing on their statements close
  along with a later one. Otherwise the refusal names the month to close first.
- A book has one author, and can't be changed or removed. A new edition is a new book, whose words
  are new to every reader.
- An author who subscribes earns from reading their own book, out of their own fee.
- Reach covers all time, and includes reading in months that have no fee.
- Finance staff can see which chapters a reader's fee went to.
- Accounts can't be deleted, and there's no route to change or reset a password.
- A session ends 30 days after its login, and a member keeps only the 20 that they used last.
- A book has at most 2,000 chapters of 1,000,000 words, and a fee is at most ₦10,000,000.
- A report has at most 1,000 views (400 beyond that), which may cross 10,000 chapters in all (413).
- A reader may have 10,000 separate passages in a book, and new words in 5,000 chapters in a month.
  A report that goes over gets 409 `over_quota`.
- A report that takes over a second to merge gets 422 `over_cpu`, even within the quotas. One that
  changes 80 months of 5,000 chapters each does, and other writes wait for it.
