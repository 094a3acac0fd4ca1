# Notes

## Open questions for the owner
SPEC.md is silent on these. Each has the answer that the program gives today.

1. **What part of a fee is distributable?** The service takes no cut itself. Finance records, for
   each reader and month, the amount that is meant for authors.
2. **What is the minimum reading time?** 100 ms a word (600 words a minute), and at least a second.
   Each showing is judged alone, so several quick flips don't add up to a reading.
3. **Can late reading take money back from an author?** Yes. A word belongs to the month in which
   it was first read, whenever the report arrives, and that month's fee is divided again. So an
   adjustment, and even an author's total for a month, can be negative. Finance has to net that off.
4. **Does reading in an unpaid month use a word up?** Yes. It earns nothing unless a fee is recorded
   for that month, and isn't new when it's reread in a paid one.
5. **What happens to the fee of someone who read nothing new?** It's the unallocated remainder. It
   isn't carried forward, and only late reading for that month can still claim it.

## Rules that must always hold
1. A word earns money at most once per reader, however often it is reread.
2. Author shares and the unallocated remainder equal the distributable fees to the kobo.
3. A range shown for less than the minimum reading time earns nothing.
4. A closed month's statement never changes. Late reading appears as an adjustment in an open one.
5. What an author earns in the end doesn't depend on when, in what order or how often the phones
   upload their reports.
6. An author sees only their own earnings and reach, and never who read.
7. Only finance staff add books, record fees and close months, and only a reader reports their own
   reading.
