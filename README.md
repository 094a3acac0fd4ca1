# Royalties by Words Read

This HTTP service pays ebook authors for what subscribers really read. Phones upload the word ranges
that were on screen, however late and from any number of devices. The service merges them, drops
pages that were flipped too quickly, and divides each reader's monthly fee among the authors whose
words they newly read. Finance staff close each month, and reading that arrives afterward appears as
an adjustment in the first open one. They then record what each author is paid, and the bank moves
the money.

NOTES.md has the rules that must always hold, and the finer ones that this page leaves out.

## Running it

    stet build
    ADMIN_NAME=boss ADMIN_PASSWORD='a long password' tmp/main

It listens on `HOST` and `PORT` (127.0.0.1:8080), and saves to the folder `DATA` (data/). If nobody
has the name `ADMIN_NAME`, it adds them as an admin, whose role is `ADMIN_ROLE` (2).

This example goes from a new service to an author's payment. Run it in another shell, with bash and
curl. Each `#>` shows an answer, wrapped to fit, with `…` for a member's id. Money is in kobo.

    api() { curl -s -X "$2" "127.0.0.1:8080$3" -H "Authorization: Bearer $1" \
      ${4:+--json "$4"} -w ' %{http_code}\n'; }
    enter() { curl -s "127.0.0.1:8080/$1" -d "name=$2" -d 'password=a long password' |
      sed 's/.*"id":"\([^"]*\)".*"token":"\([^"]*\)".*/\1 \2/'; }
    read boss_id boss <<< "$(enter login boss)"
    read ann_id ann <<< "$(enter join ann)"
    read ada_id ada <<< "$(enter join ada)"

    # Ann wrote a book, and Ada paid ₦1,000 for December.
    api $boss PUT /books/1 '{"author": "'$ann_id'", "title": "Harmattan",
      "chapters": [{"title": "One", "words": 300}, {"title": "Two", "words": 500}]}'
    #> {"id":1,"title":"Harmattan",
    #> "chapters":[{"title":"One","words":300},{"title":"Two","words":500}]} 201
    api $boss PUT /readers/$ada_id/fees/2026-12 '{"distributable_kobo": 100000}'
    #> 204

    # Ada read the first 400 words, and flipped past the rest.
    api $ada POST /reports '{"views": [
      {"book": 1, "from": 0, "to": 400, "shown_at": "2026-12-20T21:00:00Z", "shown_ms": 95000},
      {"book": 1, "from": 400, "to": 800, "shown_at": "2026-12-20T21:02:00Z", "shown_ms": 700}]}'
    #> {"counted":1,"dropped":[{"view":1,"reason":"too_quick"}]} 200

    # December is closed, and Ann sees what each chapter earned.
    api $boss POST /months/2026-12/close
    #> 204
    api $ann GET /author/months/2026-12
    #> {"month":"2026-12","closed":true,
    #> "earnings":{"royalties_kobo":100000,"adjustments_kobo":0,"total_kobo":100000},"lines":[
    #> {"book":1,"chapter":1,"month":"2026-12","kind":"royalty","words":300,"kobo":75000},
    #> {"book":1,"chapter":2,"month":"2026-12","kind":"royalty","words":100,"kobo":25000}]} 200

    # A run pays her balance, less 5% tax. Once the bank has sent it, it's marked as paid.
    api $boss PUT /payouts/1 '{"minimum_kobo": 1, "tax_basis_points": 500}'
    #> {"number":1,"minimum_kobo":1,"tax_basis_points":500,"through":"2026-12",
    #> "gross_kobo":100000,"tax_kobo":5000,"net_kobo":95000,"payments":[{"author":"…","name":"ann",
    #> "gross_kobo":100000,"tax_kobo":5000,"net_kobo":95000,"status":"pending"}]} 201
    api $boss PUT /payouts/1/authors/$ann_id '{"status": "paid"}'
    #> 204
    api $ann GET /author/account
    #> {"earned_kobo":100000,"advanced_kobo":0,"paid_kobo":100000,"pending_kobo":0,"balance_kobo":0,
    #> "held_kobo":0,"months":[{"month":"2026-12","total_kobo":100000}],"advances":[],
    #> "payments":[{"number":1,"through":"2026-12","gross_kobo":100000,"tax_kobo":5000,
    #> "net_kobo":95000,"status":"paid"}]} 200

## Routes

Bodies are JSON, money is in whole kobo, and a month is written as `2027-01`. Every route but the
first row's needs `Authorization: Bearer TOKEN`. A write may carry an `Idempotency-Key`. A staff
write that the same member repeats under its key changes nothing. Those keys are kept for 31 years,
so give each write a new one: a different request under a key that you've used gets 409
`key_reused`. A report's key is ignored, since it's safe to repeat without one.

The same reader, month and amount under the same key is a repeat of a fee whichever member of staff
sends it. It gets 204 and changes nothing, and so does the same book and author in a correction. A
different request under a colleague's key goes through. A key that was saved by a version without
`held_kobo` only stops its own sender's repeat. That version refuses the data once a fee, a
correction or a reset has been saved here under a key.

| Who | Route | What it does |
|-|-|-|
| Anyone | `POST /join`, `POST /login`, `GET /healthz` | The first two take `name` and `password`, and return the member's `id` and `token` |
| Members | `POST /logout` | Ends the session |
| Members | `POST /password` | Takes `old_password` and `new_password`, ends all of your sessions, and answers as a login does. A wrong old password gets 403 `bad_password` |
| Members | `GET /books/:id` | A book's title and chapters. Finance also get its present `author` and `author_name` |
| Readers | `POST /reports` | Takes `views`, and returns how many were `counted` and which were `dropped` |
| Readers | `GET /reading/:id` | Your merged passages in a book, and the month in which each was first read |
| Authors | `GET /author/books` | Your books |
| Authors | `GET /author/books/:id/reach` | For each chapter, its `readers`, how many `finished` it, and its `words_read` |
| Authors | `GET /author/months/:month` | Your royalties and adjustments, by chapter |
| Authors | `GET /author/account` | What you've earned in closed months, your advances and payments, your balance, and what's held of it |
| Finance | `PUT /books/:id` | Adds a book under your catalog's number for it, such as its ISBN-13 |
| Finance | `PUT /books/:id/author` | Corrects the book's `author` to any member but you, and gives them all that it earns or has earned |
| Finance | `PUT /readers/:id/fees/:month` | Records or corrects a fee |
| Finance | `GET /readers/:id/fees/:month` | How that fee is divided now |
| Finance | `GET /months/:month` | The month's balance, its adjustments to closed months, and each author's total |
| Finance | `POST /months/:month/close` | Makes the month's statements final |
| Finance | `GET /balances` | Every balance that isn't 0 and what's held of it, with the totals that are owed and recoverable |
| Finance | `GET /authors/:id/account` | Any member's account |
| Finance | `PUT /payouts/:number` | Takes `minimum_kobo` and `tax_basis_points`, and makes a `pending` payment of each balance less what's held, if that's at least the minimum |
| Finance | `GET /payouts/:number` | That run, and its payments as they stand now |
| Finance | `PUT /payouts/:number/authors/:id` | Sets a payment's `status` to `paid` or `failed` |
| Finance | `PUT /advances/:number` | Records that an `author` was paid `kobo`, before any tax, outside a run |
| Finance | `POST /advances/:number/cancel` | Voids that advance for good |
| Admin | `PUT /members/:id/role` | Sets `role` to `finance` or `member`, for anyone with a lower role, even another admin. An admin can also do all that finance can |
| Admin | `PUT /members/:id/password` | Sets the `password` of a member with a lower role, and ends all of their sessions |

**An admin who resets a password can sign in as that member,** and see and do all that they can. So
have the member change it afterward. A new password that joining would refuse, such as a short or
common one or the member's name, gets 400 `bad_password`.

A second reset of the same member under your key gets 409 `already_done`, whatever its password, and
**that second password isn't set.** Use a new key to set it. A reset of another member under that
key gets 409 `key_reused`, and changes nothing. A reset's key that was saved by a version without
`held_kobo` still gets `already_done` for any member.

A new fee's month has to be from 2010-01 to 24 months after the present one in Lagos. Any other gets
400 `month_out_of_range`, though a fee that's already saved for it can still be corrected. **A slip
inside that range isn't caught,** such as 2016 for 2026. Even once it's corrected to 0, that fee
lets the reader's views count from its month on.

A view's words are numbered from 0 through the whole book, and `to` is one past the last. A report
is always safe to send again. If a view is dropped, the rest of its report still counts, but the
service doesn't remember that view. A report that's refused saves nothing.

| If a phone gets | It should |
|-|-|
| 200, and a view counted or was dropped as `too_quick` or `bad_range` | Forget that view |
| 200, and a view was dropped as `unknown_book`, `before_subscription` or `in_future` | Keep that view, and send it again another day. It may count once finance adds the book or an earlier fee, or its time has come |
| 400, 409, 413 or 422 | Split the report, so that one view doesn't hold up the rest |
| 401 | Log in, and send the report again |
| Anything else, or no answer | Send the report again later |

A phone's clock is believed, since nothing tells a slow clock from a late report. So reading that's
dated in an earlier month, even one with no fee, takes back what those words earned later. Only a
date before the reader's first fee is too early to count.

## Paying authors

**Before the first run, record every earlier payment as an advance,** at its amount before tax. All
closed statements count, however old, so the run would otherwise pay those earnings again. Then
check `GET /balances`. A run can't be undone, except by marking each of its payments `failed`.

1. Close the month. Open statements don't count toward a balance.
2. Make a run under a new number, from 1 to 999,999,999. If no answer comes, send the same request
   again, which pays nothing more. Other settings under that number get 409 `payout_exists`, and a
   run before any month is closed gets 409 `nothing_closed`.
3. Have the bank send each payment's `net_kobo`, once. Take the list from `GET /payouts/:number`,
   since a write that's repeated under its `Idempotency-Key` gets its first answer, statuses and
   all.
4. Mark each payment `paid` or `failed`. A failed one's gross goes back to the balance for a later
   run, so be sure that the bank didn't send it. A paid one can still fail, but `paid` after
   `failed` gets 409 `already_failed`. If you failed one by mistake, record its gross as an advance
   before the next run.

**A run holds back what's already being taken back.** If an author's adjustments on the first open
statement come to less than 0, as after a refund, late reading or a corrected author, that much of
their balance is *held*. It's never more than the balance, and open royalties don't count. Accounts
and `GET /balances` show it as `held_kobo`. It stays in the balance and in `owed_kobo` until that
month is closed, and a later run pays it if the adjustments are reversed first.

Advances have their own numbers, and a different advance under a used one gets 409 `advance_exists`.
Anyone gets 403 `own_payment` for setting their own payment's status, or recording or cancelling
their own advance. That goes by account, so it doesn't stop an admin who signs in as a colleague.

The first start on data from a version without payouts adds up its closed statements, which takes a
second or two for each million lines. That version refuses the data afterward, so take a backup.

## Correcting a book's author

`PUT /books/:id/author` takes the right member's id as `author`, and answers 204. The book, its
reach and its lines on every open statement are theirs at once. Each chapter earns what it would
have anyway. Naming yourself gets 403 `own_payment`.

Closed statements don't change. What the book earned on them moves on the first open statement, as
adjustments against the former author and for the new one. Balances move when that month is closed.

Until then, a run holds back what the correction takes from the former author. If the bank hasn't
yet sent an earlier payment to them, stop it and mark it `failed`. What they've already been paid
becomes a negative balance, which the service only recovers from their later earnings. The right
author is paid in full regardless.

A version without corrections refuses the data once a book has been corrected.

## Shutting out an admin

Note each admin's `id` and `role` from their first login, since no route lists members. Keep roles
low, because nobody can outrank 1,000.

1. Restart with an `ADMIN_NAME` that nobody has, a new `ADMIN_PASSWORD`, and an `ADMIN_ROLE` above
   theirs, such as 3.
2. Log in under that name, and check the reply's `role`. If the name was already taken, nobody was
   added and the log has a warning, so start again with another.
3. Send `PUT /members/:id/role` with `{"role": "member"}`. That applies from their next request,
   even on a token that they hold. If you don't have their id, it's the `caller` in the log's
   `audit: attempt` line for any write of theirs.
4. Send `PUT /members/:id/password` with a password that they don't know. That ends their sessions.
5. Go through those lines of the log. Take back any finance role that they gave, reset any password
   that they set, even if it has been changed since, and correct their fees. A month that they
   closed stays closed, and a book that they added stays. Check the author of each book that they
   added or corrected, with `GET /books/:id`. Check their runs, statuses and advances against the
   bank's records. Those can't be removed, but a payment can be failed and an advance cancelled.

## What's proved, and what isn't

The proofs take the store's own code on trust, and share these gaps:
- Unless a rule speaks of every route, it's proved of the function that does the work. That the
  route hands it the right caller, time and request, and sends back its answer, is only tested.
- A request that a rule allows can still be refused, if it takes too long or fails one of the checks
  further down. That ordinary requests get through is only tested.
- "Once per word", "The right chapter" and who has a book on open statements are proved of an empty
  store, and to stay true through each change. They don't cover a damaged or edited store.

An *entry* is what one chapter earned from one month's fees, on one statement. A *credit* is an
author's total on a statement, which is saved when it closes. Balances start from credits.

Proved:
- **The words that were shown.** An accepted report adds just the words of its views that count to
  the reader's passages, in the right book, chapter and Lagos month.
- **The receipt.** It lists every view that didn't count, with a reason that's true of that view.
  Its `counted` is only tested.
- **Quick flips.** No view counts that was shown for under a second, or under 100 ms a word. Any
  other does, if it's inside a known book, ends at most ten minutes from now and isn't from before
  the reader's first fee. The times are the phone's word.
- **Once per word.** Whatever any route does, each fee stays divided by exactly as many words of
  each chapter as its reader first read in that month. No route forgets a word that was read, or
  moves it to a later month.
- **Fair shares.** Each chapter gets its exact part of a fee, by new words, to within a kobo. So do
  all the chapters that were added under one author, taken together, if the division keeps them next
  to each other. That it always does is only tested. A corrected book may be rounded apart from its
  new author's others.
- **To the kobo.** Whatever any route does, the entries and the unallocated remainder together move
  by exactly as much as the fees do. Recording a fee saves that amount and changes no other fee, and
  a report changes none. The figures on finance's statement are only tested.
- **The right chapter.** Whatever any route does, a chapter's entries for a month add up to its
  shares of that month's fees, in kobo and in words.
- **An author's statement.** It has a line for every entry of their books on it, each line matches
  an entry, and the total is the lines' sum. When a book changes author, the lines take all its
  earlier entries from the former one, and give those and this statement's to the new one. That no
  line comes twice, and which are royalties and which adjustments, are only tested.
- **Corrections.** One is allowed just when the book exists and the caller doesn't name themselves.
  It changes that book, and nothing else that's stored but its key. No route changes a book's title
  or chapters, the author that it was added under, or its author on a closed statement. Open
  statements give it to its present author. That the moved earnings reach both balances at the next
  close is checked on every change. That later fees are divided as they would have been is only
  tested.
- **A fee's month.** A new fee is accepted just if its month is from 2010-01 to 24 months ahead,
  and a refused one saves nothing. A month that already shows a fee for that reader, even one of 0,
  is always accepted.
- **Repeated fees.** A fee that's recorded under a key is remembered, no route forgets it, and the
  same fee under that key then changes nothing. That a repeated correction of an author changes
  nothing is only tested.
- **Closed months.** No route reopens a closed statement, or changes its entries, fees or
  unallocated remainder. That its credits, and the amounts that corrections moved on it, also stay
  the same is checked on every change. A close is allowed just when its month is open and has ended,
  and no earlier open statement has an amount on it. It closes no later month.
- **No balance is paid twice.** Whatever any route does, an author who gets a new payment is left
  with a balance of exactly what their open adjustments take back, or else 0. A new run pays just
  those who are owed its minimum beyond that, with tax rounded down, and leaves other balances
  alone. A repeated or refused run changes nothing. The adjustments are worked out from the stored
  entries and corrections. That they match the ones on the statement, and what the next close takes,
  is only tested, as are the figures that finance is sent. That credits match the statements is
  checked on every change. **The same earnings can still be paid to two members,** if the first was
  paid before the correction (see "Correcting a book's author").
- **Payouts are final.** No route changes a run's settings or amounts, adds a payment to an earlier
  run, revives a failed payment, or changes an advance except to cancel it. None changes a statement
  as it pays. None lets an account set its own payment's status, or record or cancel its own
  advance.
- **Accounts.** Each month and payment on an account is that author's, with its stored amounts, and
  each advance names that author. The balance shown is the earnings shown, less the advanced, paid
  and pending totals shown. What's shown as held is what the open adjustments take back, up to that
  balance. That those totals and the advances' amounts are right, that no line is missing or
  repeated, and that this is the balance that a run starts from, are only tested.
- **Your own data.** No route changes another reader's passages. An author's statement names only
  books that are theirs on it or were on the one before, and only a book's present author gets its
  reach. That you're shown only your own passages and list of books is only tested.
- **Who read.** The answers of the four `/author` routes, including refusals, use no table that
  names a reader. They depend only on the books, entries, reach, closed months, credits and payouts.
  That those come out the same whoever does the reading, and that no other route tells an author,
  are only tested. Nothing covers how long a reply takes, or what an author can guess from the
  amounts (NOTES.md, on small audiences).
- **A book's author.** `GET /books/:id` names no author to anyone but staff. That staff get the
  right one is only tested.
- **Admins only.** The routes that set a member's role or reset their password do so only for an
  admin. That the admin's role has to be the higher is the server library's check, and is only
  tested here.

Checked on every change, which is refused if it breaks one:
- A fee's words move with its reader's passages, and a chapter's entries with its shares. These two
  are proved as well.
- Each month of each statement balances, and a month's total of fees moves with its readers' fees.
- An amount goes on its own month's statement, or else on one no later than the first that's open.
- No fee is added for a month that's out of range, except the 0 that reading is kept under.
- A chapter's reach moves with its readers' passages.
- Only finance staff add or correct books, set fees and close months, and only a month that has
  ended is closed.
- A correction moves just what its book earned on closed statements, and does so on the first open
  one. What earlier corrections moved on closed statements stays as it was.
- Every closed statement is credited, once, and each author's credit is their total on it.
- Only finance staff make runs, set statuses, and record or cancel advances.

Only tested: that earnings don't depend on the order or timing of reports if phones resend as
above, the numbers in statements, and that the checks above accept honest changes (all against a
model that keeps each word separately); that statuses and advances are saved as they're sent
(against a model that keeps a running balance); who may call each route; that a replaced password
and its tokens stay out; what a reset gets under a used key; the admin settings; devices and staff
acting at once; crashes and disk faults; data from earlier versions; and the largest requests.

## Size

All data is held in memory and journaled to disk. A reader who reads 50 chapters in a month adds
about 6 KB, so 20,000 of them add about 1.5 GB a year. An author's statement isn't sent in pages,
and one of much over 1.5 million lines gets 507. Backups are up to the operator.

Closing a month adds up its statement's lines, however many readers there are. That takes 10 to 30
ms for 30,000 lines, and 0.3 s for a million. A change may take a second, so a statement of over
about 3 million lines couldn't be closed. For 1,000 authors with 36 closed months of 30,000 chapters
and 36 runs, each payout route answers in under 0.1 s. A run that has an `Idempotency-Key` also
keeps its answer, which is about 150 bytes a payment. A run and `GET /balances` read the first open
statement to find what's held, which takes about 0.1 s for a million lines.

A correction adds up its book's closed entries, and the two authors' statements then have a line for
each chapter and month. For 2,000 chapters and 120 months, each of those requests takes about 0.1 s
or less.

Each staff write that has an `Idempotency-Key` adds up to about 450 bytes, or 110 MB a year for
those readers' fees. A key that was saved by a version without `ADMIN_ROLE` still expires after a
day.
