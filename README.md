# Royalties by Words Read

This HTTP service pays ebook authors for what subscribers really read. Phones upload the word ranges
that were on screen, however late and from any number of devices. The service merges them, drops
pages that were flipped too quickly, and divides each reader's monthly fee among the authors whose
words they newly read. Finance staff close each month, and reading that arrives afterward appears as
an adjustment in the first open one. They then record what each author is paid, and the bank moves
the money.

NOTES.md has the rules that must always hold, and the finer ones that this page leaves out.

## Running it

    stet build
    ADMIN_NAME=boss ADMIN_PASSWORD='a long password' tmp/main

It listens on `HOST` and `PORT` (127.0.0.1:8080), and saves to the folder `DATA` (data/). If nobody
has the name `ADMIN_NAME`, it adds them as an admin, whose role is `ADMIN_ROLE` (2).

This example goes from a new service to an author's payment. Run it in another shell, with bash and
curl. Each `#>` shows an answer, wrapped to fit, with `…` for a member's id. Money is in kobo.

    api() { curl -s -X "$2" "127.0.0.1:8080$3" -H "Authorization: Bearer $1" \
      ${4:+--json "$4"} -w ' %{http_code}\n'; }
    enter() { curl -s "127.0.0.1:8080/$1" -d "name=$2" -d 'password=a long password' |
      sed 's/.*"id":"\([^"]*\)".*"token":"\([^"]*\)".*/\1 \2/'; }
    read boss_id boss <<< "$(enter login boss)"
    read ann_id ann <<< "$(enter join ann)"
    read ada_id ada <<< "$(enter join ada)"

    # Ann wrote a book, and Ada paid ₦1,000 for December.
    api $boss PUT /books/1 '{"author": "'$ann_id'", "title": "Harmattan",
      "chapters": [{"title": "One", "words": 300}, {"title": "Two", "words": 500}]}'
    #> {"id":1,"title":"Harmattan",
    #> "chapters":[{"title":"One","words":300},{"title":"Two","words":500}]} 201
    api $boss PUT /readers/$ada_id/fees/2026-12 '{"distributable_kobo": 100000}'
    #> 204

    # Ada read the first 400 words, and flipped past the rest.
    api $ada POST /reports '{"views": [
      {"book": 1, "from": 0, "to": 400, "shown_at": "2026-12-20T21:00:00Z", "shown_ms": 95000},
      {"book": 1, "from": 400, "to": 800, "shown_at": "2026-12-20T21:02:00Z", "shown_ms": 700}]}'
    #> {"counted":1,"dropped":[{"view":1,"reason":"too_quick"}]} 200

    # December is closed, and Ann sees what each chapter earned.
    api $boss POST /months/2026-12/close
    #> 204
    api $ann GET /author/months/2026-12
    #> {"month":"2026-12","closed":true,
    #> "earnings":{"royalties_kobo":100000,"adjustments_kobo":0,"total_kobo":100000},"lines":[
    #> {"book":1,"chapter":1,"month":"2026-12","kind":"royalty","words":300,"kobo":75000},
    #> {"book":1,"chapter":2,"month":"2026-12","kind":"royalty","words":100,"kobo":25000}]} 200

    # A run pays her balance, less 5% tax. Once the bank has sent it, it's marked as paid.
    api $boss PUT /payouts/1 '{"minimum_kobo": 1, "tax_basis_points": 500}'
    #> {"number":1,"minimum_kobo":1,"tax_basis_points":500,"through":"2026-12",
    #> "gross_kobo":100000,"tax_kobo":5000,"net_kobo":95000,"payments":[{"author":"…","name":"ann",
    #> "gross_kobo":100000,"tax_kobo":5000,"net_kobo":95000,"status":"pending"}]} 201
    api $boss PUT /payouts/1/authors/$ann_id '{"status": "paid"}'
    #> 204
    api $ann GET /author/account
    #> {"earned_kobo":100000,"advanced_kobo":0,"paid_kobo":100000,"pending_kobo":0,
    #> "balance_kobo":0,"held_kobo":0,"months":[{"month":"2026-12","total_kobo":100000}],
    #> "advances":[],"payments":[{"number":1,"through":"2026-12","gross_kobo":100000,
    #> "tax_kobo":5000,"net_kobo":95000,"status":"paid"}]} 200

## Routes

Bodies are JSON, money is in whole kobo, and a month is written as `2027-01`. Every route but the
first row's needs `Authorization: Bearer TOKEN`. An admin can also do all that finance can.

A staff write that's repeated under its `Idempotency-Key` changes nothing. Give each write a new
key, since a different request under one that you've used gets 409 `key_reused`.

| Who | Route | What it does |
|-|-|-|
| Anyone | `POST /join`, `POST /login`, `GET /healthz` | The first two take `name` and `password`, and return the member's `id` and `token` |
| Members | `POST /logout` | Ends the session |
| Members | `POST /password` | Takes `old_password` and `new_password`, ends all of your sessions, and answers as a login does |
| Members | `GET /books/:id` | Shows a book's title and chapters. Finance also get its present `author` and `author_name` |
| Readers | `POST /reports` | Takes `views`, and returns how many were `counted` and which were `dropped` |
| Readers | `GET /reading/:id` | Shows your merged passages in a book, and the month in which each was first read |
| Authors | `GET /author/books` | Lists your books |
| Authors | `GET /author/books/:id/reach` | Shows each chapter's `readers`, how many `finished` it, and its `words_read` |
| Authors | `GET /author/months/:month` | Shows your royalties and adjustments, by chapter |
| Authors | `GET /author/account` | Shows your closed earnings, advances, payments and balance, and what's held of it |
| Finance | `PUT /books/:id` | Adds a book under your catalog's number for it, such as its ISBN-13 |
| Finance | `PUT /books/:id/author` | Corrects the book's `author` to any member but you |
| Finance | `PUT /readers/:id/fees/:month` | Records or corrects a fee |
| Finance | `GET /readers/:id/fees/:month` | Shows how that fee is divided now |
| Finance | `GET /months/:month` | Shows where the month's fees went, its adjustments to closed months, and each author's total |
| Finance | `POST /months/:month/close` | Makes the month's statements final |
| Finance | `GET /balances` | Lists every balance that isn't 0 and what's held of it, with the totals that are owed and recoverable |
| Finance | `GET /authors/:id/account` | Shows any member's account |
| Finance | `PUT /payouts/:number` | Takes `minimum_kobo` and `tax_basis_points`, and makes a `pending` payment of each balance less what's held, if that's at least the minimum |
| Finance | `GET /payouts/:number` | Shows that run, and its payments as they stand now |
| Finance | `PUT /payouts/:number/authors/:id` | Sets a payment's `status` to `paid` or `failed` |
| Finance | `PUT /advances/:number` | Records that an `author` was paid `kobo`, before any tax, outside a run |
| Finance | `POST /advances/:number/cancel` | Voids that advance for good |
| Admin | `PUT /members/:id/role` | Sets `role` to `finance` or `member`, for anyone with a lower role, even another admin |
| Admin | `PUT /members/:id/password` | Sets the `password` of a member with a lower role, and ends all of their sessions. **The admin can then sign in as them,** so have them change it |

## Sending reports

A view's words are numbered from 0 through the whole book, and `to` is one past the last. It only
counts if it was shown for at least a second, and at least 100 ms a word. A report is always safe to
send again, and one that's refused saves nothing. If a view is dropped, the rest of its report still
counts, but the service doesn't remember that view.

| If a phone gets | It should |
|-|-|
| 200, and a view counted or was dropped as `too_quick` or `bad_range` | Forget that view |
| 200, and a view was dropped as `unknown_book`, `before_subscription` or `in_future` | Keep that view, and send it again another day. It may count once finance adds the book or an earlier fee, or its time has come. Some never will, so give up in the end |
| 400, 409, 413 or 422 | Split the report, so that one view doesn't hold up the rest |
| 401 | Log in, and send the report again |
| Anything else, or no answer | Send the report again later |

## Paying authors

**Before the first run, record every earlier payment as an advance,** at its amount before tax. All
closed statements count, however old, so the run would otherwise pay those earnings again. Then
check `GET /balances`. A run can't be undone, except by marking each of its payments `failed`.

1. Close the month. Open statements don't count toward a balance.
2. Make a run under a new number. If no answer comes, send the same request again, which pays
   nothing more.
3. Take the list from `GET /payouts/:number`, and have the bank send each `net_kobo`, once.
4. Mark each payment `paid` or `failed`. A failed one's gross goes back to the balance for a later
   run, so be sure that the bank didn't send it. A paid one can still fail, but failure is final. If
   you failed one by mistake, record its gross as an advance before the next run.

If an author's adjustments on the first open statement come to less than 0, as after a refund, a run
*holds* that much of their balance. It stays in the balance until that month is closed, and a later
run pays it if the adjustments are reversed first.

**If a book has the wrong author,** correct it with `PUT /books/:id/author`. The book, its reach and
its lines on open statements are the right author's at once. What it earned on closed statements
moves as adjustments on the first open one, so balances move when that is closed. If the bank hasn't
yet sent a payment to the former author, stop it and mark it `failed`. What they've already been
paid becomes a negative balance, which is only recovered from their later earnings. The right author
is paid in full regardless, so **the same earnings can be paid to two members.**

## Shutting out an admin

Note each admin's `id` and `role` from their first login, since no route lists members. Keep roles
low, because nobody can outrank 1,000.

1. Restart with an `ADMIN_NAME` that nobody has, a new `ADMIN_PASSWORD`, and an `ADMIN_ROLE` above
   theirs, such as 3.
2. Log in under that name, and check the reply's `role`. If the name was already taken, nobody was
   added and the log has a warning, so start again with another.
3. Send `PUT /members/:id/role` with `{"role": "member"}`. That applies from their next request,
   even on a token that they hold. If you don't have their id, it's the `caller` in the log's
   `audit: attempt` line for any write of theirs.
4. Send `PUT /members/:id/password` with a password that they don't know. That ends their sessions.
5. Go through those lines of the log. Take back any finance role that they gave, reset any password
   that they set, even if it has been changed since, and correct their fees. A month that they
   closed stays closed, and a book that they added stays. Check the author of each book that they
   added or corrected, with `GET /books/:id`. Check their runs, statuses and advances against the
   bank's records. Those can't be removed, but a payment can be failed and an advance cancelled.
6. Check in the same way what was done from each account whose password they reset. They could sign
   in as that member, and the log has those writes under the member's id.

## What's proved, and what's only tested

`stet prove --thorough` checks the proofs, and `stet test --thorough --scripts` runs the tests. A
proof covers every input, but the proofs share these gaps:
- Unless a rule says "no route", it's proved of the function that does the work. That the route
  hands it the right request and sends back its answer is only tested.
- They take on trust the store's own code, and that its data hasn't been damaged or edited. They
  also use the program's own lookup of who had a book in a given month, which is only tested.
- They don't show that ordinary requests get through.

### Proved

**Reading**
- A report adds just the words of its views that count, in the right book, chapter and Lagos month.
  Its receipt lists every other view, with a true reason.
- A view that was shown too quickly never counts, going by the phone's times. Any other does, if its
  book, range and date are valid.
- A word earns once. No route forgets a word that was read, moves it to a later month, or divides a
  fee by any other count of words than its reader first read in that month.

**Fees**
- Each chapter gets its exact part of a fee, by new words, to within a kobo.
- No route makes or loses a kobo of a fee, or posts a share to the wrong chapter.
- A new fee is accepted just if its month is from 2010-01 to 24 months ahead. Recording it changes
  no other fee, and a report changes none.
- A fee or a correction of an author that's repeated under its key changes nothing.

**Statements**
- An author's statement has a line for each amount that's due to them on it, or taken back from
  them. Each line has the right words and kobo, and the total is the lines' sum.
- A month can be closed just when it's open and has ended, and no earlier open month has an amount
  on it.
- No route reopens a closed statement, changes its fees or what its chapters earned, or changes
  whose book each was on it.
- Correcting an author changes only that book and its key. No route changes a book's title or
  chapters.

**Payouts**
- A run pays just those whose balance, less what's held, is at least its minimum. It pays all of
  that, with tax rounded down. A repeated or refused run changes nothing.
- No route makes a payment that leaves its author any balance but what their open adjustments take
  back, so no balance is paid twice.
- No route changes a run's amounts, revives a failed payment, changes an advance except to cancel
  it, or changes a statement as it pays.
- The months and payments on an author's account are their own, with the saved amounts. Its balance
  is the earnings shown, less the advanced, paid and pending totals shown. What it shows as held is
  what the open adjustments take back, up to that balance.

**Access**
- No route changes another reader's passages.
- The answers of the four `/author` routes use no table that names a reader. A statement names only
  books that were the author's in that month or the one before, and only a book's present author
  gets its reach.
- `GET /books/:id` names an author only to staff.
- No route lets a member set their own payment's status, record or cancel their own advance, or
  correct a book's author to themselves.
- The routes that set a role or reset a password do so only for an admin.

### Checked on every change
These aren't proved, but a change that breaks one is refused.
- Only finance staff add or correct books, set fees, close months and record payouts.
- Each statement balances, has the fees that were recorded, and gets no amount early or late.
- A close adds just each author's total on that statement to their balance, once.
- A correction moves just what its book earned on closed statements, and leaves alone what earlier
  corrections moved on them.
- A chapter's reach matches its readers' passages.

### Only tested
- Earnings don't depend on the order or timing of reports, if phones resend as above.
- An author's chapters together get their exact part of a fee to within a kobo, unless a book was
  corrected. A correction doesn't change how any fee is divided.
- An account's totals, a receipt's count and the figures that finance is shown are right.
- No line is repeated on a statement, or is missing or repeated on an account. Royalties are told
  from adjustments.
- Statuses and advances are saved as they're sent. An account shows the balance that a run starts
  from, and what's held matches the adjustments on the statement.
- Authors' answers are the same whoever did the reading, and no other route tells them who read.
- Each route admits only the callers in the table above, and shows members only their own data.
- A replaced password and its tokens stay out, and a reset under a used key gets a true answer.
- The rules hold when devices and staff act at once, through crashes and disk faults, on upgraded
  data, and for the largest requests.

Nothing covers what an author can guess from the amounts, or from how long an answer takes.

## Limits

- One member of finance can pay themselves, by their own book and fee or by a second account. So
  can an admin who signs in as a colleague.
- No route shows an advance by its number, or lists advances or runs.
- All data is held in memory and journaled to disk, and backups are up to the operator. For 20,000
  readers of 50 chapters a month it grows by about 1.5 GB a year, and their fees' keys add 110 MB.
- One subscriber can fill the memory or slow every write, within the quotas in NOTES.md.
- A run slows as history grows. It takes about 0.1 s for 1,000 authors and 36 months, and has got
  422 `over_cpu` at 10,000 authors and 80 months.
- An author's statement isn't sent in pages, and one of a million lines may fail. Closing a month of
  a million lines takes about 0.3 s, and a close that takes over a second may be refused.

## Upgrading

Take a backup first, since an earlier version may refuse the data once this one has used it. Then
start this version on the same folder. If the data is from before payouts, the first start adds up
its closed statements, which takes a second or two for each million lines.

**Cancel any advance that was recorded only to hold money back.** Runs now hold that money by
themselves, so it would be kept back twice.

Keys that an earlier version saved may do less than new ones:

| If a key was saved before | Then |
|-|-|
| Balances showed `held_kobo` | It stops only its own sender's repeat of a fee or a correction. If it was a reset's, it gets `already_done` for any member |
| There was an `ADMIN_ROLE` setting | It also expires after a day |
