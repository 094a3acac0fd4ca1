#!/usr/bin/env python3
"""Times payouts, holds and corrections for 1,000 authors and 36 closed months of 30,000 chapters each."""
import subprocess
import time
from concurrent.futures import ThreadPoolExecutor

from service import call, join, log_in, start

AUTHORS, CHAPTERS, MONTHS, READERS = 1000, 30, 36, 10  # CHAPTERS is for each author
FEE = 1_000_000_000
MONTHLY = FEE * READERS // AUTHORS  # what each author earns
slowest = {}


def timed(name, *request, **options):
    began = time.monotonic()
    reply = call(*request, **options)
    slowest[name] = max(slowest.get(name, 0), time.monotonic() - began)
    return reply


def month_name(i):
    return f"{2020 + i // 12}-{1 + i % 12:02}"


def read_everything(boss, readers, month):
    """Has these readers share out the catalog, so that every chapter is on the statement."""
    for i, reader in enumerate(readers):
        call(boss, "PUT", f"/readers/{reader['id']}/fees/{month}", {"distributable_kobo": FEE}, 204)
        views = [
            {"book": book + 1, "from": 0, "to": 10 * CHAPTERS, "shown_ms": 1000 * CHAPTERS,
             "shown_at": f"{month}-15T12:00:00+01:00"}
            for book in range(i, AUTHORS, READERS)
        ]
        assert call(reader, "POST", "/reports", {"views": views})["counted"] == len(views)


def pay_everyone(boss, number):
    terms = {"minimum_kobo": 1, "tax_basis_points": 500}
    run = timed("run", boss, "PUT", f"/payouts/{number}", terms, 201, key=f"run-{number}")
    assert len(run["payments"]) == AUTHORS and run["gross_kobo"] == AUTHORS * MONTHLY
    assert [it["author"] for it in run["payments"]] == sorted(it["author"] for it in run["payments"])
    assert run == call(boss, "PUT", f"/payouts/{number}", terms, 201, key=f"run-{number}")
    assert run == timed("repeated run", boss, "PUT", f"/payouts/{number}", terms)
    assert run == timed("showing a run", boss, "GET", f"/payouts/{number}")


def check_account(boss, author):
    account = timed("own account", author, "GET", "/author/account")
    assert account == timed("account", boss, "GET", f"/authors/{author['id']}/account")
    assert len(account["months"]) == len(account["payments"]) == MONTHS
    assert account["earned_kobo"] == MONTHS * MONTHLY and account["balance_kobo"] == MONTHLY


def correct_every_book(boss, authors):
    """Passes each book to the next author. All earn the same, so no balance moves."""
    for i in range(AUTHORS):
        body = {"author": authors[i - 1]["id"]}
        timed("correction", boss, "PUT", f"/books/{i + 1}/author", body, 204)
    assert len(timed("statement", boss, "GET", "/months/2023-01")["authors"]) == AUTHORS
    own = timed("own statement", authors[0], "GET", "/author/months/2023-01")
    assert len(own["lines"]) == 2 * MONTHS * CHAPTERS and own["earnings"]["total_kobo"] == 0
    timed("close", boss, "POST", "/months/2023-01/close", status=204)


def hold_from_everyone(boss, authors):
    """Refunds a little of every fee, which adjusts every chapter in every month, and pays again."""
    refund = 1_000_000
    held = MONTHS * refund * READERS // AUTHORS
    for i, reader in enumerate(authors[:MONTHS * READERS]):
        path = f"/readers/{reader['id']}/fees/{month_name(i // READERS)}"
        timed("fee", boss, "PUT", path, {"distributable_kobo": FEE - refund}, 204, key=f"fee-{i}")
    for author in authors:
        call(boss, "PUT", f"/payouts/2/authors/{author['id']}", {"status": "failed"}, 204)

    listed = timed("held balances", boss, "GET", "/balances")
    assert [it["held_kobo"] for it in listed["authors"]] == [held] * AUTHORS
    assert timed("held account", authors[0], "GET", "/author/account")["held_kobo"] == held
    terms = {"minimum_kobo": 1, "tax_basis_points": 500}
    run = timed("held run", boss, "PUT", f"/payouts/{MONTHS + 1}", terms, 201)
    assert run["gross_kobo"] == listed["owed_kobo"] - AUTHORS * held
    timed("close", boss, "POST", "/months/2023-02/close", status=204)
    assert call(boss, "GET", "/balances")["authors"] == []


server = start(log=subprocess.DEVNULL)
try:
    boss = log_in("boss")
    with ThreadPoolExecutor(2) as pool:
        authors = list(pool.map(lambda i: join(f"author{i}", number=i), range(AUTHORS)))
    chapters = [{"title": "t", "words": 10}] * CHAPTERS
    for i, author in enumerate(authors):
        book = {"author": author["id"], "title": "t", "chapters": chapters}
        call(boss, "PUT", f"/books/{i + 1}", book, 201)

    for i in range(MONTHS):
        month = month_name(i)
        read_everything(boss, authors[i * READERS:][:READERS], month)
        timed("close", boss, "POST", f"/months/{month}/close", status=204)
        assert timed("balances", boss, "GET", "/balances")["owed_kobo"] == AUTHORS * MONTHLY
        pay_everyone(boss, i + 1)

    ann = authors[-1]
    timed("status", boss, "PUT", f"/payouts/1/authors/{ann['id']}", {"status": "failed"}, 204)
    advance = {"author": ann["id"], "kobo": 100_000_000_000}
    timed("advance", boss, "PUT", "/advances/999999999", advance, 201)
    timed("cancel", boss, "POST", "/advances/999999999/cancel", status=204)
    check_account(boss, ann)
    correct_every_book(boss, authors)

    server.kill()
    server.wait()
    server = start(log=subprocess.DEVNULL)
    check_account(boss, ann)
    assert timed("balances", boss, "GET", "/balances")["owed_kobo"] == MONTHLY
    hold_from_everyone(boss, authors)

    print(", ".join(f"{name} {seconds * 1000:.0f} ms" for name, seconds in slowest.items()))
    assert max(slowest.values()) < 1
    server.terminate()
    assert server.wait(30) == 0, "the server didn't stop cleanly"
finally:
    server.kill()
