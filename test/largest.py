#!/usr/bin/env python3
"""Sends the built server the largest requests that its limits allow, and then kills it."""
from service import call, join, log_in, start


def add_book(staff, book, author, chapters, words):
    listed = [{"title": "t" * 300, "words": words}] * chapters
    body = {"author": author["id"], "title": "t" * 300, "chapters": listed}
    call(staff, "PUT", f"/books/{book}", body, 201)


def set_fee(staff, reader, month, kobo):
    call(staff, "PUT", f"/readers/{reader['id']}/fees/{month}", {"distributable_kobo": kobo}, 204)


def report(reader, ranges):
    views = [
        {"book": book, "from": first, "to": end, "shown_at": f"{month}-15T12:00:00+01:00",
         "shown_ms": max(1000, 100 * (end - first))}
        for book, first, end, month in ranges
    ]
    assert call(reader, "POST", "/reports", {"views": views})["counted"] == len(views)


def main(staff, ann, ada, obi):
    fee = 1_000_000_000
    for reader in ada, obi:
        set_fee(staff, reader, "2010-01", fee)

    # The most chapters in a month, each as long as it can be, in the largest report.
    for book in 1, 2, 3:
        add_book(staff, book, ann, 2000, 1_000_000)
    ten_chapters = 10_000_000
    starts = [(book, i * ten_chapters) for book in (1, 2, 3) for i in range(200)][:500]
    report(ada, [(book, at, at + ten_chapters, "2010-01") for book, at in starts] * 2)
    assert len(call(staff, "GET", f"/readers/{ada['id']}/fees/2010-01")["shares"]) == 5000
    call(staff, "POST", "/months/2010-01/close", status=204)

    # The most passages in a book, all in one chapter and spread over a hundred months.
    for first in range(0, 10_000, 1000):
        report(obi, [
            (1, 2 * i, 2 * i + 1, f"{2011 + i % 10}-{1 + i // 10 % 10:02}")
            for i in range(first, first + 1000)
        ])
    assert len(call(obi, "GET", "/reading/1")["passages"]) == 10_000

    # One late view moves them all into the closed month.
    report(obi, [(1, 0, 20_000, "2010-01")])
    assert len(call(obi, "GET", "/reading/1")["passages"]) == 1
    assert call(ann, "GET", "/author/books/1/reach")["chapters"][0]["readers"] == 2
    assert len(call(ann, "GET", "/author/months/2010-01")["lines"]) == 5000
    assert call(ann, "GET", "/author/months/2010-02")["earnings"]["adjustments_kobo"] == fee


def correct_author(staff, wrong, right):
    """Corrects the largest book, after ten closed years in which each chapter earned monthly."""
    fee, chapters = 1_000_000_000, 2000
    months = [f"{2011 + i // 12}-{1 + i % 12:02}" for i in range(120)]
    add_book(staff, 4, wrong, chapters, 5)
    call(staff, "POST", "/months/2010-02/close", status=204)
    for i, month in enumerate(months):
        # A reader has at most 10,000 passages in a book, which is five months of these.
        if i % 5 == 0:
            reader = join(f"reader{i}", number=i)
        set_fee(staff, reader, month, fee)
        starts = [chapter * 5 + i % 5 for chapter in range(chapters)]
        for part in starts[:1000], starts[1000:]:
            report(reader, [(4, at, at + 1, month) for at in part])
        call(staff, "POST", f"/months/{month}/close", status=204)

    call(staff, "PUT", "/books/4/author", {"author": right["id"]}, 204)
    assert call(staff, "GET", "/books/4")["author"] == right["id"]
    assert call(wrong, "GET", "/author/account")["held_kobo"] == fee * len(months)
    run = call(staff, "PUT", "/payouts/1", {"minimum_kobo": 1, "tax_basis_points": 0}, 201)
    assert wrong["id"] not in [it["author"] for it in run["payments"]]
    call(staff, "POST", "/months/2021-01/close", status=204)
    for author, sign in (wrong, -1), (right, 1):
        statement = call(author, "GET", "/author/months/2021-01")
        assert len(statement["lines"]) == chapters * len(months)
        assert statement["earnings"]["adjustments_kobo"] == sign * fee * len(months)
    assert call(wrong, "GET", "/author/account")["balance_kobo"] == 0
    assert call(right, "GET", "/author/account")["balance_kobo"] == fee * len(months)


def replace_passwords(admin, member):
    """Gives the member the longest passwords, and returns the login for the last."""
    call(admin, "PUT", f"/members/{member['id']}/password", {"password": "p" * 4096}, 204)
    member = call(None, "POST", "/login", {"name": member["name"], "password": "p" * 4096})
    call(member, "POST", "/password", {"old_password": "p" * 4096, "new_password": "q" * 4096})
    return {"name": member["name"], "password": "q" * 4096}


server = start()
try:
    boss = log_in("boss")
    main(boss, join("ann"), join("ada"), join("obi"))
    correct_author(boss, join("bola"), join("chidi"))
    statements = [call(boss, "GET", f"/months/2010-0{month}") for month in (1, 2)]
    uche = join("uche")
    new_login = replace_passwords(boss, uche)

    server.kill()
    server.wait()
    server = start()
    assert statements == [call(boss, "GET", f"/months/2010-0{month}") for month in (1, 2)]
    call(uche, "GET", "/author/books", status=401)
    assert call(None, "POST", "/login", new_login)["id"] == uche["id"]

    server.terminate()
    assert server.wait(30) == 0, "the server didn't stop cleanly"
finally:
    server.kill()
