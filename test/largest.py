#!/usr/bin/env python3
"""Sends the built server the largest requests that its limits allow, and then kills it."""
import http.client
import json
import os
import subprocess
import time


def start():
    settings = dict(os.environ, ADMIN_NAME="boss", ADMIN_PASSWORD="a long password")
    server = subprocess.Popen([os.environ["PROGRAM"]], env=settings, stdout=subprocess.PIPE)
    assert server.stdout.readline(), "the server didn't start"
    return server


def call(who, method, path, body=None, status=200):
    connection = http.client.HTTPConnection("127.0.0.1", int(os.environ["PORT"]), timeout=60)
    headers = {"content-type": "application/json"}
    if who:
        headers["authorization"] = "Bearer " + who["token"]
    began = time.monotonic()
    connection.request(method, path, None if body is None else json.dumps(body), headers)
    response = connection.getresponse()
    text = response.read()
    connection.close()
    if (seconds := time.monotonic() - began) > 0.1:
        print(f"{method} {path} took {seconds:.2f} s")
    assert response.status == status, (method, path, response.status, text[:300])
    return json.loads(text) if text else None


def join(name):
    return call(None, "POST", "/join", {"name": name, "password": "a long password"})


def add_book(staff, book, author, chapters, words):
    listed = [{"title": "t" * 300, "words": words}] * chapters
    body = {"author": author["id"], "title": "t" * 300, "chapters": listed}
    call(staff, "PUT", f"/books/{book}", body, 201)


def set_fee(staff, reader, month, kobo):
    call(staff, "PUT", f"/readers/{reader['id']}/fees/{month}", {"distributable_kobo": kobo}, 204)


def report(reader, ranges):
    views = [
        {"book": book, "from": start, "to": end, "shown_at": f"{month}-15T12:00:00+01:00",
         "shown_ms": max(1000, 100 * (end - start))}
        for book, start, end, month in ranges
    ]
    assert call(reader, "POST", "/reports", {"views": views})["counted"] == len(views)


def main(staff, ann, ada, obi):
    fee = 1_000_000_000
    for reader in ada, obi:
        set_fee(staff, reader, "2010-01", fee)

    # The most chapters in a month, each as long as it can be, in the largest report.
    for book in 1, 2, 3:
        add_book(staff, book, ann, 2000, 1_000_000)
    ten_chapters = 10_000_000
    starts = [(book, i * ten_chapters) for book in (1, 2, 3) for i in range(200)][:500]
    report(ada, [(book, at, at + ten_chapters, "2010-01") for book, at in starts] * 2)
    assert len(call(staff, "GET", f"/readers/{ada['id']}/fees/2010-01")["shares"]) == 5000
    call(staff, "POST", "/months/2010-01/close", status=204)

    # The most passages in a book, all in one chapter and spread over a hundred months.
    for first in range(0, 10_000, 1000):
        report(obi, [
            (1, 2 * i, 2 * i + 1, f"{2011 + i % 10}-{1 + i // 10 % 10:02}")
            for i in range(first, first + 1000)
        ])
    assert len(call(obi, "GET", "/reading/1")["passages"]) == 10_000

    # One late view moves them all into the closed month.
    report(obi, [(1, 0, 20_000, "2010-01")])
    assert len(call(obi, "GET", "/reading/1")["passages"]) == 1
    assert call(ann, "GET", "/author/books/1/reach")["chapters"][0]["readers"] == 2
    assert len(call(ann, "GET", "/author/months/2010-01")["lines"]) == 5000
    assert call(ann, "GET", "/author/months/2010-02")["earnings"]["adjustments_kobo"] == fee


def replace_passwords(admin, member):
    """Gives the member the longest passwords, and returns the login for the last."""
    call(admin, "PUT", f"/members/{member['id']}/password", {"password": "p" * 4096}, 204)
    member = call(None, "POST", "/login", {"name": member["name"], "password": "p" * 4096})
    call(member, "POST", "/password", {"old_password": "p" * 4096, "new_password": "q" * 4096})
    return {"name": member["name"], "password": "q" * 4096}


server = start()
try:
    boss = call(None, "POST", "/login", {"name": "boss", "password": "a long password"})
    main(boss, join("ann"), join("ada"), join("obi"))
    statements = [call(boss, "GET", f"/months/2010-0{month}") for month in (1, 2)]
    uche = join("uche")
    new_login = replace_passwords(boss, uche)

    server.kill()
    server.wait()
    server = start()
    assert statements == [call(boss, "GET", f"/months/2010-0{month}") for month in (1, 2)]
    call(uche, "GET", "/author/books", status=401)
    assert call(None, "POST", "/login", new_login)["id"] == uche["id"]

    server.terminate()
    assert server.wait(30) == 0, "the server didn't stop cleanly"
finally:
    server.kill()
