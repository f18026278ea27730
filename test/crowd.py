#!/usr/bin/env python3
"""Reports that are waiting can't take all of a small server's room for long requests, which loads need too."""
import os
import select
import socket
import subprocess

import shop

os.environ["STET_MEMORY"] = "256M"  # It then has room for 768.
REPORTS = 900
REQUEST = f"GET /forgotten HTTP/1.1\r\nhost: localhost\r\nauthorization: Bearer {shop.TOKEN}\r\n\r\n".encode()

with shop.server():
    shop.load_catalog(1)
    shop.load("receipts", [shop.receipt("first", 0, ["main0.0"])])

    # Reports read the mutes and receipts don't, so no report can finish until this session ends.
    with subprocess.Popen(shop.psql(), stdin=subprocess.PIPE, stdout=subprocess.PIPE, text=True) as session:
        print("begin; lock table mute; select 'locked';", file=session.stdin, flush=True)
        assert session.stdout.readline() == "locked\n"
        managers = [socket.create_connection(("127.0.0.1", shop.PORT)) for _ in range(REPORTS)]
        for manager in managers:
            manager.sendall(REQUEST)
        assert select.select(managers, [], [], 120)[0]  # One is refused, so the server has all that it'll take.
        shop.load("receipts", [shop.receipt("second", 0, ["main0.0"])])

    statuses = [manager.recv(100).split()[1] for manager in managers]
    assert set(statuses) == {b"200", b"503"} and statuses.count(b"200") > REPORTS / 2, set(statuses)
