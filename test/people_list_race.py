#!/usr/bin/env python3
"""Reads the list of people while invitations come and go on other cores, which no scene can do."""
import multiprocessing, time

import built_server

SECONDS, WRITERS, READERS = 15, 2, 4


def work(number):
    office, end = built_server.signed_in(), time.monotonic() + SECONDS
    email = f"rabbi{number}@example.com"
    while time.monotonic() < end:
        if number < WRITERS:
            office.call("people/invite", profile={"name": "Rabbi", "role": "rabbi"}, email=email)
            [invited] = [it for it in office.call("people/list") if it["email"] == email]
            office.call("people/withdraw", id=invited["id"])
        else:
            assert office.call("people/list")[0]["is_me"]


if __name__ == "__main__":
    with built_server.running(), multiprocessing.Pool(WRITERS + READERS) as pool:
        pool.map(work, range(WRITERS + READERS), chunksize=1)
