#!/usr/bin/env python3
"""Runs the built server through a round with two lists of 500 households, the longest that it takes."""
import datetime

import built_server


def run_a_round(office):
    call = office.call
    rows = "\n".join(f"Family {n}\tPerson {n}\tperson{n}@example.com" for n in range(500))
    nothing = {"households": 0, "empty_households": 0, "people": 0, "already_here": 0, "known_households": 0}
    assert call("roster/invite_all", rows=rows) == nothing | {"households": 500, "people": 500}
    assert call("roster/invite_all", rows=rows) == nothing | {"already_here": 500}
    rows = "\n".join(f"On paper {n}\t\t" for n in range(500))
    assert call("roster/invite_all", rows=rows) == nothing | {"households": 500, "empty_households": 500}
    assert call("roster/invite_all", rows=rows) == nothing | {"known_households": 500}

    lines = [{"id": 0, "label": "Everything", "amount": 900_000}]
    call("budget/start_year", number=1, budget={"name": "5788", "lines": lines})
    tomorrow = datetime.datetime.now(datetime.timezone.utc) + datetime.timedelta(days=1)
    deadline = tomorrow.strftime("%Y-%m-%dT%H:%M:00.000Z")
    call("rounds/open", seen={"year": 1, "number": 1, "budget": 900_000}, closes_at=deadline)
    entries = call("ledger/of_round")["entries"]
    assert len(entries) == 1000

    said = {"amount": 1000, "stretch": "can_stretch", "note": "n" * 500}
    for entry in entries[500:]:
        call("recording/record", household_id=entry["id"], year=1, round=1, change={"was": None, "now": said})
    last = call("ledger/of_round")["entries"][-1]
    seen = {"household_id": last["id"], "year": 1, "round": 1, "amount": 1000, "at": last["recorded_by"]["at"]}
    call("recording/take_back", seen=seen)

    # Nobody has accepted an invitation, so every household has a letter.
    letters = call("letters/to_print")["letters"]
    assert (len(letters), sum(letter["has_slip"] for letter in letters)) == (1000, 501)

    call("rounds/close_now", seen={"year": 1, "number": 1, "closes_at": deadline})
    [closed] = call("progress/current")["closed"]
    assert (closed["households"], closed["gap"]) == (1000, 401_000)

    for entry in entries[400:]:
        call("households/set_left", id=entry["id"], has_left=True)
    assert call("ledger/leavers") == {"round": 1, "households": 499, "pledged": 499_000}
    assert office.get("/downloads/1/1").count(b",1000,Left") == 499


def remove_the_treasurer(office):
    """A second treasurer disables the first, who sent all 500 invitations."""
    email, password = "tess@example.com", "another long password"
    office.call("people/invite", profile={"name": "Tess", "role": "treasurer"}, email=email)
    built_server.Browser().call("reset/set_password", code=built_server.mailed_code(email), password=password)
    tess = built_server.signed_in(email, password)
    tess.call("people/set_disabled", id=tess.call("people/list")[0]["id"], is_disabled=True)
    assert sum(it["status"] == "needs_invitation" for it in tess.call("people/list")) == 500


with built_server.running():
    office = built_server.signed_in()
    run_a_round(office)
    remove_the_treasurer(office)
