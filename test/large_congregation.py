#!/usr/bin/env python3
"""Runs the built server through a round with two lists of 500 households, the longest that it takes."""
import datetime, http.cookiejar, json, os, re, subprocess, time, urllib.request

URL = os.environ["URL"]
browser = urllib.request.build_opener(
    urllib.request.ProxyHandler({}), urllib.request.HTTPCookieProcessor(http.cookiejar.CookieJar())
)


def call(export, **arguments):
    headers = {"content-type": "application/json", "origin": URL}
    request = urllib.request.Request(f"{URL}/_calls/{export}", json.dumps(arguments).encode(), headers)
    return json.loads(browser.open(request, timeout=30).read() or "null")


def wait_until_serving():
    for _ in range(300):
        try:
            return browser.open(f"{URL}/healthz", timeout=5)
        except OSError:
            time.sleep(0.1)
    raise SystemExit("The server didn't start.")


def run_a_round():
    call("account/sign_in", email="treasurer@example.com", password="a long test password")
    rows = "\n".join(f"Family {n}\tPerson {n}\tperson{n}@example.com" for n in range(500))
    nothing = {"households": 0, "empty_households": 0, "people": 0, "already_here": 0, "known_households": 0}
    assert call("roster/invite_all", rows=rows) == nothing | {"households": 500, "people": 500}
    assert call("roster/invite_all", rows=rows) == nothing | {"already_here": 500}
    rows = "\n".join(f"On paper {n}\t\t" for n in range(500))
    assert call("roster/invite_all", rows=rows) == nothing | {"households": 500, "empty_households": 500}
    assert call("roster/invite_all", rows=rows) == nothing | {"known_households": 500}

    lines = [{"id": 0, "label": "Everything", "amount": 900_000}]
    call("budget/start_year", number=1, budget={"name": "5788", "lines": lines})
    tomorrow = datetime.datetime.now(datetime.timezone.utc) + datetime.timedelta(days=1)
    deadline = tomorrow.strftime("%Y-%m-%dT%H:%M:00.000Z")
    call("rounds/open", seen={"year": 1, "number": 1, "budget": 900_000}, closes_at=deadline)
    entries = call("ledger/of_round")["entries"]
    assert len(entries) == 1000

    said = {"amount": 1000, "stretch": "can_stretch", "note": "n" * 500}
    for entry in entries[500:]:
        call("recording/record", household_id=entry["id"], year=1, round=1, change={"was": None, "now": said})
    last = call("ledger/of_round")["entries"][-1]
    seen = {"household_id": last["id"], "year": 1, "round": 1, "amount": 1000, "at": last["recorded_by"]["at"]}
    call("recording/take_back", seen=seen)

    # Nobody has accepted an invitation, so every household has a letter.
    letters = call("letters/to_print")["letters"]
    assert (len(letters), sum(letter["has_slip"] for letter in letters)) == (1000, 501)

    call("rounds/close_now", seen={"year": 1, "number": 1, "closes_at": deadline})
    [closed] = call("progress/current")["closed"]
    assert (closed["households"], closed["gap"]) == (1000, 401_000)

    for entry in entries[400:]:
        call("households/set_left", id=entry["id"], has_left=True)
    assert call("ledger/leavers") == {"round": 1, "households": 499, "pledged": 499_000}
    assert browser.open(f"{URL}/downloads/1/1", timeout=30).read().count(b",1000,Left") == 499


def remove_the_treasurer():
    """A second treasurer disables the first, who sent all 500 invitations."""
    call("people/invite", profile={"name": "Tess", "role": "treasurer"}, email="tess@example.com")
    call("reset/set_password", code=mailed_code("tess@example.com"), password="another long password")
    call("account/sign_in", email="tess@example.com", password="another long password")
    call("people/set_disabled", id=call("people/list")[0]["id"], is_disabled=True)
    assert sum(it["status"] == "needs_invitation" for it in call("people/list")) == 500


def mailed_code(address):
    for _ in range(300):
        with open("server.log") as printed:
            if found := re.search(re.escape(address) + r".*?/reset#([\w-]+)", printed.read(), re.S):
                return found[1]
        time.sleep(0.1)
    raise SystemExit("The invitation wasn't mailed.")


settings = {
    "TREASURER_EMAIL": "treasurer@example.com",
    "TREASURER_PASSWORD": "a long test password",
    "SMTP": "log",
}
with open("server.log", "w") as log:
    server = subprocess.Popen([os.environ["PROGRAM"]], env=os.environ | settings, stdout=log, stderr=log)
    try:
        wait_until_serving()
        run_a_round()
        remove_the_treasurer()
    finally:
        server.kill()
        server.wait()
