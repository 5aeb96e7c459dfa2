#!/usr/bin/env python3
"""Reads the list of people while invitations come and go on other cores, which no scene can do."""
import http.client, json, multiprocessing, os, subprocess, time

PORT, URL = int(os.environ["PORT"]), os.environ["URL"]
SECONDS, WRITERS, READERS = 15, 2, 4


class Treasurer:
    def __init__(self):
        self.connection = http.client.HTTPConnection("127.0.0.1", PORT, timeout=30)
        self.headers = {"content-type": "application/json", "origin": URL}
        self.call("account/sign_in", email="treasurer@example.com", password="a long test password")

    def call(self, export, **arguments):
        self.connection.request("POST", f"/_calls/{export}", json.dumps(arguments), self.headers)
        reply = self.connection.getresponse()
        body = reply.read()
        assert reply.status < 300, f"{export} got {reply.status}"
        if cookie := reply.getheader("set-cookie"):
            self.headers["cookie"] = cookie.split(";")[0]
        return json.loads(body or "null")


def work(number):
    office, end = Treasurer(), time.monotonic() + SECONDS
    email = f"rabbi{number}@example.com"
    while time.monotonic() < end:
        if number < WRITERS:
            office.call("people/invite", profile={"name": "Rabbi", "role": "rabbi"}, email=email)
            [invited] = [it for it in office.call("people/list") if it["email"] == email]
            office.call("people/withdraw", id=invited["id"])
        else:
            assert office.call("people/list")[0]["is_me"]


def wait_until_serving():
    for _ in range(300):
        try:
            return Treasurer()
        except OSError:
            time.sleep(0.1)
    raise SystemExit("The server didn't start.")


if __name__ == "__main__":
    settings = {
        "TREASURER_EMAIL": "treasurer@example.com",
        "TREASURER_PASSWORD": "a long test password",
        "SMTP": "log",
    }
    with open("server.log", "w") as log:
        server = subprocess.Popen([os.environ["PROGRAM"]], env=os.environ | settings, stdout=log, stderr=log)
        try:
            wait_until_serving()
            with multiprocessing.Pool(WRITERS + READERS) as pool:
                pool.map(work, range(WRITERS + READERS), chunksize=1)
        finally:
            server.kill()
            server.wait()
