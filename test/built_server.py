"""Starts the built server and calls it, for the scripts beside this. With no #! line, it isn't run as one."""
import contextlib, http.client, json, os, re, subprocess, time

TREASURER_EMAIL, TREASURER_PASSWORD = "treasurer@example.com", "a long test password"
LOG = "server.log"


class Browser:
    """One connection, with the cookie of whoever has signed in on it. Any refusal fails the script."""

    def __init__(self):
        self.connection = http.client.HTTPConnection("127.0.0.1", int(os.environ["PORT"]), timeout=30)
        self.headers = {"content-type": "application/json", "origin": os.environ["URL"]}

    def call(self, export, **arguments):
        return json.loads(self._send("POST", f"/_calls/{export}", json.dumps(arguments)) or "null")

    def get(self, path):
        return self._send("GET", path, None)

    def _send(self, method, path, body):
        self.connection.request(method, path, body, self.headers)
        reply = self.connection.getresponse()
        content = reply.read()
        assert reply.status < 300, f"{path} got {reply.status}"
        if cookie := reply.getheader("set-cookie"):
            self.headers["cookie"] = cookie.split(";")[0]
        return content


def signed_in(email=TREASURER_EMAIL, password=TREASURER_PASSWORD):
    browser = Browser()
    browser.call("account/sign_in", email=email, password=password)
    return browser


@contextlib.contextmanager
def running():
    """Serves until the block ends, with one treasurer, and with its mail printed in the log."""
    settings = {"TREASURER_EMAIL": TREASURER_EMAIL, "TREASURER_PASSWORD": TREASURER_PASSWORD, "SMTP": "log"}
    with open(LOG, "w") as log:
        server = subprocess.Popen([os.environ["PROGRAM"]], env=os.environ | settings, stdout=log, stderr=log)
        try:
            _wait_for(_is_serving, "The server didn't start.")
            yield
        finally:
            server.kill()
            server.wait()


def mailed_code(address):
    def find_link():
        with open(LOG) as printed:
            return re.search(re.escape(address) + r".*?/reset#([\w-]+)", printed.read(), re.S)

    return _wait_for(find_link, "The invitation wasn't mailed.")[1]


def _is_serving():
    try:
        Browser().get("/healthz")
    except (OSError, AssertionError):
        return False
    return True


def _wait_for(look, complaint):
    for _ in range(300):
        if found := look():
            return found
        time.sleep(0.1)
    raise SystemExit(complaint)
