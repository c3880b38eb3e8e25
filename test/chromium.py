"""Serves the built site, and drives a real Chromium at it over the DevTools pipe."""

import base64
import contextlib
import fcntl
import functools
import gzip
import http.server
import json
import os
import select
import shutil
import signal
import subprocess
import sys
import threading
import time

FOLDER = "/club/"
PATIENCE = 60  # Seconds to wait for anything, so that a hang fails the script.


def find_or_skip():
    found = os.environ.get("CHROME_PATH") or os.environ.get("CHROME") or shutil.which("chromium")
    if not found:
        with open(os.environ["SKIP_FILE"], "w") as reason:
            reason.write("There's no Chromium.")
        sys.exit(0)
    return found


@contextlib.contextmanager
def serving():
    """Serves the site in a folder, as a club's host might, and gives its address."""

    class Handler(http.server.SimpleHTTPRequestHandler):
        def translate_path(self, path):
            return super().translate_path(path.removeprefix(FOLDER)) if path.startswith(FOLDER) else ""

        def end_headers(self):
            # Otherwise the browser's own cache could stand in for the service worker.
            self.send_header("Cache-Control", "no-store")
            super().end_headers()

        def log_message(self, *_):
            pass

    handler = functools.partial(Handler, directory=os.environ["SITE"])
    with http.server.ThreadingHTTPServer(("127.0.0.1", 0), handler) as server:
        threading.Thread(target=server.serve_forever, daemon=True).start()
        try:
            yield f"http://127.0.0.1:{server.server_port}{FOLDER}"
        finally:
            server.shutdown()


def link_to(order):
    """What Share puts after the page's address for this order."""
    packed = gzip.compress(json.dumps(order).encode())
    return "#order=" + base64.urlsafe_b64encode(packed).decode().rstrip("=")


class Chromium:
    """A browser with one tab. What it saves stays in the folder `profile`."""

    def __init__(self, profile):
        commands, self.commands = os.pipe()
        self.replies, replies = os.pipe()

        def place_pipes():
            # Chromium reads from 3 and writes to 4, which either pipe may be using now.
            spares = [fcntl.fcntl(end, fcntl.F_DUPFD, 10) for end in (commands, replies)]
            os.dup2(spares[0], 3)
            os.dup2(spares[1], 4)

        self.process = subprocess.Popen(
            [
                find_or_skip(),
                "--headless",
                "--no-sandbox",
                "--disable-gpu",
                "--disable-background-networking",
                "--no-first-run",
                "--password-store=basic",
                "--remote-debugging-pipe",
                f"--user-data-dir={profile}",
                "about:blank",
            ],
            stdout=subprocess.DEVNULL,
            stderr=subprocess.DEVNULL,
            close_fds=False,
            preexec_fn=place_pipes,
            start_new_session=True,
        )
        os.close(commands)
        os.close(replies)
        self.unread = b""
        self.last_id = 0
        self.session = None

    def __enter__(self):
        try:
            tab = self.call("Target.createTarget", url="about:blank")["targetId"]
            self.session = self.call("Target.attachToTarget", targetId=tab, flatten=True)["sessionId"]
        except BaseException:
            self.kill()
            raise
        return self

    def __exit__(self, *_):
        self.kill()

    def quit(self):
        self.session = None
        self.call("Browser.close")
        self.process.wait(PATIENCE)

    def kill(self):
        with contextlib.suppress(ProcessLookupError):
            os.killpg(self.process.pid, signal.SIGKILL)
        self.process.wait()

    def call(self, method, **params):
        self.last_id += 1
        command = {"id": self.last_id, "method": method, "params": params}
        if self.session:
            command["sessionId"] = self.session
        os.write(self.commands, json.dumps(command).encode() + b"\0")
        while True:
            reply = self.next_message(method)
            if reply.get("id") == self.last_id:
                assert "error" not in reply, f"{method}: {reply['error']}"
                return reply["result"]

    def next_message(self, method):
        while b"\0" not in self.unread:
            assert select.select([self.replies], [], [], PATIENCE)[0], f"no answer to {method}"
            more = os.read(self.replies, 1 << 16)
            assert more, f"Chromium ended during {method}"
            self.unread += more
        message, _, self.unread = self.unread.partition(b"\0")
        return json.loads(message)

    def evaluate(self, script):
        answer = self.call("Runtime.evaluate", expression=script, returnByValue=True, awaitPromise=True)
        assert "exceptionDetails" not in answer, f"{script}: {answer['exceptionDetails']}"
        return answer["result"].get("value")

    def wait_for(self, script, expected):
        deadline = time.monotonic() + PATIENCE
        while (found := self.evaluate(script)) != expected:
            assert time.monotonic() < deadline, f"{script} gave {found!r}, not {expected!r}"
            time.sleep(0.05)

    def visit(self, address):
        answer = self.call("Page.navigate", url=address)
        assert "errorText" not in answer, f"the page didn't open: {answer['errorText']}"

    def click(self, label):
        selector = f'[aria-label="{label}"]'
        self.evaluate(f"document.querySelector({json.dumps(selector)}).click()")

    def choose(self, item):
        """Picks an item of the More menu."""
        self.click("More")
        found = f"[...document.querySelectorAll('[role=menuitem]')].find(it => it.textContent == {json.dumps(item)})"
        self.wait_for(f"Boolean({found})", True)
        self.evaluate(f"{found}.click()")

    def fill_next_blank(self, text):
        found = "[...document.querySelectorAll('dialog input')].find(it => !it.value)"
        self.wait_for(f"Boolean({found})", True)
        self.evaluate(f"{found}.focus()")
        self.call("Input.insertText", text=text)

    def wait_for_score(self, expected):
        self.wait_for("document.querySelector('.score')?.textContent", expected)
