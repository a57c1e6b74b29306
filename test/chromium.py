"""Opens the built site in a real Chromium, for the scripts that need more than a page test sees."""
import contextlib
import fcntl
import functools
import http.server
import json
import os
import shutil
import signal
import subprocess
import sys
import tempfile
import threading
from pathlib import Path

HELPERS = Path(__file__).parent / "in_page"


class Site(http.server.SimpleHTTPRequestHandler):
    def translate_path(self, path):
        if path.startswith("/in_page/"):
            return str(HELPERS / Path(path).name)
        return super().translate_path(path)

    def log_message(self, *_):
        pass


class Browser:
    """Speaks the DevTools protocol over a pair of pipes."""

    def __init__(self, commands, replies, origin):
        self.commands, self.replies, self.origin = commands, replies, origin
        self.unread = b""
        self.last_id = 0

    def receive(self, is_wanted):
        while True:
            while b"\0" not in self.unread:
                self.unread += os.read(self.replies, 1 << 20) or sys.exit("Chromium has stopped")
            text, self.unread = self.unread.split(b"\0", 1)
            if is_wanted(message := json.loads(text)):
                return message

    def call(self, method, session=None, **params):
        self.last_id += 1
        command = {"id": self.last_id, "method": method, "params": params}
        if session:
            command["sessionId"] = session
        os.write(self.commands, json.dumps(command).encode() + b"\0")
        reply = self.receive(lambda message: message.get("id") == self.last_id)
        assert "error" not in reply, reply
        return reply["result"]

    @contextlib.contextmanager
    def tab(self, address, helper):
        """Opens a page with empty storage, and yields its Tab once the linked crate is showing.

        in_page/player.js and `helper` run before the page's own code does.
        """
        context = self.call("Target.createBrowserContext")
        target = self.call("Target.createTarget", url="about:blank", **context)
        tab = Tab(self, self.call("Target.attachToTarget", flatten=True, **target)["sessionId"])
        tab.call("Page.enable")
        for name in ["player.js", helper]:
            tab.call("Page.addScriptToEvaluateOnNewDocument", source=(HELPERS / name).read_text())
        tab.call("Page.navigate", url=self.origin + address)
        tab.run("player.arrive()")
        yield tab
        self.call("Target.disposeBrowserContext", **context)


class Tab:
    """One page in a Browser."""

    def __init__(self, browser, session):
        self.browser, self.session = browser, session

    def call(self, method, **params):
        """Sends this tab a DevTools command."""
        return self.browser.call(method, self.session, **params)

    def run(self, code):
        """Runs JavaScript in the page, and returns its value once any promise has settled."""
        # userGesture lets the page make sound, as a person's click would.
        reply = self.call(
            "Runtime.evaluate",
            expression=code, awaitPromise=True, returnByValue=True, userGesture=True,
        )
        assert "exceptionDetails" not in reply, (code, reply["exceptionDetails"])
        return reply["result"].get("value")


def start_chromium(profile):
    names = [os.environ.get("CHROME_PATH", ""), "chromium", "google-chrome", "chrome-headless-shell"]
    program = next(filter(None, map(shutil.which, names)), None) or sys.exit("Chromium isn't on PATH")
    flags = ["--headless", "--remote-debugging-pipe", f"--user-data-dir={profile}"]
    if os.geteuid() == 0:
        flags.append("--no-sandbox")  # Chromium has no sandbox for root.

    (its_commands, commands), (replies, its_replies) = os.pipe(), os.pipe()

    def place_pipes():
        ends = [fcntl.fcntl(end, fcntl.F_DUPFD_CLOEXEC, 10) for end in (its_commands, its_replies)]
        os.dup2(ends[0], 3)
        os.dup2(ends[1], 4)

    process = subprocess.Popen(
        [program, *flags], preexec_fn=place_pipes, close_fds=False, start_new_session=True,
        stdout=subprocess.DEVNULL, stderr=subprocess.DEVNULL,
    )
    os.close(its_commands)
    os.close(its_replies)
    return process, commands, replies


@contextlib.contextmanager
def open_browser():
    """Serves the folder that SITE names on the loopback address, and gives up after five minutes."""
    signal.signal(signal.SIGALRM, lambda *_: sys.exit("The script ran out of time"))
    signal.alarm(300)
    site = functools.partial(Site, directory=os.environ["SITE"])
    with tempfile.TemporaryDirectory(ignore_cleanup_errors=True) as profile:
        process, commands, replies = start_chromium(profile)
        try:
            server = http.server.ThreadingHTTPServer(("127.0.0.1", 0), site)
            threading.Thread(target=server.serve_forever, daemon=True).start()
            yield Browser(commands, replies, f"http://127.0.0.1:{server.server_port}")
        finally:
            os.killpg(process.pid, signal.SIGKILL)
            process.wait()
