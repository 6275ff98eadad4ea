"""Opens the built site in a headless Chromium, and works it with a real keyboard and mouse."""
import contextlib
import fcntl
import functools
import http.server
import json
import os
import shutil
import signal
import subprocess
import sys
import tempfile
import threading
import time

SHIFT = 8


class QuietHandler(http.server.SimpleHTTPRequestHandler):
    def log_message(self, *_):
        pass


@contextlib.contextmanager
def built_site(time_limit=240):
    """Serves the built site and gives its address. The script fails after `time_limit` seconds."""
    signal.signal(signal.SIGALRM, lambda *_: sys.exit("The browser stopped answering."))
    signal.alarm(time_limit)
    handler = functools.partial(QuietHandler, directory=os.environ["SITE"])
    with http.server.ThreadingHTTPServer(("127.0.0.1", 0), handler) as server:
        threading.Thread(target=server.serve_forever, daemon=True).start()
        try:
            yield f"http://127.0.0.1:{server.server_port}"
        finally:
            server.shutdown()


def find_chromium():
    names = [os.environ.get("CHROME"), os.environ.get("CHROME_PATH")]
    names += ["chromium", "chromium-browser", "google-chrome"]
    for name in names:
        if name and shutil.which(name):
            return shutil.which(name)
    raise SystemExit("This test needs Chromium, on PATH or in CHROME_PATH.")


@contextlib.contextmanager
def open_tab(address, first_script=""):
    """Starts a browser of its own, and runs `first_script` before any of the page's."""
    browser_reads, we_write = os.pipe()
    we_read, browser_writes = os.pipe()

    # Chromium takes its commands on descriptor 3, and answers on 4.
    def place_pipes():
        moved = [fcntl.fcntl(end, fcntl.F_DUPFD, 10) for end in (browser_reads, browser_writes)]
        os.dup2(moved[0], 3)
        os.dup2(moved[1], 4)

    with tempfile.TemporaryDirectory(ignore_cleanup_errors=True) as profile:
        command = [
            find_chromium(),
            "--headless",
            "--remote-debugging-pipe",
            f"--user-data-dir={profile}",
            "--window-size=1280,1400",
            "--autoplay-policy=document-user-activation-required",
            "--mute-audio",
            "--disable-background-networking",
        ]
        # Chromium's sandbox doesn't run as root.
        if os.geteuid() == 0:
            command.append("--no-sandbox")
        browser = subprocess.Popen(
            command, preexec_fn=place_pipes, close_fds=False, stderr=subprocess.DEVNULL
        )
        os.close(browser_reads)
        os.close(browser_writes)
        try:
            yield Tab(we_write, we_read, address, first_script)
        finally:
            browser.terminate()
            browser.wait()
            os.close(we_write)
            os.close(we_read)


class Tab:
    def __init__(self, commands, answers, address, first_script):
        self.commands, self.answers = commands, answers
        self.unread, self.last_id, self.session, self.modifiers = b"", 0, {}, 0
        target = self.call("Target.createTarget", url="about:blank")
        self.session = self.call("Target.attachToTarget", flatten=True, **target)
        self.call("Page.enable")
        self.call("Page.addScriptToEvaluateOnNewDocument", source=first_script)
        self.call("Page.navigate", url=address)
        self.wait_for("main")

    def call(self, method, **params):
        self.last_id += 1
        message = {"id": self.last_id, "method": method, "params": params, **self.session}
        os.write(self.commands, json.dumps(message).encode() + b"\0")
        while True:
            while b"\0" not in self.unread:
                more = os.read(self.answers, 1 << 20)
                if not more:
                    raise SystemExit("Chromium has gone.")
                self.unread += more
            text, self.unread = self.unread.split(b"\0", 1)
            answer = json.loads(text)
            if answer.get("id") == self.last_id:
                if "error" in answer:
                    raise SystemExit(f"{method} failed: {answer['error']}")
                return answer["result"]

    def evaluate(self, code):
        answer = self.call("Runtime.evaluate", expression=code, awaitPromise=True, returnByValue=True)
        if "exceptionDetails" in answer:
            raise SystemExit(f"{code} failed: {answer['result'].get('description')}")
        return answer["result"].get("value")

    def texts(self, selector):
        return self.evaluate(f"[...document.querySelectorAll({selector!r})].map(it => it.innerText)")

    def wait_for(self, selector):
        while not self.texts(selector):
            time.sleep(0.05)

    def mouse(self, kind, selector, index=0, height=0.5):
        """Acts on the middle of an element, or at some share of its height from the bottom."""
        box = self.evaluate(
            f"""(it => (it.scrollIntoView({{ block: "nearest", behavior: "instant" }}),
            it.getBoundingClientRect().toJSON()))(document.querySelectorAll({selector!r})[{index}])"""
        )
        x, y = box["x"] + box["width"] / 2, box["bottom"] - box["height"] * height
        self.call("Input.dispatchMouseEvent", type=kind, x=x, y=y, button="left", clickCount=1)

    def click(self, selector, index=0):
        self.mouse("mousePressed", selector, index)
        self.mouse("mouseReleased", selector, index)

    def start_from(self, title):
        """Picks a ready-made whistle that has holes."""
        self.click(".actions button")
        self.wait_for("[role=menuitem]")
        self.evaluate("Promise.allSettled(document.getAnimations().map(it => it.finished))")
        self.click("[role=menuitem]", self.texts("[role=menuitem]").index(title))
        self.wait_for(".hole")

    def key(self, kind, key, code):
        if key == "Shift":
            self.modifiers = SHIFT if kind == "keyDown" else 0
        self.call("Input.dispatchKeyEvent", type=kind, key=key, code=code, modifiers=self.modifiers)
