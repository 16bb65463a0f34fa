"""Opens the built site in Chromium with tap.js in it, and drives it by the DevTools protocol."""
import contextlib
import http.server
import json
import os
import shutil
import socket
import subprocess
import tempfile
import threading
import time
from pathlib import Path

HERE = Path(__file__).resolve().parent
PATIENCE_SECONDS = 30


def eventually(what, read, expected=True):
    """Waits for a value, so that a slow machine only makes a check take longer."""
    deadline = time.monotonic() + PATIENCE_SECONDS
    while (found := read()) != expected:
        assert time.monotonic() < deadline, f"{what}: expected {expected!r}, found {found!r}"
        time.sleep(0.05)


class Site(http.server.SimpleHTTPRequestHandler):
    def translate_path(self, path):
        self.directory = str(HERE) if path == "/recorder.js" else os.environ["SITE"]
        return super().translate_path(path)

    def log_message(self, *_):
        pass


class Tab:
    def __init__(self, pipe, address):
        self.address = address
        self.pipe, self.unread, self.last_id, self.session = pipe, b"", 0, None
        self.target = self.send("Target.createTarget", url="about:blank")["targetId"]
        self.session = self.send("Target.attachToTarget", targetId=self.target, flatten=True)["sessionId"]
        self.send("Page.enable")
        self.send("Page.addScriptToEvaluateOnNewDocument", source=(HERE / "tap.js").read_text())

    def send(self, method, **params):
        self.last_id += 1
        message = {"id": self.last_id, "method": method, "params": params}
        if not method.startswith("Target."):
            message["sessionId"] = self.session
        self.pipe.sendall(json.dumps(message).encode() + b"\0")
        while (reply := self.receive()).get("id") != self.last_id:
            pass
        assert "error" not in reply, reply
        return reply["result"]

    def receive(self):
        while b"\0" not in self.unread:
            more = self.pipe.recv(1 << 20)
            assert more, "Chromium has gone"
            self.unread += more
        message, _, self.unread = self.unread.partition(b"\0")
        return json.loads(message)

    def run(self, code):
        reply = self.send("Runtime.evaluate", expression=code, awaitPromise=True, returnByValue=True)
        assert "exceptionDetails" not in reply, reply
        return reply["result"].get("value")

    def each(self, selector, code="it.textContent"):
        return self.run(f"[...document.querySelectorAll({json.dumps(selector)})].map(it => {code})")

    def visit(self, first_script=""):
        """Opens the page as a browser that has kept nothing would."""
        self.come_back(f"localStorage.clear(); {first_script}")

    def come_back(self, first_script=""):
        """`first_script` runs before the page's own, on this visit alone."""
        added = self.send("Page.addScriptToEvaluateOnNewDocument", source=first_script)
        self.run("delete window.tap")
        self.send("Page.navigate", url=self.address)
        eventually("the page loads", lambda: self.run("!!window.tap && !!document.querySelector('main')"))
        self.send("Page.removeScriptToEvaluateOnNewDocument", **added)

    def click_at(self, x, y):
        """These count as a person's clicks, without which a browser allows no sound."""
        self.send("Input.dispatchMouseEvent", type="mouseMoved", x=x, y=y)
        for kind in "mousePressed", "mouseReleased":
            self.send("Input.dispatchMouseEvent", type=kind, x=x, y=y, button="left", clickCount=1)

    def press(self, key):
        for kind in "keyDown", "keyUp":
            self.send("Input.dispatchKeyEvent", type=kind, key=key)

    def click(self, label):
        def clickable():
            return self.each("button:enabled", f"""{{
              if ((it.ariaLabel ?? it.textContent.trim()) != {json.dumps(label)}) return null
              const box = it.getBoundingClientRect()
              const [x, y] = [box.x + box.width / 2, box.y + box.height / 2]
              return it.contains(document.elementFromPoint(x, y)) ? [x, y] : null
            }}""")

        eventually(f"'{label}' can be clicked", lambda: any(clickable()))
        self.click_at(*next(filter(None, clickable())))

    @contextlib.contextmanager
    def hidden(self):
        other = self.send("Target.createTarget", url="about:blank")["targetId"]
        eventually("the tab is hidden", lambda: self.run("document.hidden"))
        yield other
        self.send("Target.closeTarget", targetId=other)
        self.activate(self.target)
        eventually("the tab is shown", lambda: not self.run("document.hidden"))

    def activate(self, target):
        """Brings this tab or another to the front, and doesn't wait for the page to hear of it."""
        self.send("Target.activateTarget", targetId=target)


@contextlib.contextmanager
def open_tab():
    program = os.environ.get("CHROME_PATH") or shutil.which("chromium") or shutil.which("google-chrome")
    assert program, "Chromium isn't on the PATH"
    server = http.server.ThreadingHTTPServer(("127.0.0.1", 0), Site)
    threading.Thread(target=server.serve_forever, daemon=True).start()
    ours, theirs = socket.socketpair()
    ours.settimeout(4 * PATIENCE_SECONDS)
    with tempfile.TemporaryDirectory(ignore_cleanup_errors=True) as profile:
        flags = [
            "--headless", "--remote-debugging-pipe", f"--user-data-dir={profile}", "--mute-audio",
            "--window-size=1000,800", "--autoplay-policy=document-user-activation-required",
            "--force-prefers-reduced-motion", "--disable-background-networking", "--no-first-run",
        ]
        if os.geteuid() == 0:
            flags.append("--no-sandbox")  # Root can't have one. Only our own page is loaded.

        # Chromium reads descriptor 3 and writes 4, and ends by itself once they're closed.
        browser = subprocess.Popen(
            ["sh", "-c", 'exec "$@" 3<&0 4>&0 </dev/null >/dev/null 2>&1', "sh", program, *flags],
            stdin=theirs,
        )
        theirs.close()
        try:
            yield Tab(ours, f"http://127.0.0.1:{server.server_port}/")
        finally:
            ours.close()
            browser.terminate()
            browser.wait()
            server.shutdown()
