"""Drives the built site in a real Chromium, for what a page test can't stage.

Each tab here has a process and a clock of its own. Faces count from 1, as on the page.
"""
import base64
import contextlib
import functools
import http.server
import itertools
import json
import os
import queue
import shutil
import signal
import subprocess
import sys
import tempfile
import threading
import time
from concurrent.futures import Future

PATIENCE = 60

# These close Gentle 1.
ANSWERS = "SPICE SCARF PROOF CRIME MAGIC NIECE TREAD ORDER CORAL AISLE".split()


def row_of(face):
    return f"li:nth-child({face}) button"


def expect(seen, wanted):
    assert seen == wanted, f"expected {wanted!r}, but saw {seen!r}"


def eventually(look, wanted, within=PATIENCE / 4):
    deadline = time.monotonic() + within
    while (seen := look()) != wanted and time.monotonic() < deadline:
        time.sleep(0.02)
    expect(seen, wanted)


class Site(http.server.SimpleHTTPRequestHandler):
    held = queue.Queue()

    def do_GET(self):
        if self.path != "/hold":
            return super().do_GET()
        release = threading.Event()
        self.held.put(release)
        release.wait(PATIENCE)
        self.send_response(204)
        self.end_headers()

    def log_message(self, *_):
        pass


class Chromium:
    def __init__(self, flags):
        handler = functools.partial(Site, directory=os.environ["SITE"])
        self.server = http.server.ThreadingHTTPServer(("127.0.0.1", 0), handler)
        self.origin = f"http://127.0.0.1:{self.server.server_port}"
        threading.Thread(target=self.server.serve_forever, daemon=True).start()

        # Chromium takes DevTools' commands on descriptor 3, and answers on 4.
        program = os.environ.get("CHROME_PATH") or shutil.which("chromium") or "google-chrome"
        self.profile = tempfile.TemporaryDirectory(ignore_cleanup_errors=True)
        self.process = subprocess.Popen(
            ["sh", "-c", 'exec "$@" 3<&0 4>&1 >/dev/null 2>&1', "sh", program, "--headless",
             "--remote-debugging-pipe", f"--user-data-dir={self.profile.name}", *flags,
             *(["--no-sandbox"] if os.geteuid() == 0 else [])],
            stdin=subprocess.PIPE, stdout=subprocess.PIPE, start_new_session=True,
        )
        self.ids, self.replies = itertools.count(1), {}
        threading.Thread(target=self.read_replies, daemon=True).start()

    def read_replies(self):
        rest = b""
        while chunk := self.process.stdout.read1():
            *messages, rest = (rest + chunk).split(b"\0")
            for message in map(json.loads, messages):
                if "error" in message:
                    self.replies.pop(message["id"]).set_exception(RuntimeError(message["error"]))
                elif "id" in message:
                    self.replies.pop(message["id"]).set_result(message["result"])

    def send(self, method, session=None, **params):
        command = {"id": next(self.ids), "method": method, "params": params}
        if session:
            command["sessionId"] = session
        reply = self.replies[command["id"]] = Future()
        self.process.stdin.write(json.dumps(command).encode() + b"\0")
        self.process.stdin.flush()
        return reply

    def call(self, method, **params):
        return self.send(method, **params).result(PATIENCE)

    def close(self):
        os.killpg(self.process.pid, signal.SIGKILL)
        self.process.wait()
        self.profile.cleanup()


class Browser:
    """Tabs that share their storage, which starts empty."""

    def __init__(self, chromium):
        self.chromium = chromium
        self.context = chromium.call("Target.createBrowserContext")["browserContextId"]

    def open(self, address):
        tab = Tab(self)
        tab.start_loading(address)
        tab.wait_for_page()
        return tab


class Tab:
    def __init__(self, browser):
        self.chromium = browser.chromium
        target = self.chromium.call("Target.createTarget", url="about:blank", newWindow=True,
                                    width=1280, height=900, browserContextId=browser.context)
        self.session = self.chromium.call("Target.attachToTarget", flatten=True, **target)["sessionId"]
        self.call("Page.enable")

    def send(self, method, **params):
        return self.chromium.send(method, self.session, **params)

    def call(self, method, **params):
        return self.send(method, **params).result(PATIENCE)

    def run(self, script):
        reply = self.call("Runtime.evaluate", expression=script, returnByValue=True, awaitPromise=True)
        assert "exceptionDetails" not in reply, reply["exceptionDetails"]
        return reply["result"].get("value")

    def start_loading(self, address):
        self.call("Page.navigate", url=self.chromium.origin + address)

    def wait_for_page(self):
        eventually(lambda: self.run("document.querySelector('#flat')?.width > 300"), True, PATIENCE)

    @contextlib.contextmanager
    def paused(self, start):
        """Calls `start`, and keeps the tab busy from when it next reads its storage or is clicked.

        That's a ball that takes just as long to open as the test needs, on any machine.
        """
        script = """{
            const hold = () => {
                Storage.prototype.getItem = getItem;
                removeEventListener('click', hold, true);
                const request = new XMLHttpRequest();
                request.open('GET', '/hold', false);
                request.send();
            };
            const getItem = Storage.prototype.getItem;
            Storage.prototype.getItem = function (key) {
                const value = getItem.call(this, key);
                if (this == localStorage) hold();
                return value;
            };
            addEventListener('click', hold, true);
        }"""
        added = self.call("Page.addScriptToEvaluateOnNewDocument", source=script, runImmediately=True)
        start()
        release = Site.held.get(timeout=PATIENCE)
        try:
            yield
            time.sleep(0.1)  # Saves in the very same instant are another matter.
        finally:
            release.set()
        self.call("Page.removeScriptToEvaluateOnNewDocument", **added)

    def visit(self, address):
        self.start_loading(address)
        self.wait_for_page()

    def reload(self):
        self.visit(self.address())

    def address(self):
        return self.run("location.pathname + location.search")

    def texts(self, selector):
        return self.run(f"[...document.querySelectorAll({selector!r})].map(it => it.textContent)")

    def on_button(self, label, script):
        return self.run(f"""{{
            const button = [...document.querySelectorAll('button')]
                .find(it => (it.ariaLabel ?? it.textContent) == {json.dumps(label)});
            {script}
        }}""")

    def is_enabled(self, label):
        return self.on_button(label, "!button.disabled")

    def place_of(self, label):
        return self.on_button(label, """const box = button.getBoundingClientRect();
            ({ x: box.x + box.width / 2, y: box.y + box.height / 2 })""")

    def start_click(self, place):
        """Doesn't wait, so the click can be made on a tab that's busy."""
        for kind in ["mousePressed", "mouseReleased"]:
            reply = self.send("Input.dispatchMouseEvent", type=kind, button="left", clickCount=1, **place)
        return reply

    def click(self, label):
        self.start_click(self.place_of(label)).result(PATIENCE)

    def pick(self, face):
        self.run(f"document.querySelector({row_of(face)!r}).click()")

    def type(self, letters):
        self.run("document.querySelector('#word').focus()")
        self.call("Input.insertText", text=letters)

    def enter(self):
        for kind in ["keyDown", "keyUp"]:
            self.call("Input.dispatchKeyEvent", type=kind, key="Enter", windowsVirtualKeyCode=13, text="\r")

    def write(self, word):
        self.type(word)
        self.enter()

    def letters_on(self, face):
        """The face's letters as the list gives them, with a dot for a blank."""
        said = self.run(f"document.querySelector({row_of(face)!r}).ariaDescription")
        return said.removeprefix("Around it: ").replace("blank", ".").replace(", ", "")

    def wait_for_frames(self):
        """With less motion, this is enough for a change to be drawn."""
        self.run("(async () => { for (let i = 0; i < 6; i++) await new Promise(requestAnimationFrame) })()")

    def pixels(self, selector):
        """The red, green and blue of each pixel that the screen shows where the element is."""
        picture = self.call("Page.captureScreenshot")["data"]
        rgba = base64.b64decode(self.run(f"""(async () => {{
            const box = document.querySelector({selector!r}).getBoundingClientRect();
            const bitmap = await createImageBitmap(new Blob([Uint8Array.fromBase64({picture!r})]));
            const pen = new OffscreenCanvas(box.width, box.height).getContext('2d', {{ willReadFrequently: true }});
            pen.drawImage(bitmap, -Math.round(box.x), -Math.round(box.y));
            return new Uint8Array(pen.getImageData(0, 0, box.width, box.height).data).toBase64();
        }})()"""))
        return list(zip(rgba[0::4], rgba[1::4], rgba[2::4]))


def run_cases(cases, flags=()):
    """Each case is a function and its arguments, and is given a new Browser before those."""
    chromium, failures = Chromium(flags), 0
    try:
        for case, *arguments in cases:
            browser, outcome = Browser(chromium), "ok"
            try:
                case(browser, *arguments)
            except AssertionError as error:
                outcome, failures = f"FAILED: {error}", failures + 1
            names = ", ".join(getattr(it, "__name__", repr(it)) for it in arguments)
            print(f"{case.__name__}({names}): {outcome}", flush=True)
            chromium.call("Target.disposeBrowserContext", browserContextId=browser.context)
    finally:
        chromium.close()
    sys.exit(1 if failures else 0)
