"""Works the built page in Chromium, by its DevTools protocol, for the scripts beside this."""
import base64
import contextlib
import functools
import http.server
import json
import os
import pathlib
import shutil
import subprocess
import sys
import tempfile
import threading
import time

A4, LETTER = (210, 297), (215.9, 279.4)

# A new canvas is this many pixels wide. The page gives a sheet its own size as it paints it.
UNPAINTED_WIDTH = 300


class QuietHandler(http.server.SimpleHTTPRequestHandler):
    def log_message(self, *args):
        pass


class Page:
    def __init__(self, process, address):
        self.process, self.address = process, address
        self.unread, self.last_id, self.tab, self.session = b"", 0, None, {}
        self.unanswered = set()

    def post(self, method, **params):
        """Sends a request without waiting for its reply."""
        self.last_id += 1
        request = {"id": self.last_id, "method": method, "params": params, **self.session}
        self.process.stdin.write(json.dumps(request).encode() + b"\0")
        self.process.stdin.flush()
        self.unanswered.add(self.last_id)

    def catch_up(self):
        """Waits for every reply that's owed, and returns the one that came last."""
        while self.unanswered:
            reply = self.receive()
            assert reply.get("method") != "Runtime.exceptionThrown" and "error" not in reply, reply
            self.unanswered.discard(reply.get("id"))
        return reply["result"]

    def send(self, method, **params):
        assert not self.unanswered, "A script has to catch up before it asks anything."
        self.post(method, **params)
        return self.catch_up()

    def receive(self):
        while b"\0" not in self.unread:
            more = self.process.stdout.read1()
            assert more, "Chromium has stopped."
            self.unread += more
        message, self.unread = self.unread.split(b"\0", 1)
        return json.loads(message)

    def run(self, script):
        reply = self.send("Runtime.evaluate", expression=script, awaitPromise=True, returnByValue=True)
        assert "exceptionDetails" not in reply, (script, reply)
        return reply["result"].get("value")

    def settle(self):
        self.run("new Promise(done => requestAnimationFrame(() => requestAnimationFrame(done)))")

    def wait_until(self, condition):
        while not self.run(f"Boolean({condition})"):
            time.sleep(0.05)
        self.settle()

    def visit(self, **saved):
        """Opens the page in a browser that has kept just these values."""
        if not self.tab:
            self.open_tab("/icon.svg", "svg")
        self.run("localStorage.clear()")
        for key, value in saved.items():
            self.run(f"localStorage.setItem('{key}', {json.dumps(json.dumps(value))})")
        self.open_tab("/", ".stage")

    def open_tab(self, path, selector):
        """Takes a new tab, since one that has navigated may not deliver the protocol's touches."""
        self.session = {}
        last, self.tab = self.tab, self.send("Target.createTarget", url="about:blank")
        if last:
            self.send("Target.closeTarget", **last)
        self.session = self.send("Target.attachToTarget", flatten=True, **self.tab)
        self.send("Runtime.enable")
        screen = {"width": 1280, "height": 800, "deviceScaleFactor": 1, "mobile": False}
        self.send("Emulation.setDeviceMetricsOverride", **screen)
        self.send("Page.navigate", url=self.address + path)
        self.wait_until(f"document.querySelector('{selector}')")

    def middle_of(self, name):
        """Where the control with this label is."""
        return self.run(f"""(() => {{
            const box = [...document.querySelectorAll("button, input")]
                .find(it => (it.ariaLabel ?? (it.labels[0] ?? it).innerText.trim()) == "{name}")
                .getBoundingClientRect()
            return [box.x + box.width / 2, box.y + box.height / 2]
        }})()""")

    def pixel_of(self, place):
        """Where a place on the ball is. That's in radii from its middle, with y going up."""
        box = self.run("document.querySelector('.stage').getBoundingClientRect().toJSON()")
        radius = min(box["width"] * 0.46, box["height"] * 0.44)
        x, y = box["x"] + box["width"] / 2, box["y"] + box["height"] / 2
        return x + radius * place[0], y - radius * place[1]

    def post_step(self, pointer, action, place, **more):
        """The pointer is "mouse", "right button", "stylus" or the number of a touch.

        The action is "down", "move" or "up", or for touches "cancel", which ends them all.
        """
        if pointer in ("mouse", "right button", "stylus"):
            button, bit = ("right", 2) if pointer == "right button" else ("left", 1)
            self.post(
                "Input.dispatchMouseEvent",
                type={"down": "mousePressed", "move": "mouseMoved", "up": "mouseReleased"}[action],
                x=place[0],
                y=place[1],
                button=button,
                buttons=0 if action == "up" else bit,
                clickCount=1,
                pointerType="pen" if pointer == "stylus" else "mouse",
                **more,
            )
        elif action == "cancel":
            self.post("Input.dispatchTouchEvent", type="touchCancel", touchPoints=[], **more)
        else:
            kind = {"down": "touchStart", "move": "touchMove", "up": "touchEnd"}[action]
            touch = {"id": pointer, "x": place[0], "y": place[1]}
            self.post("Input.dispatchTouchEvent", type=kind, touchPoints=[touch], **more)

    def step(self, pointer, action, place, **more):
        self.post_step(pointer, action, place, **more)
        self.catch_up()

    def perform(self, steps):
        """Takes each step once the page has dealt with the last."""
        for step in steps:
            self.step(*step)
        self.settle()

    def click(self, name):
        place = self.middle_of(name)
        self.step("mouse", "down", place)
        self.step("mouse", "up", place)

    def unwrap(self):
        """Goes to Unwrap & print, and waits until the first sheet has been painted."""
        self.click("Unwrap & print")
        self.wait_until(f"document.querySelector('.printout')?.width > {UNPAINTED_WIDTH}")

    def tally(self):
        return self.run("document.querySelector('.tally').innerText")

    def strokes(self):
        return self.run("JSON.parse(localStorage.design).strokes")

    def restart_graphics(self):
        """Kills the browser's graphics process, as a driver's reset would, and waits for the loss."""
        self.run("is_lost = false; addEventListener('contextlost', () => is_lost = true, true)")
        session, self.session = self.session, {}
        self.send("Browser.crashGpuProcess")
        self.session = session
        while not self.run("is_lost"):
            time.sleep(0.01)

    def print_to_pdf(self, paper=LETTER):
        inches = {"paperWidth": paper[0] / 25.4, "paperHeight": paper[1] / 25.4}
        reply = self.send("Page.printToPDF", preferCSSPageSize=True, **inches)
        return base64.b64decode(reply["data"])


@contextlib.contextmanager
def open_page(**saved):
    """Each argument is a value that the page finds in the browser's storage."""
    chromium = os.environ.get("CHROME_PATH") or shutil.which("chromium")
    if not chromium:
        pathlib.Path(os.environ["SKIP_FILE"]).write_text("Chromium wasn't found.")
        sys.exit()

    with contextlib.ExitStack() as stack:
        profile = stack.enter_context(tempfile.TemporaryDirectory(ignore_cleanup_errors=True))
        handler = functools.partial(QuietHandler, directory=os.environ["SITE"])
        server = stack.enter_context(http.server.ThreadingHTTPServer(("127.0.0.1", 0), handler))
        threading.Thread(target=server.serve_forever, daemon=True).start()
        stack.callback(server.shutdown)

        # Chromium hears on descriptor 3 and answers on 4, and quits when they close.
        command = ["sh", "-c", 'exec "$@" 3<&0 4>&1 </dev/null >/dev/null 2>&1', "sh", chromium]
        command += ["--headless", "--no-sandbox", "--remote-debugging-pipe"]
        command += ["--force-prefers-reduced-motion", f"--user-data-dir={profile}"]
        pipes = {"stdin": subprocess.PIPE, "stdout": subprocess.PIPE}
        process = stack.enter_context(subprocess.Popen(command, **pipes))
        stack.callback(process.terminate)

        # A page that hangs fails its script.
        deadline = threading.Timer(480, process.kill)
        deadline.start()
        stack.callback(deadline.cancel)

        page = Page(process, f"http://127.0.0.1:{server.server_port}")
        page.visit(**saved)
        yield page
