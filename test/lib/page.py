"""Drives the built site in Chromium, for checks of every pixel of a print-size page.

Positions are in the pixels of the picture that's open.
"""
import contextlib
import functools
import http.server
import json
import os
import shutil
import subprocess
import tempfile
import threading
import time

with open(os.path.join(os.path.dirname(__file__), "in_page.js")) as file:
    IN_PAGE = file.read()


class QuietHandler(http.server.SimpleHTTPRequestHandler):
    def log_message(self, *_):
        pass


@contextlib.contextmanager
def open_page():
    handler = functools.partial(QuietHandler, directory=os.environ["SITE"])
    server = http.server.ThreadingHTTPServer(("127.0.0.1", 0), handler)
    threading.Thread(target=server.serve_forever, daemon=True).start()
    with tempfile.TemporaryDirectory(ignore_cleanup_errors=True) as profile:
        # Chromium takes commands on descriptor 3, and answers on 4.
        browser = subprocess.Popen(
            ["sh", "-c", 'exec "$@" 3<&0 4>&1 >/dev/null 2>&1', "sh",
             os.environ.get("CHROME_PATH") or shutil.which("chromium"),
             "--headless", "--no-sandbox", "--remote-debugging-pipe", "--window-size=1400,900",
             "--force-prefers-reduced-motion", f"--user-data-dir={profile}"],
            stdin=subprocess.PIPE, stdout=subprocess.PIPE)
        try:
            yield Page(browser, f"http://127.0.0.1:{server.server_port}/")
        finally:
            browser.terminate()
            browser.wait()


class Page:
    def __init__(self, browser, address):
        self.browser, self.unread, self.last_id, self.session = browser, b"", 0, {}
        self.send("Browser.setDownloadBehavior", behavior="deny")
        target = self.send("Target.createTarget", url="about:blank")["targetId"]
        self.session = self.send("Target.attachToTarget", targetId=target, flatten=True)
        self.send("Page.enable")
        self.send("Page.addScriptToEvaluateOnNewDocument", source=IN_PAGE)
        self.send("Page.navigate", url=address)
        self.run("settle('Garden')")

    def send(self, method, **params):
        self.last_id += 1
        command = {"id": self.last_id, "method": method, "params": params, **self.session}
        self.browser.stdin.write(json.dumps(command).encode() + b"\0")
        self.browser.stdin.flush()
        while True:
            while b"\0" not in self.unread:
                more = self.browser.stdout.read1()
                assert more, "Chromium has stopped"
                self.unread += more
            message, self.unread = self.unread.split(b"\0", 1)
            reply = json.loads(message)
            if reply.get("id") == self.last_id:
                assert "error" not in reply, reply
                return reply["result"]

    def run(self, script):
        reply = self.send("Runtime.evaluate", expression=script, awaitPromise=True, returnByValue=True)
        assert "exceptionDetails" not in reply, reply["exceptionDetails"]
        return reply["result"].get("value")

    def open(self, width, height, drawing, jpeg_quality=0):
        """`drawing` is a script that draws with `pen` on white paper."""
        self.run(f"drawPicture({width}, {height}, pen => {{ {drawing} }}, {jpeg_quality})")
        start = time.monotonic()
        self.run("dropPicture()")
        print(f"{width} by {height} opened in {time.monotonic() - start:.1f} s", flush=True)

    def fill(self, x, y, color):
        self.run(f"setField('Any color', '{color}')")
        self.tap(x, y)

    def tap(self, x, y):
        place = self.run(f"onScreen({x}, {y})")
        for kind in ["mousePressed", "mouseReleased"]:
            self.send("Input.dispatchMouseEvent", type=kind, button="left", clickCount=1, **place)
        self.run("settle()")

    def fence(self, *points):
        """Drags through the points with a pen, or taps if there's only one."""
        self.click("Fence")
        self.drag(*points)

    def scribble(self, tool, color, *points):
        self.run(f"setField('Any color', '{color}')")
        self.click(tool)
        self.drag(*points)

    def drag(self, *points):
        places = [self.run(f"onScreen({x}, {y})") for x, y in points]
        moves = [("mouseMoved", place) for place in places[1:]]
        for kind, place in [("mousePressed", places[0]), *moves, ("mouseReleased", places[-1])]:
            self.send("Input.dispatchMouseEvent", type=kind, button="left", clickCount=1, pointerType="pen", **place)
        self.run("settle()")

    def set_stick(self, length):
        self.run(f"setField('Stick length', {length})")

    def turn_switch(self):
        self.click("Ignore blue pencil")

    def click(self, label):
        self.run(f"click('{label}')")

    def pick(self, title):
        self.click("Sketches")
        self.click(title)
        self.run(f"settle('{title}')")

    def title(self):
        return self.run("find('#lines').ariaLabel")

    def reopen(self):
        """Opens the same sketch afresh, by way of another."""
        title = self.title()
        self.pick("Harbor")
        self.pick(title)

    @contextlib.contextmanager
    def hurried(self):
        """No step in the block waits for the page, though its workers go on as usual."""
        self.run("isHurried = true")
        yield
        self.run("isHurried = false; settle()")

    def save(self, item):
        """The picture is then `saved` in the page."""
        start = time.monotonic()
        self.run(f"save('{item}')")
        print(f"{item} saved in {time.monotonic() - start:.1f} s", flush=True)
        self.run("readSaved()")

    def remember(self):
        """Keeps the color layer for `count_changes`, both as it's saved and as it's on the screen."""
        self.save("Just the color layer")
        self.run("remembered = [saved, pixelsOf(find('#flats'))]; null")

    def count_changes(self):
        self.save("Just the color layer")
        return self.run("countDifferences(saved, remembered[0]) + countDifferences(pixelsOf(find('#flats')), remembered[1])")

    def count_paper(self, condition):
        """Counts each `pixel` of the saved picture that's on paper, at `x` and `y`, and meets the condition."""
        return self.run(f"""{{
          const lines = pixelsOf(picture);
          countPixels(saved, (pixel, x, y) => isPaper(lines.at(x, y)) && ({condition}))
        }}""")

    def colors(self, *points, pixels="pixelsOf(find('#flats'), picture)"):
        """The name of the color at each point, which is on the screen unless `pixels` is "saved"."""
        return self.run(f"{{ const {{ at }} = {pixels}; {json.dumps(points)}.map(([x, y]) => nameOf(at(x, y))) }}")

    def status(self):
        return self.run("document.querySelector('.progress h2').textContent")


def expect(what, found, wanted):
    assert found == wanted, f"{what}: wanted {wanted!r}, but found {found!r}"
