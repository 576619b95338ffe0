"""Serves the built site on the loopback address, and drives one tab of Chromium on it."""
import contextlib
import functools
import http.server
import json
import os
import shutil
import signal
import subprocess
import sys
import tempfile
import threading


# Keeps the number of grains in the latest frame of a pour, by the color that paint/ gives them.
WATCH_GRAINS = """{
  const pen = CanvasRenderingContext2D.prototype, { clearRect, ellipse } = pen;
  pen.clearRect = function (...area) {
    window.grains = 0;
    clearRect.apply(this, area);
  };
  pen.ellipse = function (...shape) {
    if (this.fillStyle === "#e9dfc6") window.grains += 1;
    ellipse.apply(this, shape);
  };
}"""

# Keeps the box around each text of the latest frame, in CSS pixels.
WATCH_TEXT = """{
  const pen = CanvasRenderingContext2D.prototype, { clearRect, fillText } = pen;
  pen.clearRect = function (...area) {
    window.texts = [];
    clearRect.apply(this, area);
  };
  pen.fillText = function (text, x, y, widest) {
    const size = this.measureText(text), half = Math.min(size.width, widest ?? Infinity) / 2;
    const [top, bottom] = [y - size.actualBoundingBoxAscent, y + size.actualBoundingBoxDescent];
    texts.push({ text, left: x - half, right: x + half, top, bottom });
    fillText.apply(this, arguments);
  };
}"""

# Keeps each note's pitch, and whether it was left to wait for a clock that had stopped.
WATCH_NOTES = """{
  const { start } = OscillatorNode.prototype;
  window.notes = [];
  OscillatorNode.prototype.start = function (when) {
    window.audio = this.context;
    notes.push({ pitch: this.frequency.value, is_held_back: this.context.state != "running" });
    start.call(this, when);
  };
}"""


class QuietHandler(http.server.SimpleHTTPRequestHandler):
    def log_message(self, *_):
        pass


class Tab:
    def __init__(self, commands, replies):
        self.commands, self.replies = commands, replies
        self.unread, self.sent, self.session = b"", 0, {}
        target = self.send("Target.createTarget", url="about:blank")
        self.session = self.send("Target.attachToTarget", flatten=True, **target)
        self.send("Page.enable")
        self.run_before_each_page(WATCH_GRAINS + WATCH_TEXT + WATCH_NOTES)

    def receive(self):
        while b"\0" not in self.unread:
            more = os.read(self.replies, 1 << 16)
            assert more, "Chromium has stopped"
            self.unread += more
        message, self.unread = self.unread.split(b"\0", 1)
        return json.loads(message)

    def send(self, method, **params):
        self.sent += 1
        command = {"id": self.sent, "method": method, "params": params, **self.session}
        os.write(self.commands, json.dumps(command).encode() + b"\0")
        while (reply := self.receive()).get("id") != self.sent:
            pass
        assert "error" not in reply, reply
        return reply["result"]

    def visit(self, url):
        self.send("Page.navigate", url=url)
        while self.receive().get("method") != "Page.loadEventFired":
            pass

    def run(self, code):
        reply = self.send("Runtime.evaluate", expression=code, awaitPromise=True, returnByValue=True)
        assert "exceptionDetails" not in reply, reply
        return reply["result"].get("value")

    def run_before_each_page(self, code):
        return self.send("Page.addScriptToEvaluateOnNewDocument", source=code)

    def press(self, key, seconds=0):
        self.send("Input.dispatchKeyEvent", type="keyDown", key=key)
        if seconds:
            self.play_for(seconds)
        self.send("Input.dispatchKeyEvent", type="keyUp", key=key)

    def middle_of(self, label):
        return self.run(f"""(box => ({{ x: box.x + box.width / 2, y: box.y + box.height / 2 }}))
          (document.querySelector('[aria-label^="{label}"]').getBoundingClientRect())""")

    def hold_finger(self, label, seconds=0):
        self.send("Input.dispatchTouchEvent", type="touchStart", touchPoints=[self.middle_of(label)])
        self.play_for(seconds)
        self.send("Input.dispatchTouchEvent", type="touchEnd", touchPoints=[])

    def hold_mouse(self, label, seconds=0, button="left"):
        place = self.middle_of(label)
        self.send("Input.dispatchMouseEvent", type="mousePressed", button=button, clickCount=1, **place)
        self.play_for(seconds)
        self.send("Input.dispatchMouseEvent", type="mouseReleased", button=button, clickCount=1, **place)

    def choose(self, text):
        """Works the button that has this text, without a pointer, so it needn't be on the screen."""
        self.run(f"[...document.querySelectorAll('button')].find(it => it.textContent.trim() == '{text}').click()")
        self.play_for(0.01)

    def said(self, tag):
        """Gives the clerk's first line for "h2", and his second for "p"."""
        return self.run(f"document.querySelector('.speech {tag}').textContent")

    def wait_for_the_count(self):
        while not self.said("h2").startswith("You poured"):
            self.play_for(0.1)

    def heard(self):
        """Gives the pitches that have played since it was last asked."""
        notes = self.run("notes.splice(0)")
        late = sum(note["is_held_back"] for note in notes)
        assert late == 0, f"{late} notes were left to play later"
        return [note["pitch"] for note in notes]

    def tap(self, key, times):
        """The taps all come within one frame, so the jar never starts to stream."""
        self.run("""for (let i = 0; i < %d; i++) for (const type of ["keydown", "keyup"])
          document.querySelector("#app").dispatchEvent(new KeyboardEvent(type, { key: "%s", bubbles: true }))
        """ % (times, key))

    def pour(self, count):
        """Taps until the square holds just `count`, as a player who counts the grains would."""
        shown = self.run("+document.querySelector('.speech h2').textContent.match(/\\d+/)")
        self.play_for(0.01)
        while missing := shown + count - self.run("grains"):
            self.tap(" " if missing > 0 else "Backspace", max(1, abs(missing) // 2))

            # A grain that's taken back is still drawn until it reaches the jar.
            self.play_for(0.01 if missing > 0 else 0.4)

    def resize(self, width, height, pixel_ratio):
        self.send(
            "Emulation.setDeviceMetricsOverride",
            width=width, height=height, deviceScaleFactor=pixel_ratio, mobile=False,
        )

    def set_reduced_motion(self, is_reduced):
        motion = "reduce" if is_reduced else "no-preference"
        self.send("Emulation.setEmulatedMedia", features=[{"name": "prefers-reduced-motion", "value": motion}])

    def play_for(self, seconds):
        """Lets the game's own time pass. It counts a stalled frame as a tenth of a second."""
        self.run("""(async () => {
          let last = await new Promise(requestAnimationFrame);
          for (let left = %d; left > 0;) {
            const now = await new Promise(requestAnimationFrame);
            left -= Math.min(now - last, 100);
            last = now;
          }
        })()""" % (1000 * seconds))

    def open_board(self, address, poured, seed=1):
        """Opens the game with some orders of a board already poured."""
        board = json.dumps({"seed": seed, "poured": poured})
        script = self.run_before_each_page(f"localStorage.board = '{board}'")
        self.open_game(address)
        self.send("Page.removeScriptToEvaluateOnNewDocument", **script)

    def open_game(self, address):
        self.visit(address)
        while not self.run("!!document.querySelector('canvas')"):
            self.play_for(0.1)


def find_chromium():
    names = [os.environ.get("CHROME"), os.environ.get("CHROME_PATH")]
    names += ["chrome-headless-shell", "chromium", "chromium-browser", "google-chrome"]
    found = [path for name in names if name and (path := shutil.which(name))]
    assert found, "this test needs Chromium, on PATH or in CHROME_PATH"
    return found[0]


@contextlib.contextmanager
def open_site():
    """Gives a blank tab, and the site's address."""
    signal.signal(signal.SIGALRM, lambda *_: sys.exit("the test took too long"))
    signal.alarm(300)
    handler = functools.partial(QuietHandler, directory=os.environ["SITE"])
    server = http.server.ThreadingHTTPServer(("127.0.0.1", 0), handler)
    threading.Thread(target=server.serve_forever, daemon=True).start()
    (its_commands, commands), (replies, its_replies) = os.pipe(), os.pipe()

    # Chromium reads commands from descriptor 3, and replies on 4.
    def connect_pipes():
        ends = os.dup(its_commands), os.dup(its_replies)
        os.dup2(ends[0], 3)
        os.dup2(ends[1], 4)

    with tempfile.TemporaryDirectory(ignore_cleanup_errors=True) as profile:
        flags = ["--headless", "--remote-debugging-pipe", f"--user-data-dir={profile}"]
        flags += ["--disable-gpu", "--mute-audio", "--disable-background-networking"]

        # It won't start as root with its sandbox on.
        if os.geteuid() == 0:
            flags.append("--no-sandbox")
        browser = subprocess.Popen(
            [find_chromium(), *flags], preexec_fn=connect_pipes, close_fds=False,
            stdout=subprocess.DEVNULL, stderr=subprocess.DEVNULL,
        )
        os.close(its_commands)
        os.close(its_replies)
        try:
            yield Tab(commands, replies), f"http://127.0.0.1:{server.server_port}/"
        finally:
            browser.terminate()
            browser.wait()
            server.shutdown()
