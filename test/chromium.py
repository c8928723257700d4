"""Drives the built page in Chromium, on the real clock, for the scripts beside this file.

Page tests wait for the page after every step, never take a canvas away from it, and have no middle
button. So a busy page, a reset of the graphics and that button have to be tried from here.
"""
import base64
import contextlib
import functools
import http.server
import json
import os
import shutil
import signal
import subprocess
import tempfile
import threading
import time

# Nothing should take this many seconds, even on a slow machine.
PATIENCE = 60

# Each mouse button's bit among those that are held, and Control's among the keys.
BUTTON_BITS = {"left": 1, "middle": 4}
CONTROL = 2


class Chromium:
    """Speaks the debugging protocol, over the pipes that Chromium expects as files 3 and 4."""

    def __init__(self, profile, flags):
        program = os.environ.get("CHROME_PATH") or shutil.which("chromium") or "google-chrome"
        self.process = subprocess.Popen(
            ["sh", "-c", 'exec "$@" 3<&0 4>&1 </dev/null >/dev/null 2>&1', "sh", program,
             "--headless", "--no-sandbox", "--remote-debugging-pipe", "--no-first-run",
             "--disable-background-networking", f"--user-data-dir={profile}", *flags],
            stdin=subprocess.PIPE, stdout=subprocess.PIPE, start_new_session=True,
            env={**os.environ, "TMPDIR": profile})
        self.sent, self.replies, self.arrival = 0, {}, threading.Condition()
        threading.Thread(target=self.listen, daemon=True).start()

    def listen(self):
        unread = b""
        while chunk := self.process.stdout.read1():
            *messages, unread = (unread + chunk).split(b"\0")
            with self.arrival:
                self.replies.update((reply.get("id"), reply) for reply in map(json.loads, messages))
                self.arrival.notify_all()

    def send(self, method, session=None, **params):
        """Doesn't wait. Returns a number to pass to `reply`."""
        self.sent += 1
        message = {"id": self.sent, "method": method, "params": params}
        if session:
            message["sessionId"] = session
        self.process.stdin.write(json.dumps(message).encode() + b"\0")
        self.process.stdin.flush()
        return self.sent

    def reply(self, number):
        with self.arrival:
            assert self.arrival.wait_for(lambda: number in self.replies, PATIENCE), "no reply"
            reply = self.replies.pop(number)
        assert "error" not in reply, reply
        return reply["result"]

    def call(self, method, session=None, **params):
        return self.reply(self.send(method, session, **params))


class QuietHandler(http.server.SimpleHTTPRequestHandler):
    def log_message(self, *_):
        pass


@contextlib.contextmanager
def open_car(width=640, height=440, flags=(), first_script=""):
    """Opens the page with a picture of this size, and waits for the heart."""
    handler = functools.partial(QuietHandler, directory=os.environ["SITE"])
    with (http.server.ThreadingHTTPServer(("127.0.0.1", 0), handler) as server,
          tempfile.TemporaryDirectory(ignore_cleanup_errors=True) as profile):
        threading.Thread(target=server.serve_forever, daemon=True).start()
        browser = Chromium(profile, flags)
        try:
            tab = Tab(browser)
            tab.visit(f"http://127.0.0.1:{server.server_port}/", first_script)
            tab.resize_picture(width, height)
            tab.wait_for_heart()
            yield tab
        finally:
            os.killpg(browser.process.pid, signal.SIGKILL)
            browser.process.wait()
            server.shutdown()


class Tab:
    """Places are in pixels from the picture's top left corner, which is the window's too."""

    def __init__(self, browser):
        self.browser, self.unanswered = browser, []
        target = browser.call("Target.createTarget", url="about:blank")["targetId"]
        attached = browser.call("Target.attachToTarget", targetId=target, flatten=True)
        self.session = attached["sessionId"]

    def call(self, method, **params):
        return self.browser.call(method, self.session, **params)

    def send(self, method, **params):
        self.unanswered.append(self.browser.send(method, self.session, **params))

    def catch_up(self, frames=3):
        """Waits until the page has dealt with all that it was sent, and has painted it."""
        while self.unanswered:
            self.browser.reply(self.unanswered.pop())
        self.wait_frames(frames)

    def evaluate(self, script):
        answer = self.call(
            "Runtime.evaluate", expression=script, awaitPromise=True, returnByValue=True)
        assert "exceptionDetails" not in answer, answer
        return answer["result"].get("value")

    def wait_until(self, script):
        deadline = time.monotonic() + PATIENCE
        while not (value := self.evaluate(script)):
            assert time.monotonic() < deadline, f"it never came true that {script}"
            time.sleep(0.02)
        return value

    def wait_frames(self, count):
        for _ in range(count):
            self.evaluate("new Promise(requestAnimationFrame)")

    def wait_for_heart(self):
        """It's drawn in under 250 short waits, and a slow machine makes these just as late."""
        for _ in range(250):
            self.evaluate("new Promise(done => setTimeout(done, 16))")

    def visit(self, address, first_script):
        catch_copies = "navigator.clipboard.writeText = async text => { window.copied = text };"
        self.call("Page.enable")
        self.call("Page.addScriptToEvaluateOnNewDocument", source=catch_copies + first_script)
        self.call("Page.navigate", url=address)
        self.wait_until("!!document.querySelector('#picture')")

    def resize_picture(self, width, height):
        resize = functools.partial(
            self.call, "Emulation.setDeviceMetricsOverride", deviceScaleFactor=1, mobile=False)
        resize(width=width, height=800)
        dashboard_height = 800 - self.evaluate("picture.clientHeight")
        resize(width=width, height=height + dashboard_height)

    def press(self, key):
        for kind in ["keyDown", "keyUp"]:
            self.call("Input.dispatchKeyEvent", type=kind, key=key)

    def keep_busy(self, seconds):
        loop = f"for (const end = Date.now() + {1000 * seconds}; Date.now() < end;);"
        self.send("Runtime.evaluate", expression=loop)
        time.sleep(0.1)

    def point(self, pointer, step, place, finger=0, button="left", keys=0):
        """`pointer` is mouse, pen or touch, and `step` is down, move or up. It doesn't wait."""
        x, y = place
        send = functools.partial(self.send, timestamp=time.time())
        if pointer == "touch":
            kind = {"down": "touchStart", "move": "touchMove", "up": "touchEnd"}[step]
            touch = {"x": x, "y": y, "id": finger}
            send("Input.dispatchTouchEvent", type=kind, touchPoints=[touch])
        else:
            kind = {"down": "mousePressed", "move": "mouseMoved", "up": "mouseReleased"}[step]
            send("Input.dispatchMouseEvent", type=kind, x=x, y=y, pointerType=pointer,
                 button=button, buttons=0 if step == "up" else BUTTON_BITS[button],
                 clickCount=int(step != "move"), modifiers=keys)

    def draw(self, places, pointer="mouse", seconds=0, **held):
        """Draws as a hand does, without waiting for the page."""
        self.point(pointer, "down", places[0], **held)
        for place in places[1:]:
            time.sleep(seconds / (len(places) - 1))
            self.point(pointer, "move", place, **held)
        self.point(pointer, "up", places[-1], **held)

    def link(self):
        """Presses Send's key, and returns what follows the link's `#`."""
        self.evaluate("window.copied = null")
        self.press("l")
        return self.wait_until("window.copied").split("#")[1]

    def brightness(self, places):
        """From 0 for black to 255 for white. It reads a copy, to leave the canvas on the GPU."""
        return self.evaluate(f"""{{
          const pen = new OffscreenCanvas(picture.width, picture.height).getContext('2d');
          pen.drawImage(picture, 0, 0);
          const pixels = pen.getImageData(0, 0, picture.width, picture.height).data;
          {json.dumps(places)}.map(([x, y]) => 4 * (y * picture.width + x))
            .map(at => Math.floor((pixels[at] + pixels[at + 1] + pixels[at + 2]) / 3));
        }}""")

    def are_clear(self, places):
        """Whether the dark of the night shows. It's only right where no light is behind."""
        return [brightness < 60 for brightness in self.brightness(places)]


def strokes_of(link):
    """Returns each stroke's points as pixels of a picture of 640 by 440. See message.stet."""
    data, strokes = base64.urlsafe_b64decode(link), []
    for at in range(3, len(data), 3):
        bits = int.from_bytes(data[at:at + 3], "big")
        if bits >> 20:
            strokes.append([])
        strokes[-1].append(((bits >> 10 & 1023) - 192, (bits & 1023) - 192 - 100))
    return strokes
