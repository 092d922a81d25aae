"""Drives the built site in Chromium, for the scripts beside this file."""
import collections
import fcntl
import functools
import http.server
import json
import os
import select
import shutil
import subprocess
import tempfile
import threading
import time
import unittest

LEFT, RIGHT, MIDDLE = 1, 2, 4
LINE_COUNT = "document.querySelectorAll('.raw-lines path').length"
LINES = """[...document.querySelectorAll('.raw-lines path')].map((raw, i) =>
  [document.querySelectorAll('.steadied-lines .ink')[i].getAttribute('stroke'), raw.getAttribute('d')])"""
QUESTION = "document.querySelector('dialog[open]')?.innerText"
BUTTON = "[...document.querySelectorAll('button')].find(b => b.innerText.trim() == '%s')"

# How many pixels of each color a PNG has.
COLORS = """(async () => {
  const bytes = Uint8Array.from(atob("%s"), letter => letter.charCodeAt(0))
  const picture = await createImageBitmap(new Blob([bytes]))
  const canvas = new OffscreenCanvas(picture.width, picture.height).getContext("2d")
  canvas.drawImage(picture, 0, 0)
  const { data } = canvas.getImageData(0, 0, picture.width, picture.height), counts = {}
  for (let i = 0; i < data.length; i += 4) {
    const color = "#" + (1 << 24 | data[i] << 16 | data[i + 1] << 8 | data[i + 2]).toString(16).slice(1)
    counts[color] = (counts[color] ?? 0) + 1
  }
  return counts
})()"""

# Keeps the named databases busy until `is_disk_ready` is set, as a slow disk would.
SLOW_DISK = """for (const name of %s) {
  indexedDB.open(name).onsuccess = ({ target: { result: database } }) => {
    const names = [...database.objectStoreNames]
    const store = database.transaction(names, "readwrite").objectStore(names[0])
    const stall = () => { if (!window.is_disk_ready) store.count().onsuccess = stall }
    stall()
  }
}"""


class QuietFiles(http.server.SimpleHTTPRequestHandler):
    def log_message(self, *_):
        pass


class Tab:
    """One tab of a new browser, which takes commands on its descriptor 3 and answers on 4."""

    def __init__(self):
        names = ["chromium", "chromium-browser", "google-chrome", "chrome-headless-shell"]
        program = next(filter(None, map(shutil.which, names)))
        self.profile = tempfile.mkdtemp()
        flags = ["--headless", "--remote-debugging-pipe", "--disable-background-networking"]
        if os.geteuid() == 0:
            flags.append("--no-sandbox")  # Chromium won't start as root without this.
        its_input, commands = os.pipe()
        answers, its_output = os.pipe()

        def connect():
            ends = [fcntl.fcntl(end, fcntl.F_DUPFD, 5) for end in (its_input, its_output)]
            os.dup2(ends[0], 3)
            os.dup2(ends[1], 4)

        self.process = subprocess.Popen(
            [program, *flags, f"--user-data-dir={self.profile}"],
            preexec_fn=connect, close_fds=False, stderr=subprocess.DEVNULL)
        os.close(its_input)
        os.close(its_output)
        self.commands, self.answers = commands, answers
        self.unread, self.sent, self.session = b"", 0, {}
        target = self.call("Target.createTarget", url="about:blank")
        self.session = self.call("Target.attachToTarget", **target, flatten=True)
        self.call("Page.enable")
        self.call("Emulation.setDeviceMetricsOverride",
                  width=1280, height=800, deviceScaleFactor=1, mobile=False)

    def close(self):
        self.process.terminate()
        self.process.wait()
        shutil.rmtree(self.profile, ignore_errors=True)

    def send(self, method, **params):
        self.sent += 1
        message = {"id": self.sent, "method": method, "params": params, **self.session}
        os.write(self.commands, json.dumps(message).encode() + b"\0")

    def next_message(self):
        while b"\0" not in self.unread:
            assert select.select([self.answers], [], [], 120)[0], "Chromium is silent"
            more = os.read(self.answers, 1 << 20)
            assert more, "Chromium has gone"
            self.unread += more
        text, self.unread = self.unread.split(b"\0", 1)
        return json.loads(text)

    def answer(self):
        """Waits for the answer to the latest command."""
        while (message := self.next_message()).get("id") != self.sent:
            pass
        return message.get("result", {})

    def reload(self, leaves=True):
        """Gives that answer if the browser asks whether to leave."""
        self.send("Page.reload")
        last = "Page.frameNavigated" if leaves else "Page.javascriptDialogClosed"
        while (event := self.next_message().get("method")) != last:
            if event == "Page.javascriptDialogOpening":
                self.send("Page.handleJavaScriptDialog", accept=leaves)

    def call(self, method, **params):
        self.send(method, **params)
        return self.answer()

    def value(self, script):
        answer = self.call("Runtime.evaluate", expression=script, returnByValue=True,
                           awaitPromise=True)
        return answer.get("result", {}).get("value")

    def wait_for(self, script):
        deadline = time.monotonic() + 60
        while not (found := self.value(script)):
            assert time.monotonic() < deadline, f"never true: {script}"
            time.sleep(0.05)
        return found

    def click(self, label):
        button = BUTTON % label
        self.wait_for(f"{button}?.disabled === false")
        self.value(f"{button}.click()")

    def answer_question(self, label):
        """The wait keeps this press from passing for a bounce."""
        self.wait_for(QUESTION)
        self.value("new Promise(done => setTimeout(done, 400))")
        self.click(label)
        self.wait_for(f"!{QUESTION}")

    def clear_sheet(self):
        self.click("Clear")
        self.answer_question("Clear the sheet")

    def middle_of(self, label):
        """In the sheet's units."""
        box = self.wait_for(f"{BUTTON % label}?.getBoundingClientRect().toJSON()")
        return [(box[axis] + box[size] / 2 - self.box[axis]) * 1000 / self.box["width"]
                for axis, size in (("x", "width"), ("y", "height"))]

    def open_sheet(self, address):
        self.call("Page.navigate", url=address)
        self.click("Skip for now")
        self.box = self.wait_for("document.querySelector('[aria-label=\"Your drawing\"]')"
                                 "?.getBoundingClientRect().toJSON()")

    def mouse(self, kind, place, button, held, waits=True, **more):
        """The place is in the sheet's units, and `held` is the buttons that are down afterward."""
        scale = self.box["width"] / 1000
        self.send("Input.dispatchMouseEvent", type=f"mouse{kind}", button=button, buttons=held,
                  x=self.box["x"] + place[0] * scale, y=self.box["y"] + place[1] * scale,
                  clickCount=int(kind != "Moved"), **more)
        if waits:
            self.answer()

    def begin_latched_line(self):
        self.value("document.querySelector('[role=switch]:not(:checked)')?.click()")
        self.mouse("Pressed", (100, 100), "left", LEFT)
        self.mouse("Released", (100, 100), "left", 0)
        self.mouse("Moved", (400, 200), "none", 0)

    def slow_disk(self):
        names = self.value("indexedDB.databases().then(all => all.map(one => one.name))")
        return SLOW_DISK % json.dumps(names)

    def stall_disk(self):
        """Nothing more is stored until the page has gone, as can happen on a busy computer."""
        self.value(f"window.is_disk_ready = false; {self.slow_disk()}")
        self.value("new Promise(done => setTimeout(done, 200))")

    def wait_until_stored(self):
        self.wait_for("dispatchEvent(new Event('beforeunload', { cancelable: true }))")

    def lines_once_loaded(self):
        """The colors and raw paths on the sheet. It invites a first line once it's known to be blank."""
        self.wait_for(f"{BUTTON % 'Skip for now'}?.click(), "
                      f"{LINE_COUNT} > 0 || !!document.querySelector('.invitation')")
        self.wait_until_stored()
        return self.value(LINES)

    def draw_dot(self):
        self.mouse("Pressed", (100, 100), "left", LEFT)
        self.mouse("Released", (100, 100), "left", 0)

    def move_while_busy(self, places, button, held):
        """Sends 125 moves a second, to a page that can't take any until the last."""
        self.send("Runtime.evaluate", expression="for (const t = Date.now(); Date.now() < t + 800;);")
        for place in places:
            time.sleep(0.008)
            self.mouse("Moved", place, button, held, waits=False, timestamp=time.time())
        self.answer()

    def use_theme(self, scheme, forces_colors):
        self.call("Emulation.setEmulatedMedia", features=[
            {"name": "prefers-color-scheme", "value": scheme},
            {"name": "forced-colors", "value": "active" if forces_colors else "none"}])

    def colors_in(self, selector, inset=0):
        """Those that the screen really shows there, once any transition is over."""
        self.wait_for("document.getAnimations().length == 0")
        box = self.wait_for(f"document.querySelector('{selector}')?.getBoundingClientRect().toJSON()")
        clip = {"x": round(box["x"]) + inset, "y": round(box["y"]) + inset, "scale": 1,
                "width": round(box["width"]) - 2 * inset, "height": round(box["height"]) - 2 * inset}
        picture = self.call("Page.captureScreenshot", clip=clip)["data"]
        return collections.Counter(self.value(COLORS % picture))

    def draw_level(self):
        self.mouse("Pressed", (100, 300), "left", LEFT)
        self.mouse("Released", (400, 300), "left", 0)
        self.wait_for(f"{LINE_COUNT} == 1")

    def raw_points(self):
        """Those of the first finished line, to the nearest unit."""
        path = self.wait_for("document.querySelector('.raw-lines path')?.getAttribute('d')")
        return [tuple(round(float(n)) for n in pair.split(",")) for pair in path.split(" L")[1:]]


class SiteTest(unittest.TestCase):
    def setUp(self):
        files = functools.partial(QuietFiles, directory=os.environ["SITE"])
        server = http.server.ThreadingHTTPServer(("127.0.0.1", 0), files)
        threading.Thread(target=server.serve_forever, daemon=True).start()
        self.addCleanup(server.server_close)
        self.addCleanup(server.shutdown)
        self.address = f"http://127.0.0.1:{server.server_port}/"
        self.tab = Tab()
        self.addCleanup(self.tab.close)
        self.tab.open_sheet(self.address)

    def store_two_lines_on_a_slow_disk(self):
        self.tab.draw_dot()
        self.tab.draw_dot()
        self.tab.wait_for(f"{LINE_COUNT} == 2")
        self.tab.wait_until_stored()
        self.slow_start = self.tab.call("Page.addScriptToEvaluateOnNewDocument",
                                        source=self.tab.slow_disk())

    def reload_two_lines_slowly(self):
        self.store_two_lines_on_a_slow_disk()
        self.tab.open_sheet(self.address)
        self.assertEqual(self.tab.value(LINE_COUNT), 0)
