#!/usr/bin/env python3
"""Tries what a page test can't do, by driving the built site in Chromium."""
import collections
import fcntl
import functools
import http.server
import itertools
import json
import os
import random
import select
import shutil
import subprocess
import tempfile
import threading
import time
import unittest

LEFT, RIGHT, MIDDLE = 1, 2, 4
LINE_COUNT = "document.querySelectorAll('.raw-lines path').length"
LINES = """[...document.querySelectorAll('.raw-lines path')].map((raw, i) =>
  [document.querySelectorAll('.steadied-lines .ink')[i].getAttribute('stroke'), raw.getAttribute('d')])"""
QUESTION = "document.querySelector('dialog[open]')?.innerText"
BUTTON = "[...document.querySelectorAll('button')].find(b => b.innerText.trim() == '%s')"

PAPER = "#fffdf7"
INKS = {"Slate": "#26332c", "Leaf": "#3d8a4b", "Brook": "#2a6fb0", "Plum": "#8a3f8f",
        "Poppy": "#c22f3c", "Marigold": "#d98a0b"}

# How many pixels of each color a PNG has.
COLORS = """(async () => {
  const bytes = Uint8Array.from(atob("%s"), letter => letter.charCodeAt(0))
  const picture = await createImageBitmap(new Blob([bytes]))
  const canvas = new OffscreenCanvas(picture.width, picture.height).getContext("2d")
  canvas.drawImage(picture, 0, 0)
  const { data } = canvas.getImageData(0, 0, picture.width, picture.height), counts = {}
  for (let i = 0; i < data.length; i += 4) {
    const color = "#" + (1 << 24 | data[i] << 16 | data[i + 1] << 8 | data[i + 2]).toString(16).slice(1)
    counts[color] = (counts[color] ?? 0) + 1
  }
  return counts
})()"""

# Keeps the named databases busy until `is_disk_ready` is set, as a slow disk would.
SLOW_DISK = """for (const name of %s) {
  indexedDB.open(name).onsuccess = ({ target: { result: database } }) => {
    const names = [...database.objectStoreNames]
    const store = database.transaction(names, "readwrite").objectStore(names[0])
    const stall = () => { if (!window.is_disk_ready) store.count().onsuccess = stall }
    stall()
  }
}"""


class QuietFiles(http.server.SimpleHTTPRequestHandler):
    def log_message(self, *_):
        pass


class Tab:
    """One tab of a new browser, which takes commands on its descriptor 3 and answers on 4."""

    def __init__(self):
        names = ["chromium", "chromium-browser", "google-chrome", "chrome-headless-shell"]
        program = next(filter(None, map(shutil.which, names)))
        self.profile = tempfile.mkdtemp()
        flags = ["--headless", "--remote-debugging-pipe", "--disable-background-networking"]
        if os.geteuid() == 0:
            flags.append("--no-sandbox")  # Chromium won't start as root without this.
        its_input, commands = os.pipe()
        answers, its_output = os.pipe()

        def connect():
            ends = [fcntl.fcntl(end, fcntl.F_DUPFD, 5) for end in (its_input, its_output)]
            os.dup2(ends[0], 3)
            os.dup2(ends[1], 4)

        self.process = subprocess.Popen(
            [program, *flags, f"--user-data-dir={self.profile}"],
            preexec_fn=connect, close_fds=False, stderr=subprocess.DEVNULL)
        os.close(its_input)
        os.close(its_output)
        self.commands, self.answers = commands, answers
        self.unread, self.sent, self.session = b"", 0, {}
        target = self.call("Target.createTarget", url="about:blank")
        self.session = self.call("Target.attachToTarget", **target, flatten=True)
        self.call("Page.enable")
        self.call("Emulation.setDeviceMetricsOverride",
                  width=1280, height=800, deviceScaleFactor=1, mobile=False)

    def close(self):
        self.process.terminate()
        self.process.wait()
        shutil.rmtree(self.profile, ignore_errors=True)

    def send(self, method, **params):
        self.sent += 1
        message = {"id": self.sent, "method": method, "params": params, **self.session}
        os.write(self.commands, json.dumps(message).encode() + b"\0")

    def next_message(self):
        while b"\0" not in self.unread:
            assert select.select([self.answers], [], [], 120)[0], "Chromium is silent"
            more = os.read(self.answers, 1 << 20)
            assert more, "Chromium has gone"
            self.unread += more
        text, self.unread = self.unread.split(b"\0", 1)
        return json.loads(text)

    def answer(self):
        """Waits for the answer to the latest command."""
        while (message := self.next_message()).get("id") != self.sent:
            pass
        return message.get("result", {})

    def reload(self, leaves=True):
        """Gives that answer if the browser asks whether to leave."""
        self.send("Page.reload")
        last = "Page.frameNavigated" if leaves else "Page.javascriptDialogClosed"
        while (event := self.next_message().get("method")) != last:
            if event == "Page.javascriptDialogOpening":
                self.send("Page.handleJavaScriptDialog", accept=leaves)

    def call(self, method, **params):
        self.send(method, **params)
        return self.answer()

    def value(self, script):
        answer = self.call("Runtime.evaluate", expression=script, returnByValue=True,
                           awaitPromise=True)
        return answer.get("result", {}).get("value")

    def wait_for(self, script):
        deadline = time.monotonic() + 60
        while not (found := self.value(script)):
            assert time.monotonic() < deadline, f"never true: {script}"
            time.sleep(0.05)
        return found

    def click(self, label):
        button = BUTTON % label
        self.wait_for(f"{button}?.disabled === false")
        self.value(f"{button}.click()")

    def answer_question(self, label):
        """The wait keeps this press from passing for a bounce."""
        self.wait_for(QUESTION)
        self.value("new Promise(done => setTimeout(done, 400))")
        self.click(label)
        self.wait_for(f"!{QUESTION}")

    def clear_sheet(self):
        self.click("Clear")
        self.answer_question("Clear the sheet")

    def middle_of(self, label):
        """In the sheet's units."""
        box = self.wait_for(f"{BUTTON % label}?.getBoundingClientRect().toJSON()")
        return [(box[axis] + box[size] / 2 - self.box[axis]) * 1000 / self.box["width"]
                for axis, size in (("x", "width"), ("y", "height"))]

    def open_sheet(self, address):
        self.call("Page.navigate", url=address)
        self.click("Skip for now")
        self.box = self.wait_for("document.querySelector('[aria-label=\"Your drawing\"]')"
                                 "?.getBoundingClientRect().toJSON()")

    def mouse(self, kind, place, button, held, waits=True, **more):
        """The place is in the sheet's units, and `held` is the buttons that are down afterward."""
        scale = self.box["width"] / 1000
        self.send("Input.dispatchMouseEvent", type=f"mouse{kind}", button=button, buttons=held,
                  x=self.box["x"] + place[0] * scale, y=self.box["y"] + place[1] * scale,
                  clickCount=int(kind != "Moved"), **more)
        if waits:
            self.answer()

    def begin_latched_line(self):
        self.value("document.querySelector('[role=switch]:not(:checked)')?.click()")
        self.mouse("Pressed", (100, 100), "left", LEFT)
        self.mouse("Released", (100, 100), "left", 0)
        self.mouse("Moved", (400, 200), "none", 0)

    def slow_disk(self):
        names = self.value("indexedDB.databases().then(all => all.map(one => one.name))")
        return SLOW_DISK % json.dumps(names)

    def stall_disk(self):
        """Nothing more is stored until the page has gone, as can happen on a busy computer."""
        self.value(f"window.is_disk_ready = false; {self.slow_disk()}")
        self.value("new Promise(done => setTimeout(done, 200))")

    def wait_until_stored(self):
        self.wait_for("dispatchEvent(new Event('beforeunload', { cancelable: true }))")

    def lines_once_loaded(self):
        """The colors and raw paths on the sheet. It invites a first line once it's known to be blank."""
        self.wait_for(f"{BUTTON % 'Skip for now'}?.click(), "
                      f"{LINE_COUNT} > 0 || !!document.querySelector('.invitation')")
        self.wait_until_stored()
        return self.value(LINES)

    def draw_dot(self):
        self.mouse("Pressed", (100, 100), "left", LEFT)
        self.mouse("Released", (100, 100), "left", 0)

    def move_while_busy(self, places, button, held):
        """Sends 125 moves a second, to a page that can't take any until the last."""
        self.send("Runtime.evaluate", expression="for (const t = Date.now(); Date.now() < t + 800;);")
        for place in places:
            time.sleep(0.008)
            self.mouse("Moved", place, button, held, waits=False, timestamp=time.time())
        self.answer()

    def use_theme(self, scheme, forces_colors):
        self.call("Emulation.setEmulatedMedia", features=[
            {"name": "prefers-color-scheme", "value": scheme},
            {"name": "forced-colors", "value": "active" if forces_colors else "none"}])

    def colors_in(self, selector, inset=0):
        """Those that the screen really shows there, once any transition is over."""
        self.wait_for("document.getAnimations().length == 0")
        box = self.wait_for(f"document.querySelector('{selector}')?.getBoundingClientRect().toJSON()")
        clip = {"x": round(box["x"]) + inset, "y": round(box["y"]) + inset, "scale": 1,
                "width": round(box["width"]) - 2 * inset, "height": round(box["height"]) - 2 * inset}
        picture = self.call("Page.captureScreenshot", clip=clip)["data"]
        return collections.Counter(self.value(COLORS % picture))

    def draw_level(self):
        self.mouse("Pressed", (100, 300), "left", LEFT)
        self.mouse("Released", (400, 300), "left", 0)
        self.wait_for(f"{LINE_COUNT} == 1")

    def raw_points(self):
        """Those of the first finished line, to the nearest unit."""
        path = self.wait_for("document.querySelector('.raw-lines path')?.getAttribute('d')")
        return [tuple(round(float(n)) for n in pair.split(",")) for pair in path.split(" L")[1:]]


class RealBrowser(unittest.TestCase):
    def setUp(self):
        files = functools.partial(QuietFiles, directory=os.environ["SITE"])
        server = http.server.ThreadingHTTPServer(("127.0.0.1", 0), files)
        threading.Thread(target=server.serve_forever, daemon=True).start()
        self.addCleanup(server.server_close)
        self.addCleanup(server.shutdown)
        self.address = f"http://127.0.0.1:{server.server_port}/"
        self.tab = Tab()
        self.addCleanup(self.tab.close)
        self.tab.open_sheet(self.address)

    def test_a_line_ends_where_its_button_is_let_go_though_another_is_down(self):
        start, end, later = (100, 100), (400, 100), (400, 500)
        self.tab.mouse("Pressed", start, "left", LEFT)
        self.tab.mouse("Moved", end, "left", LEFT)
        self.tab.mouse("Pressed", end, "right", LEFT | RIGHT)
        self.tab.mouse("Released", end, "left", RIGHT)
        self.tab.mouse("Moved", later, "right", RIGHT)
        self.tab.mouse("Released", later, "right", 0)
        self.assertEqual(self.tab.raw_points()[-1], end)

    def test_a_line_has_just_the_moves_that_were_made_with_its_button_down(self):
        start, middle, end = (100, 100), (400, 100), (400, 500)
        for other in ("right", RIGHT), ("middle", MIDDLE):
            for first_up, last_up in itertools.permutations([("left", LEFT), other]):
                self.tab.mouse("Pressed", start, "left", LEFT)
                self.tab.mouse("Pressed", start, other[0], LEFT | other[1])
                self.tab.mouse("Moved", middle, "left", LEFT | other[1])
                self.tab.mouse("Released", middle, first_up[0], last_up[1])
                self.tab.mouse("Moved", end, *last_up)
                self.tab.mouse("Released", end, last_up[0], 0)
                meant = [start, middle, end] if last_up[0] == "left" else [start, middle]
                self.assertEqual(list(dict.fromkeys(self.tab.raw_points())), meant)
                self.tab.clear_sheet()

    def test_a_busy_page_keeps_every_move(self):
        moves = [(100 + 10 * i, 100 + 20 * (i % 2)) for i in range(50)]
        self.tab.mouse("Pressed", moves[0], "left", LEFT)
        self.tab.move_while_busy(moves[1:], "left", LEFT)
        self.tab.mouse("Released", moves[-1], "left", 0)
        self.assertEqual(list(dict.fromkeys(self.tab.raw_points())), moves)

    def test_every_way_of_drawing_keeps_every_move_on_the_sheet_and_off(self):
        moves = [(800 + 8 * i, 200 + 20 * (i % 2)) for i in range(50)]
        for button, held in ("left", LEFT), ("none", 0):
            if not held:
                self.tab.value("document.querySelector('[role=switch]').click()")
            self.tab.mouse("Pressed", moves[0], "left", LEFT)
            if not held:
                self.tab.mouse("Released", moves[0], "left", 0)
            self.tab.move_while_busy(moves[1:20], button, held)
            self.tab.move_while_busy(moves[20:], button, held)
            if not held:
                self.tab.mouse("Pressed", moves[0], "left", LEFT)
            self.tab.mouse("Released", moves[0], "left", 0)
            self.assertEqual(list(dict.fromkeys(self.tab.raw_points())), moves)
            self.tab.clear_sheet()

    def test_a_browser_that_does_not_list_its_bundled_moves_still_draws(self):
        self.tab.value("delete PointerEvent.prototype.getCoalescedEvents")
        self.tab.mouse("Pressed", (100, 100), "left", LEFT)
        self.tab.mouse("Moved", (400, 100), "left", LEFT)
        self.tab.mouse("Released", (400, 300), "left", 0)
        self.assertEqual(self.tab.raw_points(), [(100, 100), (400, 100), (400, 300)])

    def test_a_bounce_that_a_busy_page_hears_late_does_not_answer(self):
        self.tab.draw_dot()
        self.tab.click("Clear")
        self.tab.value("new Promise(done => setTimeout(done, 400))")
        accept = self.tab.middle_of("Clear the sheet")
        self.tab.answer_question("Cancel")

        self.tab.send("Runtime.evaluate", expression=f"""{BUTTON % "Clear"}.click()
            setTimeout(() => {{ for (const t = Date.now(); Date.now() < t + 1500;); }})""")
        time.sleep(0.1)
        self.tab.mouse("Pressed", accept, "left", LEFT, waits=False)
        self.tab.mouse("Released", accept, "left", 0)
        self.assertIn("1 line would go", self.tab.value(QUESTION) or "")
        self.assertEqual(self.tab.value(LINE_COUNT), 1)

    def store_two_lines_on_a_slow_disk(self):
        self.tab.draw_dot()
        self.tab.draw_dot()
        self.tab.wait_for(f"{LINE_COUNT} == 2")
        self.tab.wait_until_stored()
        self.slow_start = self.tab.call("Page.addScriptToEvaluateOnNewDocument",
                                        source=self.tab.slow_disk())

    def test_the_plank_gives_way_to_lines_that_are_slow_to_load(self):
        self.store_two_lines_on_a_slow_disk()
        self.tab.call("Page.navigate", url=self.address)
        self.tab.middle_of("Skip for now")
        self.tab.value("window.is_disk_ready = true")
        self.tab.wait_for(f"{LINE_COUNT} == 2")

    def reload_two_lines_slowly(self):
        self.store_two_lines_on_a_slow_disk()
        self.tab.open_sheet(self.address)
        self.assertEqual(self.tab.value(LINE_COUNT), 0)

    def test_undoing_a_line_that_was_drawn_during_loading_leaves_the_others(self):
        self.reload_two_lines_slowly()
        self.tab.draw_dot()
        self.tab.value("window.is_disk_ready = true")
        self.tab.wait_for(f"{LINE_COUNT} == 3")
        self.tab.click("Undo")
        self.tab.wait_for(f"{LINE_COUNT} < 3")
        self.assertEqual(self.tab.value(LINE_COUNT), 2)

    def test_an_original_that_is_opened_during_loading_replaces_the_drawing(self):
        self.reload_two_lines_slowly()
        stroke = {"samples": [{"x": 5, "y": 6, "ms": 0}], "wobble": {"size": 8, "degrees": 20}}
        path = os.path.join(self.tab.profile, "drawing.json")
        with open(path, "w") as file:
            json.dump({"smoothing": {}, "marks": [{"pen": {}, "stroke": stroke}]}, file)
        field = self.tab.call("Runtime.evaluate", expression="document.querySelector('[type=file]')")
        self.tab.call("DOM.setFileInputFiles", files=[path], objectId=field["result"]["objectId"])
        time.sleep(0.5)
        self.tab.value("window.is_disk_ready = true")
        self.assertIn("2 lines would go", self.tab.wait_for(QUESTION))
        self.tab.answer_question("Replace mine")
        self.tab.wait_for("document.body.innerText.includes('Undo brings back the lines')")
        self.assertEqual((self.tab.value(LINE_COUNT), self.tab.raw_points()), (1, [(5, 6)]))
        self.tab.click("Undo")
        self.tab.wait_for(f"{LINE_COUNT} == 2")

    def test_an_unfinished_line_outlasts_a_reload_just_once_though_the_disk_is_busy(self):
        self.tab.stall_disk()
        self.tab.begin_latched_line()
        for _ in range(2):
            self.tab.reload()
            self.assertEqual(len(self.tab.lines_once_loaded()), 1)
            self.assertEqual(self.tab.raw_points(), [(100, 100), (400, 200)])

    def test_whatever_is_on_the_sheet_outlasts_a_reload_though_none_of_it_was_stored(self):
        tab, dice = self.tab, random.Random(1)

        def hit(label):
            tab.value(f"""document.querySelector('[aria-label^="{label}"]')
                ?.dispatchEvent(new KeyboardEvent('keydown', {{ key: 'Enter', bubbles: true }}))""")

        def draw():
            place = (dice.randrange(100, 900), dice.randrange(200, 600))
            tab.mouse("Pressed", place, "left", LEFT)
            tab.mouse("Released", place, "left", 0)

        def erase():
            tab.click("Erase")
            hit("Erase line")
            tab.value("document.querySelector('.command[aria-pressed=true]')?.click()")

        def touch_up():
            tab.click("Touch up")
            hit("Touch up line")
            tab.value("document.querySelector('[aria-label=Ink] [aria-pressed=false]').click()")
            tab.click("Touch up")

        def undo():
            tab.value(f"{BUTTON % 'Undo'}.click()")

        changes = [draw, erase, touch_up, undo, tab.clear_sheet]
        for steps in [[change] for change in changes] + [dice.choices(changes, k=3) for _ in range(5)]:
            draw()
            tab.wait_until_stored()
            tab.stall_disk()
            for step in steps:
                if tab.value(LINE_COUNT) > 0:
                    step()
            shown = tab.value(LINES)
            for _ in range(2):
                tab.reload()
                self.assertEqual(tab.lines_once_loaded(), shown, [step.__name__ for step in steps])

    def test_an_unfinished_line_outlasts_reloads_that_come_before_the_others_have_loaded(self):
        self.reload_two_lines_slowly()
        self.tab.begin_latched_line()
        self.tab.reload()
        self.tab.middle_of("Skip for now")
        self.tab.call("Page.removeScriptToEvaluateOnNewDocument", **self.slow_start)
        for _ in range(2):
            self.tab.reload()
            self.assertEqual([path.count("400,200") for _, path in self.tab.lines_once_loaded()],
                             [0, 0, 1])

    def test_staying_leaves_one_line_and_no_reload_brings_it_back_once_it_is_gone(self):
        self.tab.begin_latched_line()
        self.tab.reload(leaves=False)
        self.assertEqual(len(self.tab.lines_once_loaded()), 1)
        self.tab.stall_disk()
        self.tab.click("Erase")
        self.tab.value("new Promise(done => setTimeout(done, 400))")
        self.tab.draw_dot()
        self.tab.wait_for(f"{LINE_COUNT} == 0")
        for _ in range(2):
            self.tab.reload()
            self.assertEqual(self.tab.lines_once_loaded(), [])

    def test_a_browser_that_will_not_store_anything_still_draws(self):
        refusal = "indexedDB.open = () => { throw new DOMException('no', 'SecurityError') }"
        self.tab.call("Page.addScriptToEvaluateOnNewDocument", source=refusal)
        self.tab.open_sheet(self.address)
        self.tab.draw_dot()
        self.tab.wait_for(f"{LINE_COUNT} == 1")

    def test_a_slate_line_is_on_paper_in_a_dark_contrast_theme(self):
        self.tab.use_theme("dark", forces_colors=True)
        self.tab.draw_level()
        self.assertEqual([color for color, _ in self.tab.colors_in(".stage", 20).most_common(2)],
                         [PAPER, INKS["Slate"]])

    def test_no_contrast_theme_changes_what_is_on_paper(self):
        def compare(*selectors):
            for scheme, selector in itertools.product(["dark", "light"], selectors):
                self.tab.use_theme(scheme, forces_colors=False)
                usual = self.tab.colors_in(selector, 20)
                self.tab.use_theme(scheme, forces_colors=True)
                self.assertEqual(self.tab.colors_in(selector, 20), usual, (scheme, selector))

        self.tab.draw_level()
        for label in "Steadied", "Split", "Raw", "Both", "Touch up", "Erase":
            self.tab.click(label)
            compare(".stage")
        self.tab.click("Back to the plank")
        compare(".stage", ".panel svg[role=img]")

    def test_in_any_contrast_theme_each_ink_and_nib_shows_what_it_is_and_if_it_is_chosen(self):
        nibs = ["Fine", "Medium", "Bold"]
        for scheme, group in itertools.product(["dark", "light"], [list(INKS), nibs]):
            self.tab.use_theme(scheme, forces_colors=True)
            page = self.tab.colors_in(".masthead").most_common(1)[0][0]
            looks = {label: [] for label in group}
            for label, chosen in itertools.product(group, [False, True]):
                pressed = label if chosen else group[group.index(label) - 1]
                self.tab.value(f"document.querySelector('[aria-label={pressed}]').click()")
                looks[label].append(self.tab.colors_in(f"[aria-label={label}]"))

            for label, (plain, marked) in looks.items():
                self.assertGreater(plain[page] - marked[page], 200, (scheme, label))
                if label in INKS:
                    self.assertGreater(min(plain[INKS[label]], marked[INKS[label]]), 400, label)
            if group is nibs:
                for fine, medium, bold in zip(*looks.values()):
                    ground = fine.most_common(1)[0][0]
                    self.assertTrue(fine[ground] - 30 > medium[ground] > bold[ground] + 30, scheme)


unittest.main()
