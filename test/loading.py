#!/usr/bin/env python3
"""Opens the page while the browser's storage is slow to answer, or refuses."""
import json
import os
import sys
import time
import unittest

sys.dont_write_bytecode = True
from chromium import LINE_COUNT, QUESTION, SiteTest


class Loading(SiteTest):
    def test_the_plank_gives_way_to_lines_that_are_slow_to_load(self):
        self.store_two_lines_on_a_slow_disk()
        self.tab.call("Page.navigate", url=self.address)
        self.tab.middle_of("Skip for now")
        self.tab.value("window.is_disk_ready = true")
        self.tab.wait_for(f"{LINE_COUNT} == 2")

    def test_undoing_a_line_that_was_drawn_during_loading_leaves_the_others(self):
        self.reload_two_lines_slowly()
        self.tab.draw_dot()
        self.tab.value("window.is_disk_ready = true")
        self.tab.wait_for(f"{LINE_COUNT} == 3")
        self.tab.click("Undo")
        self.tab.wait_for(f"{LINE_COUNT} < 3")
        self.assertEqual(self.tab.value(LINE_COUNT), 2)

    def test_an_original_that_is_opened_during_loading_replaces_the_drawing(self):
        self.reload_two_lines_slowly()
        stroke = {"samples": [{"x": 5, "y": 6, "ms": 0}], "wobble": {"size": 8, "degrees": 20}}
        path = os.path.join(self.tab.profile, "drawing.json")
        with open(path, "w") as file:
            json.dump({"smoothing": {}, "marks": [{"pen": {}, "stroke": stroke}]}, file)
        field = self.tab.call("Runtime.evaluate", expression="document.querySelector('[type=file]')")
        self.tab.call("DOM.setFileInputFiles", files=[path], objectId=field["result"]["objectId"])
        time.sleep(0.5)
        self.tab.value("window.is_disk_ready = true")
        self.assertIn("2 lines would go", self.tab.wait_for(QUESTION))
        self.tab.answer_question("Replace mine")
        self.tab.wait_for("document.body.innerText.includes('Undo brings back the lines')")
        self.assertEqual((self.tab.value(LINE_COUNT), self.tab.raw_points()), (1, [(5, 6)]))
        self.tab.click("Undo")
        self.tab.wait_for(f"{LINE_COUNT} == 2")

    def test_a_browser_that_will_not_store_anything_still_draws(self):
        refusal = "indexedDB.open = () => { throw new DOMException('no', 'SecurityError') }"
        self.tab.call("Page.addScriptToEvaluateOnNewDocument", source=refusal)
        self.tab.open_sheet(self.address)
        self.tab.draw_dot()
        self.tab.wait_for(f"{LINE_COUNT} == 1")


unittest.main()
