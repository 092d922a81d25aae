#!/usr/bin/env python3
"""Reloads the page before its changes have reached the disk."""
import random
import sys
import unittest

sys.dont_write_bytecode = True
from chromium import BUTTON, LEFT, LINE_COUNT, LINES, SiteTest


class Reloads(SiteTest):
    def test_an_unfinished_line_outlasts_a_reload_just_once_though_the_disk_is_busy(self):
        self.tab.stall_disk()
        self.tab.begin_latched_line()
        for _ in range(2):
            self.tab.reload()
            self.assertEqual(len(self.tab.lines_once_loaded()), 1)
            self.assertEqual(self.tab.raw_points(), [(100, 100), (400, 200)])

    def test_whatever_is_on_the_sheet_outlasts_a_reload_though_none_of_it_was_stored(self):
        tab, dice = self.tab, random.Random(1)

        def hit(label):
            tab.value(f"""document.querySelector('[aria-label^="{label}"]')
                ?.dispatchEvent(new KeyboardEvent('keydown', {{ key: 'Enter', bubbles: true }}))""")

        def draw():
            place = (dice.randrange(100, 900), dice.randrange(200, 600))
            tab.mouse("Pressed", place, "left", LEFT)
            tab.mouse("Released", place, "left", 0)

        def erase():
            tab.click("Erase")
            hit("Erase line")
            tab.value("document.querySelector('.command[aria-pressed=true]')?.click()")

        def touch_up():
            tab.click("Touch up")
            hit("Touch up line")
            tab.value("document.querySelector('[aria-label=Ink] [aria-pressed=false]').click()")
            tab.click("Touch up")

        def undo():
            tab.value(f"{BUTTON % 'Undo'}.click()")

        changes = [draw, erase, touch_up, undo, tab.clear_sheet]
        for steps in [[change] for change in changes] + [dice.choices(changes, k=3) for _ in range(5)]:
            draw()
            tab.wait_until_stored()
            tab.stall_disk()
            for step in steps:
                if tab.value(LINE_COUNT) > 0:
                    step()
            shown = tab.value(LINES)
            for _ in range(2):
                tab.reload()
                self.assertEqual(tab.lines_once_loaded(), shown, [step.__name__ for step in steps])

    def test_an_unfinished_line_outlasts_reloads_that_come_before_the_others_have_loaded(self):
        self.reload_two_lines_slowly()
        self.tab.begin_latched_line()
        self.tab.reload()
        self.tab.middle_of("Skip for now")
        self.tab.call("Page.removeScriptToEvaluateOnNewDocument", **self.slow_start)
        for _ in range(2):
            self.tab.reload()
            self.assertEqual([path.count("400,200") for _, path in self.tab.lines_once_loaded()],
                             [0, 0, 1])

    def test_staying_leaves_one_line_and_no_reload_brings_it_back_once_it_is_gone(self):
        self.tab.begin_latched_line()
        self.tab.reload(leaves=False)
        self.assertEqual(len(self.tab.lines_once_loaded()), 1)
        self.tab.stall_disk()
        self.tab.click("Erase")
        self.tab.value("new Promise(done => setTimeout(done, 400))")
        self.tab.draw_dot()
        self.tab.wait_for(f"{LINE_COUNT} == 0")
        for _ in range(2):
            self.tab.reload()
            self.assertEqual(self.tab.lines_once_loaded(), [])


unittest.main()
