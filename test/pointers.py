#!/usr/bin/env python3
"""Sends the page several buttons at once, and moves and presses that come while it's busy."""
import itertools
import sys
import time
import unittest

sys.dont_write_bytecode = True
from chromium import BUTTON, LEFT, LINE_COUNT, MIDDLE, QUESTION, RIGHT, SiteTest


class Pointers(SiteTest):
    def test_a_line_ends_where_its_button_is_let_go_though_another_is_down(self):
        start, end, later = (100, 100), (400, 100), (400, 500)
        self.tab.mouse("Pressed", start, "left", LEFT)
        self.tab.mouse("Moved", end, "left", LEFT)
        self.tab.mouse("Pressed", end, "right", LEFT | RIGHT)
        self.tab.mouse("Released", end, "left", RIGHT)
        self.tab.mouse("Moved", later, "right", RIGHT)
        self.tab.mouse("Released", later, "right", 0)
        self.assertEqual(self.tab.raw_points()[-1], end)

    def test_a_line_has_just_the_moves_that_were_made_with_its_button_down(self):
        start, middle, end = (100, 100), (400, 100), (400, 500)
        for other in ("right", RIGHT), ("middle", MIDDLE):
            for first_up, last_up in itertools.permutations([("left", LEFT), other]):
                self.tab.mouse("Pressed", start, "left", LEFT)
                self.tab.mouse("Pressed", start, other[0], LEFT | other[1])
                self.tab.mouse("Moved", middle, "left", LEFT | other[1])
                self.tab.mouse("Released", middle, first_up[0], last_up[1])
                self.tab.mouse("Moved", end, *last_up)
                self.tab.mouse("Released", end, last_up[0], 0)
                meant = [start, middle, end] if last_up[0] == "left" else [start, middle]
                self.assertEqual(list(dict.fromkeys(self.tab.raw_points())), meant)
                self.tab.clear_sheet()

    def test_a_busy_page_keeps_every_move(self):
        moves = [(100 + 10 * i, 100 + 20 * (i % 2)) for i in range(50)]
        self.tab.mouse("Pressed", moves[0], "left", LEFT)
        self.tab.move_while_busy(moves[1:], "left", LEFT)
        self.tab.mouse("Released", moves[-1], "left", 0)
        self.assertEqual(list(dict.fromkeys(self.tab.raw_points())), moves)

    def test_every_way_of_drawing_keeps_every_move_on_the_sheet_and_off(self):
        moves = [(800 + 8 * i, 200 + 20 * (i % 2)) for i in range(50)]
        for button, held in ("left", LEFT), ("none", 0):
            if not held:
                self.tab.value("document.querySelector('[role=switch]').click()")
            self.tab.mouse("Pressed", moves[0], "left", LEFT)
            if not held:
                self.tab.mouse("Released", moves[0], "left", 0)
            self.tab.move_while_busy(moves[1:20], button, held)
            self.tab.move_while_busy(moves[20:], button, held)
            if not held:
                self.tab.mouse("Pressed", moves[0], "left", LEFT)
            self.tab.mouse("Released", moves[0], "left", 0)
            self.assertEqual(list(dict.fromkeys(self.tab.raw_points())), moves)
            self.tab.clear_sheet()

    def test_a_browser_that_does_not_list_its_bundled_moves_still_draws(self):
        self.tab.value("delete PointerEvent.prototype.getCoalescedEvents")
        self.tab.mouse("Pressed", (100, 100), "left", LEFT)
        self.tab.mouse("Moved", (400, 100), "left", LEFT)
        self.tab.mouse("Released", (400, 300), "left", 0)
        self.assertEqual(self.tab.raw_points(), [(100, 100), (400, 100), (400, 300)])

    def test_a_bounce_that_a_busy_page_hears_late_does_not_answer(self):
        self.tab.draw_dot()
        self.tab.click("Clear")
        self.tab.value("new Promise(done => setTimeout(done, 400))")
        accept = self.tab.middle_of("Clear the sheet")
        self.tab.answer_question("Cancel")

        self.tab.send("Runtime.evaluate", expression=f"""{BUTTON % "Clear"}.click()
            setTimeout(() => {{ for (const t = Date.now(); Date.now() < t + 1500;); }})""")
        time.sleep(0.1)
        self.tab.mouse("Pressed", accept, "left", LEFT, waits=False)
        self.tab.mouse("Released", accept, "left", 0)
        self.assertIn("1 line would go", self.tab.value(QUESTION) or "")
        self.assertEqual(self.tab.value(LINE_COUNT), 1)


unittest.main()
