#!/usr/bin/env python3
"""Reads what the screen shows when the browser forces its colors."""
import itertools
import sys
import unittest

sys.dont_write_bytecode = True
from chromium import SiteTest

PAPER = "#fffdf7"
INKS = {"Slate": "#26332c", "Leaf": "#3d8a4b", "Brook": "#2a6fb0", "Plum": "#8a3f8f",
        "Poppy": "#c22f3c", "Marigold": "#d98a0b"}


class Contrast(SiteTest):
    def test_a_slate_line_is_on_paper_in_a_dark_contrast_theme(self):
        self.tab.use_theme("dark", forces_colors=True)
        self.tab.draw_level()
        self.assertEqual([color for color, _ in self.tab.colors_in(".stage", 20).most_common(2)],
                         [PAPER, INKS["Slate"]])

    def test_no_contrast_theme_changes_what_is_on_paper(self):
        def compare(*selectors):
            for scheme, selector in itertools.product(["dark", "light"], selectors):
                self.tab.use_theme(scheme, forces_colors=False)
                usual = self.tab.colors_in(selector, 20)
                self.tab.use_theme(scheme, forces_colors=True)
                self.assertEqual(self.tab.colors_in(selector, 20), usual, (scheme, selector))

        self.tab.draw_level()
        for label in "Steadied", "Split", "Raw", "Both", "Touch up", "Erase":
            self.tab.click(label)
            compare(".stage")
        self.tab.click("Back to the plank")
        compare(".stage", ".panel svg[role=img]")

    def test_in_any_contrast_theme_each_ink_and_nib_shows_what_it_is_and_if_it_is_chosen(self):
        nibs = ["Fine", "Medium", "Bold"]
        for scheme, group in itertools.product(["dark", "light"], [list(INKS), nibs]):
            self.tab.use_theme(scheme, forces_colors=True)
            page = self.tab.colors_in(".masthead").most_common(1)[0][0]
            looks = {label: [] for label in group}
            for label, chosen in itertools.product(group, [False, True]):
                pressed = label if chosen else group[group.index(label) - 1]
                self.tab.value(f"document.querySelector('[aria-label={pressed}]').click()")
                looks[label].append(self.tab.colors_in(f"[aria-label={label}]"))

            for label, (plain, marked) in looks.items():
                self.assertGreater(plain[page] - marked[page], 200, (scheme, label))
                if label in INKS:
                    self.assertGreater(min(plain[INKS[label]], marked[INKS[label]]), 400, label)
            if group is nibs:
                for fine, medium, bold in zip(*looks.values()):
                    ground = fine.most_common(1)[0][0]
                    self.assertTrue(fine[ground] - 30 > medium[ground] > bold[ground] + 30, scheme)


unittest.main()
