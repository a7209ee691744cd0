#!/usr/bin/env python3
"""Tests the older Python module by itself."""

import sys
import unicodedata
import unittest
from itertools import product
from pathlib import Path
from string import ascii_lowercase

sys.dont_write_bytecode = True
sys.path.insert(0, str(Path(__file__).resolve().parent.parent / "legacy"))
from reading_aid import Paragraph, extract_paragraphs, guess_level


def labels(document):
    _, paragraphs = extract_paragraphs(document)
    return [f"({p.label})" if p.is_bracketed else f"{p.label}." for p in paragraphs]


class Extraction(unittest.TestCase):
    def test_text_is_kept_as_written(self):
        preamble, paragraphs = extract_paragraphs("Lease\r\n4. Rent\r\n  (a) is due\r\nmonthly")
        self.assertEqual(preamble, "Lease\r\n")
        self.assertEqual([p.text for p in paragraphs], ["4. Rent\r\n", "  (a) is due\r\nmonthly"])


class Headings(unittest.TestCase):
    def found(self, document):
        _, paragraphs = extract_paragraphs(document, ["part", "partie", "schedule", "état"])
        return [p.heading.written if p.heading else p.label for p in paragraphs]

    def test_a_declared_word_and_its_label(self):
        for word in ["Schedule ", "SCHEDULE \t\xa0", "Part ", "PARTIE ", "État ", "ÉTAT "]:
            for label in "0 12 1A 1a 2.1 2-1 4ZA A Z A-1 A1 B.2A II XLIX MCMXCIV IV-1".split():
                for before in ["", " \u200b", "Lease\r"]:
                    self.assertEqual(self.found(f"{before}{word}{label} Rates"), [word + label])

    def test_other_words_and_labels_are_text(self):
        for line in ["schedule 1", "ScheDule 1", "Schedules 1", "Exhibit A", "Schedule1", "Schedule\n1",
                     "Schedule", "Schedule . Rates", "The Schedule 1", "SCHEDULE OF RATES", "Part a",
                     "Part ii", "Part AA", "Part IIA", "Part IIII", "PART CIVIL", "Part (1)", "Part One",
                     "Part 1-A", "Part A-B", "Part É", 'Part "A"', "Part No. 1"]:
            self.assertEqual(self.found(line), [], line)
        self.assertEqual(self.found("(a) Part 1\nPart 1 Schedule 2"), ["a", "Part 1"])
        self.assertEqual(labels("Schedule 1"), [])

    def test_what_may_follow_is_as_for_a_section(self):
        pieces = ["", " ", ".", ":", "-", "—", ",", "\n", "Rent", "of", "(a)", "(i) Pay", "a. ", "“", "£"]
        for rest in map("".join, product(pieces, repeat=3)):
            expected = self.found(f"Section 4{rest}")
            if expected and not expected[0].isdigit() and expected[0][0] == "4":
                continue  # The rest is an insertion, as in 4a.
            for heading in ["Part 4", "Part D", "Part IV"]:
                self.assertEqual(self.found(heading + rest),
                                 [heading if label == "4" else label for label in expected], rest)


class Guess(unittest.TestCase):
    def test_i_is_always_a_roman_numeral(self):
        for label, level in [("h", 1), ("i", 2), ("ii", 2), ("ia", 2), ("v", 2), ("c", 1), ("A", None)]:
            self.assertEqual(guess_level(Paragraph(label, True, ""), ["1.", "(a)", "(i)"]), level)


unittest.main()
