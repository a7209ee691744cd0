#!/usr/bin/env python3
"""Tests the older Python module by itself."""

import sys
import unicodedata
import unittest
from itertools import product
from pathlib import Path
from string import ascii_lowercase

sys.dont_write_bytecode = True
sys.path.insert(0, str(Path(__file__).resolve().parent.parent / "legacy"))
from reading_aid import Paragraph, extract_paragraphs, guess_level


def labels(document):
    _, paragraphs = extract_paragraphs(document)
    return [f"({p.label})" if p.is_bracketed else f"{p.label}." for p in paragraphs]


class Extraction(unittest.TestCase):
    def test_text_is_kept_as_written(self):
        preamble, paragraphs = extract_paragraphs("Lease\r\n4. Rent\r\n  (a) is due\r\nmonthly")
        self.assertEqual(preamble, "Lease\r\n")
        self.assertEqual([p.text for p in paragraphs], ["4. Rent\r\n", "  (a) is due\r\nmonthly"])


class Guess(unittest.TestCase):
    def test_i_is_always_a_roman_numeral(self):
        for label, level in [("h", 1), ("i", 2), ("ii", 2), ("ia", 2), ("v", 2), ("c", 1), ("A", None)]:
            self.assertEqual(guess_level(Paragraph(label, True, ""), ["1.", "(a)", "(i)"]), level)


unittest.main()
