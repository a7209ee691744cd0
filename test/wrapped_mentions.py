#!/usr/bin/env python3
"""Runs the built program, $PROGRAM, on leases whose wrapped lines mention many attachments."""

import random
import re
import unittest

from program import run

WORDS = "Schedule Exhibit Annex Appendix Attachment".split()
NUMBERS = "one two three four five six seven eight".split()


def lease(sections, words, mention=lambda n: (n, n // 5)):
    """Returns its paragraphs. `mention` picks the word and number that each section mentions."""
    paragraphs = []
    for n in range(sections):
        word, number = mention(n)
        paragraphs += [f"{n + 1}. Title\n"]
        paragraphs += [f"(a) Pay as set out in\n{words[word % len(words)]} {number % 8 + 1}.\n"]
        paragraphs += [f"({letter}) Repair.\n" for letter in "bcdefg"]
    for word in words:
        for number in range(1, 9):
            paragraphs += [f"\n{word.upper()} {number}\n", "1. Form.\n"]
    return paragraphs


def report(document, words, option):
    """Each run should take well under a second. The limit leaves room for a busy machine."""
    return run(document, "--attachments", ", ".join(f"{word} 1" for word in words), option, seconds=8)


def announcements(document, words):
    return [line for line in report(document, words, "--all") if line.startswith("Line ")]


class WrappedMentions(unittest.TestCase):
    def test_a_lease_that_mentions_five_words(self):
        for sections in [60, 160]:
            headings = [f"{word.lower()} {number}" for word in WORDS for number in NUMBERS]
            assert report("".join(lease(sections, WORDS)), WORDS, "--brief") == [
                f"Checked {9 * sections + 80:,} labeled paragraphs. {sections + 80} references have changed. "
                "No reference is in doubt.",
                *(f"Line {9 * n + 3} is part of the sentence before it." for n in range(sections)),
                *(f"Line {9 * sections + 3 * n + 2} is {heading}. Under it, 1 paragraph only adds headings to "
                  "what the old aid said." for n, heading in enumerate(headings)),
            ]

    def test_drawn_leases_with_deletions_and_repeats(self):
        """Each mention is just text, so the rest is heard as it is where the mentions can't be headings."""
        rng = random.Random(1)
        for count in [3, 4, 5, 6, 7, 8] * 4:
            words = (WORDS + ["Rider", "Addendum", "Plan"])[:count]
            paragraphs = lease(rng.randint(60, 160), words, lambda n: (rng.randrange(count), rng.randrange(8)))
            for _ in range(rng.randint(0, 8)):
                del paragraphs[rng.randrange(len(paragraphs))]

            # One of the attachments loses its heading, and a later heading or a paragraph (d) is repeated.
            del paragraphs[rng.choice([at for at, text in enumerate(paragraphs) if text[0] == "\n"][1:])]
            pattern = rng.choice([r"\n\w+ [2-8]", r"\(d\)"])
            at = rng.choice([at for at, text in enumerate(paragraphs) if re.match(pattern, text)])
            paragraphs.insert(len(paragraphs) if paragraphs[at][0] == "\n" else at, paragraphs[at])

            document = "".join(paragraphs)
            mentions = [f"Line {at + 2} is part of the sentence before it."
                        for at, line in enumerate(document.splitlines()) if line.endswith("set out in")]
            expected = announcements(document.replace("set out in\n", "set out in\nthe "), words) + mentions
            assert sorted(announcements(document, words)) == sorted(expected), document


unittest.main()
