#!/usr/bin/env python3
"""Runs the built program, $PROGRAM, on large documents whose true references are known."""

import random
import re
import unittest

from program import run

WORDS = ("zero one two three four five six seven eight nine ten eleven twelve thirteen fourteen "
         "fifteen sixteen seventeen eighteen nineteen").split()
ROMAN = "- i ii iii iv v vi vii viii ix x xi xii".split()
HEADINGS = ["--attachments", "schedule 1, exhibit A", "--divisions", "part 1, article I"]


def written_and_spoken(kind, number):
    if kind == "1":
        return str(number), WORDS[number]
    if kind == "i":
        return ROMAN[number], WORDS[number]
    letter = chr(ord(kind) + number - 1)
    return letter, letter


def paragraphs(rng, levels, outer):
    """Yields each paragraph's text, and its reference inside its section."""
    (name, kind), inner_levels = levels[0], levels[1:]
    for number in range(1, rng.randint(2, 8 if outer else 26) + 1):
        label, spoken = written_and_spoken(kind, number)
        reference = f"{outer}, {name} {spoken}"
        yield f"({label}) The tenant pays £{rng.randrange(1000)}.", reference
        if inner_levels and rng.random() < 0.3:
            yield from paragraphs(rng, inner_levels, reference)


def check_drawn_document(levels, size):
    """Expects each true reference to be among those heard, and few doubts."""
    rng, truth, section = random.Random(1), [], 0
    while len(truth) < size:
        section += 1
        truth += [(f"{section}. Title", ""), *paragraphs(rng, levels, "")]

    scheme = ", ".join(["section 1."] + [f"{name} ({kind})" for name, kind in levels])
    output = run("".join(f"{text}\n" for text, _ in truth), "--all", "--scheme", scheme)

    assert output[2::2] == [text for text, _ in truth], "the text or its order changed"
    doubts = 0
    for announcement, (_, reference) in zip(output[1::2], truth, strict=True):
        choices = re.findall(r"(?:is|could be) section [^,.]*([^.]*)\.", announcement)
        assert reference in choices, (reference, announcement)
        assert (len(choices) > 1) == ("is in doubt" in announcement), announcement
        doubts += len(choices) > 1
    assert 0 < doubts < len(truth) / 100, doubts


class LargeDocuments(unittest.TestCase):
    def test_the_usual_three_levels(self):
        check_drawn_document([("paragraph", "a"), ("item", "i")], 200_000)

    def test_numbers_and_numerals_at_two_levels_each(self):
        """These are the levels of United States regulations."""
        levels = [("paragraph", "a"), ("rule", "1"), ("item", "i"), ("part", "A"), ("clause", "1"), ("point", "i")]
        check_drawn_document(levels, 10_000)

    def test_titles_that_could_run_on_and_cross_references_that_do(self):
        section = "{}. Savings Clause\n(a) See paragraph\n(x) above.\n(b) Pay.\n"
        entries = run("".join(section.format(number) for number in range(1, 50_001)))[1:]
        assert [entry.split(".")[0] for entry in entries] == [
            f"Line {line} is part of the sentence before it" for line in range(3, 200_000, 4)
        ]

    def test_any_section_could_be_the_last_real_one(self):
        """It's the worst case for the search."""
        summary = run("".join(f"{number}. Savings Clause\n" for number in range(1, 1001)))[0]
        assert summary.endswith("No reference has changed. 999 references are in doubt."), summary

    def test_decimals_titles_stray_characters_and_lists_that_start_again(self):
        section = "{0}. Terms\n{0}.1 to pay. (a) Rent. (i) Base\n(ii). more\n\u200b(i) again\n(ii) more\n"
        summary, *entries = run("".join(section.format(number) for number in range(30_000)))
        assert summary.startswith("Checked 210,000 labeled paragraphs. No reference has changed. No "), summary
        assert [entry.split()[1] for entry in entries] == [str(line) for line in range(4, 150_000, 5)]
        assert all(entry.endswith("item one. Its label is out of order. It begins: again.") for entry in entries)

    def test_dashes_repeals_invisible_characters_and_great_leaps(self):
        section = ("§ {}–1--Audits\n(a)\u200b Pay.\n[(b) Repealed]\n(c) to (h) [Re\u00adpealed]\n(i) Keep.\n"
                   "(j) File any\n(tax) due.\n")
        entries = run("".join(section.format(number) for number in range(1, 25_001)))
        assert entries[0] == ("Checked 200,000 labeled paragraphs. 25,000 references have changed. "
                              "No reference is in doubt."), entries[0]
        assert all("dash one, paragraph i. The old aid said" in entry for entry in entries[1::2])
        assert [entry.partition("dash one, ")[2] for entry in entries[2::2]] == 25_000 * [
            "paragraph t a x. This assumes that 34 paragraphs are missing before it. It begins: due."
        ]

    def test_two_lists_of_attachments_take_turns(self):
        """It's the worst case for attachments, since each heading could be running text."""
        pair = "SCHEDULE {0}\n1. The rent\nEXHIBIT A-{0}\n1. The date\n"
        summary = run("EXHIBIT A\n" + "".join(map(pair.format, range(1, 101))), *HEADINGS)[0]
        assert summary.endswith("401 references have changed. No reference is in doubt."), summary


class ManySchedules(unittest.TestCase):
    """A table of contents, and then attachments with divisions, a wrapped cross-reference and a doubt in each."""

    @classmethod
    def setUpClass(cls):
        schedule = ("SCHEDULE {0}\nPART 1\nARTICLE I\n1. Rent\n(a) Pay as in\nSchedule 1.\n(b) Repair as in\n"
                    "Part 2.\n2. Term\nEXHIBIT A-{0}\n1. Date.\n")
        document = "Schedule 9\n" * 1000 + "EXHIBIT A\n" + "".join(map(schedule.format, range(1, 20_001)))
        cls.full = run(document, "--start", "1001", *HEADINGS)
        cls.brief = run(document, "--brief", "--start", "1001", *HEADINGS)

    def test_the_full_report(self):
        assert self.full[0] == ("Checked 220,001 labeled paragraphs. 180,001 references have changed. "
                                "40,000 references are in doubt."), self.full[0]
        assert self.full[-3:] == [
            "Line 220999 is in doubt. It could be schedule twenty thousand, part two, section two. Or it could be "
            "schedule twenty thousand, part one, article one, section two. The old aid said section two. "
            "It begins: Term.",
            "Line 221000 is exhibit A dash twenty thousand.",
            "Line 221001 is exhibit A dash twenty thousand, section one. The old aid said section one. "
            "It begins: Date.",
        ], self.full[-3:]

    def test_brief_counts_three_paragraphs_in_each_schedule_and_one_in_each_exhibit(self):
        notes = re.compile(r" Under it, (\d+) paragraphs? only adds? headings to what the old aid said\.")
        assert [int(count) for count in notes.findall("\n".join(self.brief))] == [3, 1] * 20_000

        routine = re.compile(r"Line \d+ is [^.]*, (section [^.]*)\. The old aid said \1\.")
        kept = [entry for entry in self.full if not routine.match(entry)]
        assert [notes.sub("", entry) for entry in self.brief] == kept
        assert len(self.full) - len(self.brief) == 80_000


unittest.main()
