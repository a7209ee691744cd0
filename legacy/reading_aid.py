"""The reading aid's older module. It finds a document's labels, and guesses each one's level.

The guess looks at one label at a time, so it always takes (i) for a Roman numeral. Leave that as
it is: the command compares its own answers with this guess, to say which references have changed.
"""

import re
import string
import unicodedata
from bisect import bisect_left, bisect_right
from typing import NamedTuple


class Heading(NamedTuple):
    word: str  # as declared, such as "schedule"
    written: str  # the word and its label, such as "SCHEDULE 1", spelled plainly as `label` is


class Paragraph(NamedTuple):
    label: str  # without its punctuation, such as "h" or "4A", with plain hyphens and nothing invisible
    is_bracketed: bool  # true for "(h)" and "h)", and false for "4." and "Section 4"
    text: str  # as written, from the label up to the next one
    heading: Heading | None = None
    label_end: int = 0  # where the label ends in the text, before its punctuation


_SPACE = r"[^\S\r\n]"
_CAPITALS = "".join(filter(str.isupper, map(chr, range(0x20000))))  # Unicode has none above that.
_INVISIBLES = "".join(  # Unicode has none in its other planes.
    c for c in map(chr, [*range(0x20000), *range(0xE0000, 0xE1000)]) if unicodedata.category(c) == "Cf"
)
_INVISIBLES += "".join(map(chr, range(0x13439, 0x13440)))  # These are newer than Python 3.11.
_QUOTES = "\"'“‘"

# b, bb, bbb and so on. "bb*" is quicker to rule out than "b+".
_REPEATED_LETTER = "|".join(f"{letter}{letter}*" for letter in string.ascii_letters)

# A label, with any letters and numbers that insertions have added to it.
_NUMBER = r"[0-9]++(?:[A-Za-z]{0,2}[-.]?[0-9]++)*[A-Za-z]{0,2}"
_LETTERS = (
    rf"(?:(?:{_REPEATED_LETTER}|[ivx]+|[IVX]+)[A-Za-z]{{0,2}}|[ivxlcdm]+[A-Za-z]?|[IVXLCDM]+[A-Z]?)"
    rf"(?:[-.]?{_NUMBER})?"
)

# With nothing before it, a label mustn't look like the end of a sentence: "any)", "it.", "5.30pm."
# or the "pp." of "pp. 4".
_BARE_LABEL = (
    r"(?:[0-9]+[A-Za-z]{0,2}(?:[-.][0-9]+[A-Z]{0,2})*"
    rf"|(?!(?:pp|ss)\.\s+[0-9])(?:{_REPEATED_LETTER})"
    r"|(?:x[lc]?|[ivl])[ivx]*|(?:X[LC]?|[IVL])[IVX]*)"
)

# After a declared word, letters are never inserted after letters, as in "SCHEDULE OF RATES".
_NUMERAL = r"(?=[IVXLCDM])M*+(?:CM|CD|D?C{0,3})(?:XC|XL|L?X{0,3})(?:IX|IV|V?I{0,3})"
_HEADING_LABEL = rf"{_NUMBER}|(?:[A-Z]|{_NUMERAL})(?:[-.]?{_NUMBER})?"

# Plain text writes a dash as two hyphens. One may join an insertion, as in "Schedule 1-A" or
# "Part 2-III", so it's only a dash before a bracket or a title's first word.
_LETTER = r"[^\W\d_]"
_HYPHEN_AS_DASH = re.compile(rf"-(?=[-(]|(?!{_NUMERAL}(?!{_LETTER}))[{_CAPITALS}]{_LETTER}{{2}})")
_EN_DASH_AS_HYPHEN = re.compile(r"–(?<=[0-9A-Za-z]–)(?=[0-9])")  # as in "§ 78j–1"

# What follows a heading. It tells "Section 4 Rent" from "Section 4 of the Act", and "4.1 Rent"
# from "4.1 million".
_TITLE_START = rf"(?:[{_CAPITALS}{_QUOTES}\[(]|[ai][.)]\s)"
_TITLE = (
    rf"(?=\.?{_SPACE}*(?:[\r\n]|\Z)|\.?{_SPACE}+{_TITLE_START}|\.\s|\.?{_SPACE}*[:–—]|{_SPACE}+-)"
)

_BRACKETED = rf"(?:(?P<open>\()|(?={_BARE_LABEL}\)))(?P<bracketed>{_NUMBER}|{_LETTERS})\)"
_DECIMAL = r"[0-9]+[A-Z]{0,2}(?:\.[0-9]+[A-Z]{0,2})+"
_DOT = r"(?=\.(?:[\s(–—]|\Z))"
_FIRST_LABEL = (
    rf"{_BRACKETED}"
    rf"|(?:Section|SECTION|Sec\.|SEC\.|§){_SPACE}*(?P<section>{_NUMBER}){_TITLE}"
    rf"|(?P<decimal>{_DECIMAL}){_TITLE}"
    rf"|(?P<untitled>{_DECIMAL})(?={_SPACE})"
    rf"|(?P<dotted>{_BARE_LABEL}){_DOT}"
)

# After another label, only a. and i. count before a dot. The rest are often wording, as in
# "(a) A. Smith" or "(b) 30."
_BETWEEN = rf"(?:[.–—-]|{_SPACE})*"
_NEXT_LABEL = re.compile(rf"{_BETWEEN}(?P<start>)(?:{_BRACKETED}|(?P<dotted>[ai]){_DOT})")

# The rest of "(b) to (h) [Repealed]". Without its last word, that's more likely a cross-reference.
_REST_OF_REPEAL = re.compile(
    rf"{_SPACE}*+(?:,|and|to|through){_SPACE}*+(?P<start>)(?=\(){_BRACKETED}"
    rf"(?={_BETWEEN}(?:[(\[]{_SPACE}*)?(?ai:repealed|revoked|reserved|omitted|deleted)(?![^\W_]))"
)

# A list can start after a heading's first full stop, as in "4. Rent. (a) Pay". The dot of "4." isn't
# that stop, and an unusual line break isn't a space after it.
_AFTER_HEADING = re.compile(
    r"\.?+[^.\r\n]++\.[^\S\n-\r\x1c-\x1e\x85\u2028\u2029]*(?P<start>)"
    rf"(?P<open>\()(?P<bracketed>[aiAI1])\)(?={_SPACE}*+(?P<wording>[{_CAPITALS}{_QUOTES}]?))"
)

_AFTER_ANY_BRACKET = re.compile(rf"[\s(\[–—-]|[{_CAPITALS}]|\Z")
_STOP_AND_TEXT = re.compile(rf"\.{_SPACE}++\S")  # as in "(b). Repair"
_QUOTES_AND_CURRENCIES = _QUOTES + "£$€"
_PREFIXES = {"re", "un", "in", "de", "co", "non", "pre", "sub"}  # as in "(sub)contractor"
_PREFIXES |= {prefix.capitalize() for prefix in _PREFIXES}
_SHE_OR_HE = re.compile(r"\([sS]\)he(?![^\W_])")


class _Visible:
    """A document's text without its invisible characters, and the way back to its positions."""

    def __init__(self, document):
        self.text = document
        self._runs = []  # where each run of them was taken out of that text
        self._removed = [0]  # how many had gone before each run, and after the last

        # A pattern for all of them would take several times as long as finding the labels.
        if present := "".join(c for c in _INVISIBLES if c in document):
            runs = re.compile(f"[{present}][{present}]*")
            self.text = runs.sub("", document)
            for run in runs.finditer(document):
                self._runs.append(run.start() - self._removed[-1])
                self._removed.append(self._removed[-1] + len(run[0]))

    def in_document(self, at):
        """Invisible characters there go with what's before them, unless they start a line."""
        starts_line = at == 0 or self.text[at - 1] in "\r\n"
        return at + self._removed[(bisect_left if starts_line else bisect_right)(self._runs, at)]


def _with_plain_dashes(document):
    """Writes each as the hyphen, en dash or em dash that it counts as, and moves no character."""
    for dash, plain in [("\u2010", "-"), ("\u2011", "-"), ("\u2012", "-"), ("\u2015", "—")]:
        document = document.replace(dash, plain)
    return _HYPHEN_AS_DASH.sub("—", _EN_DASH_AS_HYPHEN.sub("-", document))


def _is_label(document, match):
    """Tells a label in brackets from prose such as "(a), and", by what comes straight after it."""
    if not match["bracketed"] or _AFTER_ANY_BRACKET.match(document, match.end()):
        return True

    # The wording may follow a pair of brackets with no space, unless they're part of its first word.
    after = document[match.end()]
    if not match["open"] or _SHE_OR_HE.match(document, match.start("open")):
        return False
    if match["bracketed"] in _PREFIXES and after.islower():
        return False
    if after == ",":
        return bool(_rest_of_repeal(document, match))
    if after == ".":
        return bool(_STOP_AND_TEXT.match(document, match.end()))
    return after.isalpha() or after.isdecimal() or after in _QUOTES_AND_CURRENCIES


def _next_label(document, at):
    match = _NEXT_LABEL.match(document, at)
    return match if match and _is_label(document, match) else None


def _rest_of_repeal(document, first):
    match = first["open"] and _REST_OF_REPEAL.match(document, first.end())
    return match if match and _is_label(document, match) else None


def _label_after_heading(document, at):
    """Tells "Rent. (a) Pay" from "See para. (a) above", by what comes after the label."""
    match = _AFTER_HEADING.match(document, at)
    if not match or match["wording"]:
        return match
    following = _next_label(document, match.end())
    return match if following and following.start("start") == match.start("wording") else None


def _first_labels(document, spellings):
    """Finds what could be each line's first label. `spellings` are the words of headings."""
    label = _FIRST_LABEL
    if spellings:
        word = "|".join(map(re.escape, spellings))
        label += rf"|(?P<word>{word}){_SPACE}++(?P<heading>{_HEADING_LABEL}){_TITLE}"
    return re.finditer(rf"(?:\A|(?<=[\r\n])){_SPACE}*+\[?(?:{label})", document)


def _find_labels(document, heading_words):
    """Yields each label's start and end, its spelling, whether it's in brackets, and any heading."""
    words = {written: word for word in heading_words for written in [word.capitalize(), word.upper()]}
    section = None  # the latest number without brackets, up to its first point
    for match in _first_labels(document, words):
        if not _is_label(document, match):
            continue
        label, is_bracketed = match[match.lastgroup], match.lastgroup == "bracketed"
        heading = None
        if match.lastgroup == "heading":
            heading = Heading(words[match["word"]], document[match.start("word") : match.end()])
        elif not is_bracketed and label[0].isdigit():
            # In section 3, "3.1 to pay" is a clause, and "4.5 per cent" is text.
            whole = label.partition(".")[0]
            if match["untitled"] and whole != section:
                continue
            section = whole
        yield match.start(), match.end(match.lastgroup), label, is_bracketed, heading

        # A line can open with several labels, as "4. (a)(i) The tenant" does.
        while match := (
            _next_label(document, match.end())
            or _rest_of_repeal(document, match)
            or _label_after_heading(document, match.end())
        ):
            kind = "bracketed" if match["bracketed"] else "dotted"
            yield match.start("start"), match.end(kind), match[kind], kind == "bracketed", None


def extract_paragraphs(document, heading_words=()):
    """Returns the text before the first label, and the labeled paragraphs."""
    visible = _Visible(document)
    labels = list(_find_labels(_with_plain_dashes(visible.text), heading_words))
    if visible.text != document:
        moved = visible.in_document
        labels = [(moved(start), moved(end), *rest) for start, end, *rest in labels]
    starts = [start for start, *_ in labels] + [len(document)]
    paragraphs = [
        Paragraph(label, is_bracketed, document[start:end], heading, label_end - start)
        for (start, label_end, label, is_bracketed, heading), end in zip(labels, starts[1:])
    ]
    return document[: starts[0]], paragraphs


def _possible_styles(paragraph):
    """Returns the first label of each kind of list that this one could be in, best guess first."""
    label = paragraph.label
    if label[0].isdigit():
        firsts = ["1"]
    elif re.fullmatch(r"[ivx]+[a-z]?(?:[-.]?[0-9]+)?", label.lower()):
        firsts = ["i", "a"]
    else:
        firsts = ["a", "i"] if set(label.lower()) <= set("ivxlcdm") else ["a"]
    if label[0].isupper():
        firsts = [first.upper() for first in firsts]
    return [f"({first})" if paragraph.is_bracketed else f"{first}." for first in firsts]


def guess_level(paragraph, styles):
    """Returns a position in `styles`, a list such as ["1.", "(a)", "(i)"], or None if none suits."""
    if paragraph.heading:  # The old aid knows none.
        return None
    for style in _possible_styles(paragraph):
        if style in styles:
            return styles.index(style)
    return None
