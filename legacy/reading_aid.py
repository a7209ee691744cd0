"""The reading aid's older module. It finds a document's labels, and guesses each one's level.

The guess looks at one label at a time, so it always takes (i) for a Roman numeral. Leave that as
it is: the command compares its own answers with this guess, to say which references have changed.

A line's first label has one of the forms under "The forms of a label", below. Another can follow it
on its line in three ways, which are under "Later labels on a line".

Here a heading is always a declared word and its label, as in "SCHEDULE 1". "Section 4" is an ordinary
label, and the words that name a paragraph, such as the "Rent." of "4. Rent. (a) Pay", are its title.
"""

import re
import string
import unicodedata
from bisect import bisect_left, bisect_right
from typing import NamedTuple


class Heading(NamedTuple):
    word: str  # as declared, such as "schedule"
    written: str  # the word and its label, such as "SCHEDULE 1", spelled plainly as `label` is


class Paragraph(NamedTuple):
    label: str  # without its punctuation, such as "h" or "4A", with plain hyphens and nothing invisible
    is_bracketed: bool  # true for "(h)" and "h)", and false for "4." and "Section 4"
    text: str  # as written, from the label up to the next one
    heading: Heading | None = None
    label_end: int = 0  # where the label ends in the text, before its punctuation


# Characters.

_SPACE = r"[^\S\r\n]"
_LETTER = r"[^\W\d_]"
_CAPITALS = "".join(filter(str.isupper, map(chr, range(0x20000))))  # Unicode has none above that.
_INVISIBLES = "".join(  # Unicode has none in its other planes.
    c for c in map(chr, [*range(0x20000), *range(0xE0000, 0xE1000)]) if unicodedata.category(c) == "Cf"
)
_INVISIBLES += "".join(map(chr, range(0x13439, 0x13440)))  # These are newer than Python 3.11.
_QUOTES = "\"'“‘"

# How a label is spelled, without its punctuation.

# b, bb, bbb and so on. "bb*" is quicker to rule out than "b+".
_REPEATED_LETTER = "|".join(f"{letter}{letter}*" for letter in string.ascii_letters)

# A label, with any letters and numbers that insertions have added to it.
_NUMBER = r"[0-9]++(?:[A-Za-z]{0,2}[-.]?[0-9]++)*[A-Za-z]{0,2}"
_LETTERS = (
    rf"(?:(?:{_REPEATED_LETTER}|[ivx]+|[IVX]+)[A-Za-z]{{0,2}}|[ivxlcdm]+[A-Za-z]?|[IVXLCDM]+[A-Z]?)"
    rf"(?:[-.]?{_NUMBER})?"
)

# With nothing before it, a label mustn't look like the end of a sentence: "any)", "it.", "5.30pm."
# or the "pp." of "pp. 4".
_BARE_LABEL = (
    r"(?:[0-9]+[A-Za-z]{0,2}(?:[-.][0-9]+[A-Z]{0,2})*"
    rf"|(?!(?:pp|ss)\.\s+[0-9])(?:{_REPEATED_LETTER})"
    r"|(?:x[lc]?|[ivl])[ivx]*|(?:X[LC]?|[IVL])[IVX]*)"
)

_DECIMAL = r"[0-9]+[A-Z]{0,2}(?:\.[0-9]+[A-Z]{0,2})+"

# After a declared word, letters are never inserted after letters, as in "SCHEDULE OF RATES".
_NUMERAL = r"(?=[IVXLCDM])M*+(?:CM|CD|D?C{0,3})(?:XC|XL|L?X{0,3})(?:IX|IV|V?I{0,3})"
_HEADING_LABEL = rf"{_NUMBER}|(?:[A-Z]|{_NUMERAL})(?:[-.]?{_NUMBER})?"

# The forms of a label.
#
# Each has a group, named for the form, that holds the label's spelling. No group may close after that
# one, since `match.lastgroup` is how the code tells which form a pattern has matched.

# A title or the line's end. It tells "Section 4 Rent" from "Section 4 of the Act", and "4.1 Rent" from
# "4.1 million".
_TITLE_START = rf"(?:[{_CAPITALS}{_QUOTES}\[(]|[ai][.)]\s)"
_BEFORE_TITLE = (
    rf"(?=\.?{_SPACE}*(?:[\r\n]|\Z)|\.?{_SPACE}+{_TITLE_START}|\.\s|\.?{_SPACE}*[:–—]|{_SPACE}+-)"
)
_BEFORE_DOT = r"(?=\.(?:[\s(–—]|\Z))"

_PAIRED = rf"\((?P<paired>{_NUMBER}|{_LETTERS})\)"  # (h)
_CLOSED = rf"(?P<closed>{_BARE_LABEL})\)"  # h)
_BRACKETED_FORMS = {"paired", "closed"}

# A line's first label has the first of these that matches, or else is a heading.
_FIRST_FORMS = [
    _PAIRED,
    _CLOSED,
    rf"(?:Section|SECTION|Sec\.|SEC\.|§){_SPACE}*(?P<section>{_NUMBER}){_BEFORE_TITLE}",  # § 4 Rent
    rf"(?P<titled_decimal>{_DECIMAL}){_BEFORE_TITLE}",  # 4.1 Rent
    rf"(?P<untitled_decimal>{_DECIMAL})(?={_SPACE})",  # 4.1 to pay
    rf"(?P<dotted>{_BARE_LABEL}){_BEFORE_DOT}",  # h.
]


def _heading_form(written_words):  # SCHEDULE 1
    word = "|".join(map(re.escape, written_words))
    return rf"(?P<word>{word}){_SPACE}++(?P<heading>{_HEADING_LABEL}){_BEFORE_TITLE}"


# Later labels on a line.
#
# Each pattern starts where the label before ends. Its `gap` is the rest of that label's paragraph.

# "4. (a)(i)". Only a. and i. count before a dot here. The rest are often wording, as in "(a) A. Smith"
# or "(b) 30."
_PUNCTUATION = rf"(?:[.–—-]|{_SPACE})*"
_STRAIGHT_AFTER = re.compile(
    rf"(?P<gap>{_PUNCTUATION})(?:{_PAIRED}|{_CLOSED}|(?P<dotted>[ai]){_BEFORE_DOT})"
)

# "(b) to (h) [Repealed]". Without its last word, that's more likely a cross-reference.
_REST_OF_REPEAL = re.compile(
    rf"(?P<gap>{_SPACE}*+(?:,|and|to|through){_SPACE}*+){_PAIRED}"
    rf"(?={_PUNCTUATION}(?:[(\[]{_SPACE}*)?(?ai:repealed|revoked|reserved|omitted|deleted)(?![^\W_]))"
)

# "4. Rent. (a) Pay". A list can start after a title's first full stop. The dot of "4." isn't that stop,
# and an unusual line break isn't a space after it.
_AFTER_TITLE = re.compile(
    r"(?P<gap>\.?+[^.\r\n]++\.[^\S\n-\r\x1c-\x1e\x85\u2028\u2029]*)\((?P<paired>[aiAI1])\)"
)
_SPACES_AND_CAPITAL = re.compile(rf"{_SPACE}*+(?P<capital_or_quote>[{_CAPITALS}{_QUOTES}])?")

# What may come straight after a label's closing bracket.

_AFTER_ANY_BRACKET = re.compile(rf"[\s(\[–—-]|[{_CAPITALS}]|\Z")
_STOP_AND_TEXT = re.compile(rf"\.{_SPACE}++\S")  # as in "(b). Repair"
_QUOTES_AND_CURRENCIES = _QUOTES + "£$€"
_PREFIXES = {"re", "un", "in", "de", "co", "non", "pre", "sub"}  # as in "(sub)contractor"
_PREFIXES |= {prefix.capitalize() for prefix in _PREFIXES}
_SHE_OR_HE = re.compile(r"[sS]\)he(?![^\W_])")

# Dashes. src/dashes.stet says why the rest of the program sorts them differently.

_PLAIN_DASHES = {
    "\N{HYPHEN}": "-",
    "\N{NON-BREAKING HYPHEN}": "-",
    "\N{FIGURE DASH}": "-",
    "\N{HORIZONTAL BAR}": "—",
}

# Plain text writes a dash as two hyphens. One may join an insertion, as in "Schedule 1-A" or
# "Part 2-III", so it's only a dash before a bracket or a title's first word.
_HYPHEN_AS_DASH = re.compile(rf"-(?=[-(]|(?!{_NUMERAL}(?!{_LETTER}))[{_CAPITALS}]{_LETTER}{{2}})")
_EN_DASH_AS_HYPHEN = re.compile(r"–(?<=[0-9A-Za-z]–)(?=[0-9])")  # as in "§ 78j–1"


class _Label:
    """The label in a match of one of the forms."""

    __slots__ = ["start", "end", "spelling", "is_bracketed", "heading"]

    def __init__(self, match, start, heading=None):
        form = match.lastgroup
        self.start = start  # where its paragraph starts
        self.end = match.end(form)  # where its spelling ends, before its punctuation
        self.spelling = match[form]
        self.is_bracketed = form in _BRACKETED_FORMS
        self.heading = heading


class _Visible:
    """A document's text without its invisible characters, and the way back to its positions."""

    def __init__(self, document):
        self.text = document
        self._runs = []  # where each run of them was taken out of that text
        self._removed = [0]  # how many had gone before each run, and after the last

        # A pattern for all of them would take several times as long as finding the labels.
        if present := "".join(c for c in _INVISIBLES if c in document):
            runs = re.compile(f"[{present}][{present}]*")
            self.text = runs.sub("", document)
            for run in runs.finditer(document):
                self._runs.append(run.start() - self._removed[-1])
                self._removed.append(self._removed[-1] + len(run[0]))

    def in_document(self, label):
        label.start, label.end = self._position(label.start), self._position(label.end)
        return label

    def _position(self, at):
        """Invisible characters there go with what's before them, unless they start a line."""
        starts_line = at == 0 or self.text[at - 1] in "\r\n"
        return at + self._removed[(bisect_left if starts_line else bisect_right)(self._runs, at)]


def _with_plain_dashes(document):
    """Writes each as the hyphen, en dash or em dash that it counts as, and moves no character."""
    for dash, plain in _PLAIN_DASHES.items():
        document = document.replace(dash, plain)
    return _HYPHEN_AS_DASH.sub("—", _EN_DASH_AS_HYPHEN.sub("-", document))


def _stands_apart(text, match):
    """Tells a label in brackets from prose such as "(s)he", by what comes straight after it."""
    form = match.lastgroup
    if form not in _BRACKETED_FORMS or _AFTER_ANY_BRACKET.match(text, match.end()):
        return True

    # The wording may follow a pair of brackets with no space, unless they're part of its first word.
    after = text[match.end()]
    if form != "paired" or _SHE_OR_HE.match(text, match.start(form)):
        return False
    if match[form] in _PREFIXES and after.islower():
        return False
    if after == ".":
        return bool(_STOP_AND_TEXT.match(text, match.end()))
    return after.isalpha() or after.isdecimal() or after in _QUOTES_AND_CURRENCIES


def _rest_of_repeal(text, previous):
    match = previous.lastgroup == "paired" and _REST_OF_REPEAL.match(text, previous.end())
    return match if match and _stands_apart(text, match) else None


def _is_label(text, match):
    """Before a comma, a label only counts in a repeal. So "(a), and" is prose."""
    if _stands_apart(text, match):
        return True
    return text[match.end()] == "," and bool(_rest_of_repeal(text, match))


def _label_straight_after(text, previous):
    match = _STRAIGHT_AFTER.match(text, previous.end())
    return match if match and _is_label(text, match) else None


def _label_after_title(text, previous):
    """Tells "Rent. (a) Pay" and "Rent. (a) (i) pay" from "See para. (a) above" and "paras. (a)-(c)"."""
    match = _AFTER_TITLE.match(text, previous.end())
    if not match:
        return None
    spaces = _SPACES_AND_CAPITAL.match(text, match.end())
    if spaces["capital_or_quote"]:
        return match
    following = _label_straight_after(text, match)
    return match if following and following.end("gap") == spaces.end() else None


def _line_openings(text, written_words):
    """Finds what could be each line's first label."""
    forms = _FIRST_FORMS + [_heading_form(written_words)] if written_words else _FIRST_FORMS
    return re.finditer(rf"(?:\A|(?<=[\r\n])){_SPACE}*+\[?(?:{'|'.join(forms)})", text)


def _find_labels(text, heading_words):
    """Yields each label, in order. `text` has plain dashes, and nothing invisible."""
    words = {written: word for word in heading_words for written in [word.capitalize(), word.upper()]}
    section = None  # the latest number without brackets, up to its first point
    for match in _line_openings(text, words):
        if not _is_label(text, match):
            continue
        form, heading = match.lastgroup, None
        if form == "heading":
            heading = Heading(words[match["word"]], text[match.start("word") : match.end()])
        elif form not in _BRACKETED_FORMS and match[form][0].isdigit():
            # In section 3, "3.1 to pay" is a clause, and "4.5 per cent" is text.
            whole = match[form].partition(".")[0]
            if form == "untitled_decimal" and whole != section:
                continue
            section = whole
        yield _Label(match, match.start(), heading)

        while match := (
            _label_straight_after(text, match)
            or _rest_of_repeal(text, match)
            or _label_after_title(text, match)
        ):
            yield _Label(match, match.end("gap"))


def extract_paragraphs(document, heading_words=()):
    """Returns the text before the first label, and the labeled paragraphs."""
    visible = _Visible(document)
    labels = _find_labels(_with_plain_dashes(visible.text), heading_words)
    if visible.text != document:
        labels = map(visible.in_document, labels)

    # They're taken one at a time, since keeping them all slows Python's garbage collector.
    label = next(labels, None)
    preamble, paragraphs = document[: label.start if label else None], []
    while label:
        following = next(labels, None)
        text = document[label.start : following.start if following else None]
        label_end = label.end - label.start
        paragraphs.append(Paragraph(label.spelling, label.is_bracketed, text, label.heading, label_end))
        label = following
    return preamble, paragraphs


_LOOKS_ROMAN = re.compile(r"[ivx]+[a-z]?(?:[-.]?[0-9]+)?")


def _possible_styles(paragraph):
    """Returns the first label of each kind of list that this one could be in, best guess first."""
    label = paragraph.label
    if label[0].isdigit():
        firsts = ["1"]
    elif _LOOKS_ROMAN.fullmatch(label.lower()):
        firsts = ["i", "a"]
    else:
        firsts = ["a", "i"] if set(label.lower()) <= set("ivxlcdm") else ["a"]
    if label[0].isupper():
        firsts = [first.upper() for first in firsts]
    return [f"({first})" if paragraph.is_bracketed else f"{first}." for first in firsts]


def guess_level(paragraph, styles):
    """Returns a position in `styles`, a list such as ["1.", "(a)", "(i)"], or None if none suits."""
    if paragraph.heading:  # The old aid knows none.
        return None
    for style in _possible_styles(paragraph):
        if style in styles:
            return styles.index(style)
    return None
