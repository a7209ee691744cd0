# Which Paragraph Is This

A reading aid announces references such as "section four, paragraph h, item one". Its older Python
module, legacy/reading_aid.py, always takes (i) for a Roman numeral. This command keeps that module
for finding the labels, and works out their levels from the whole sequence, allowing for inserted
and deleted paragraphs. It says which references change, and which are in doubt, in plain sentences.

## Running it
Build it with `stet build`, which needs Python 3.11 and a C compiler. Keep the folder
tmp/main.foreign beside the program.

    printf '4. Duties\n(h) Insure.\n(i) Pay rent.\n(j) Repair.\n5. Rights\n(h) Enter.\n(i) Inspect.\n' > tmp/lease.txt
    tmp/main tmp/lease.txt

That prints:

    Checked 7 labeled paragraphs. 1 reference has changed. 1 reference is in doubt.
    Line 3 is section four, paragraph i. The old aid said section four, paragraph h, item one. It begins: Pay rent.
    Line 7 is in doubt. It could be section five, paragraph i. Or it could be section five, paragraph h, item one. The old aid said section five, paragraph h, item one. It begins: Inspect.

The document is UTF-8 text. With no file, it's read from standard input. A label in a pair of brackets
needs no space after it, as in "(i)pay rent", though words such as "(s)he" and "(Sub)let" stay text.

- `--all` reads out the whole document as written, with each paragraph's reference before it.
- `--scheme 'section 1., subsection (1), paragraph (a), item (i)'` declares the levels, outermost
  first. Each has a name and its first label, which is 1, a, A, i or I, in brackets or before a dot.
  The default is `section 1., paragraph (a), item (i)`.
- `--attachments 'schedule 1, exhibit A'` and `--divisions 'part 1, article I'` declare headings, so
  that you hear "schedule one, part two, section three". Each has one word of letters and its first
  label, which is 1, A or I. The word can't be "section", a level's name, or declared twice.
- `--brief` counts the paragraphs that only add headings to what the old aid said, instead of listing
  them. See Headings, below.
- `--start 40` finds no labels before line 40. Use it to pass a table of contents, whose "Schedule 2"
  would otherwise put the whole lease inside that schedule. `--all` still reads those lines out, and
  line numbers still count from the top.
- `--extra-deletions 1` is more cautious. It also counts the readings that need one more deleted
  paragraph than the best does.

It exits with 0 after a report, even one with doubts. It exits with 1 if the Python module altered
the text, 2 for a bad option or a document that can't be read, and 3 if output was lost.

## Which readings fit
A reading gives every label a level, or takes a wrapped line's labels as text. It fits if no other
has fewer labels out of order, or has as many and needs fewer missing paragraphs. So in h, i, j the i
is a letter, in h, i, ii it's a numeral, and in h, i alone it's in doubt. NOTES.md has the details.

Be warned that (g) then (i), at a section's end, is read as item one, with no doubt announced. It
could be paragraph i with h deleted, and `--extra-deletions 1` says so.

A list that goes back to its first label (1, a or i, in either case) from a later one is weighed as
one missing paragraph, instead of as a label out of order. So if two definitions under (a) each have
(i) and (ii), the second (i) is item one again. You still hear that its label is out of order.

A paragraph or heading with twenty or more paragraphs missing before it gets an entry, though the summary
doesn't count it. Such a great leap is often a wrapped "(tax) due" or "2019.", which is still read as a
label and takes the paragraphs after it. A gap alone doesn't list the document's first label, since an
excerpt can start anywhere.

## Finding the labels
A decimal that starts a line, with a space after it, is a label whatever follows, if its part before
the first point is that of the nearest earlier number label without brackets. So "3.1 to pay the
rent" is a clause after 3 or 3.4, and "4.5 per cent" there is text. This is a guess: "3.5 per cent"
in section 3 is taken for a label.

A list can start after a title, as in "4. Rent. (a) Pay". After the title's first full stop, (a),
(i), (1), (A) or (I) is a label if a capital, an opening quotation mark or another label comes next.
It's one of the labels that open that line, and more can follow it.

A label in a pair of brackets may have a full stop after it, as in "(b). Repair". Invisible formatting
characters, such as a zero-width space, change no reference, doubt or warning, wherever they are in the
document. The text keeps them.

Any hyphen can be part of a label, and so can an en dash before a digit, as in "§ 78j–1". This is a
guess: "Section 2–3 Months' Notice" is section two dash three. Two hyphens are a dash, and so is one
before a round bracket or a capitalized word of three or more letters that isn't a numeral. So "2.-(1)"
and "Section 2-Term" are found, while "Schedule 1-A" and "Section 2-In Default" stay text.

A square bracket may come straight before a line's first label or heading, as in "[(h) Repealed]". In
"(b) to (h) [Repealed]" both labels count, as in "(b)-(h)", and those between them are missing. They can
be joined by a comma, "and", "to" or "through", and the next word on the line has to be Repealed, Revoked,
Reserved, Omitted or Deleted. In "(a) to (c) above", only (a) is a label.

A label that looks like ordinary wording is passed over without a warning, and the paragraphs inside
it get the wrong reference. With `--all`, you can hear that it has no announcement. These stay text:
- "3.1 to pay" where that nearest number isn't a 3, even if it's just a wrapped "7." in section 3
- any other label after words on its line, as in "4. Rent. (a) pay" or "4. Rent: (a) Pay"
- "(b)." with no space and visible text after it on its line
- "ha)", the A of "4. A. Rent", and "§ 1395aaa.", which adds three letters
- "2.Term", "1.1(a) Insure", "(e): Pay", "(b)* Pay" and "Section 2 «Term»"
- "[F1(aa) Insure", "[(h)]" and "[Section 4]", and the (a) of "4. [(a) Repealed]"
- "(a), (b), (c) Repealed", and the (h) of "(b) TO (h) REPEALED"
- a label after an unusual line break, such as U+2028 or a form feed, since only LF and CR end a line

## Headings
A heading starts a line. It's a declared word, written like Schedule or SCHEDULE, then spaces and a
number, capital letter or capital Roman numeral, perhaps with an insertion, as in 1A, 2.1 or A-1. What
may follow is as for "Section 4".

An attachment closes everything, and lasts until the next one. Each word keeps its own list, so
Schedule 1, Exhibit A, Schedule 2 has no gap. Divisions nest in the declared order, inside any
attachment. Numbering often runs on through them. So inside a division, a list of inner divisions, or
of digits at the scheme's outermost level, may start anywhere with nothing missing.

The old aid knows no headings, so each heading, and each paragraph under it, is reported. A heading
of the wrong kind, such as Schedule B under `schedule 1`, is announced as outside the scheme. It
closes nothing, so the paragraphs after it are still said to be in the schedule before.

`--brief` drops the entry of each paragraph whose reference is just its headings and then exactly what
the old aid said, even after a small gap. The nearest earlier heading that has a reference counts it, so
a schedule doesn't count what its parts count:

    Line 3 is schedule one. Under it, 3 paragraphs only add headings to what the old aid said. It begins: THE PREMISES.

You still hear each heading, each doubt, each great leap, and each label that is or may be out of order.
The summary stays the same. With `--all`, or where no heading is found, `--brief` changes nothing.

These headings stay text, without a warning, and the paragraphs under them get the wrong reference:
- a word that isn't declared, is written another way ("schedule 1", "Schedules 1", "Sch. 1"), or isn't
  first on its line ("THE SCHEDULE 1", the Part of "Schedule 1 Part 2")
- no label, or another kind: "SCHEDULE", "FIRST SCHEDULE", "Part One", "Part ii", "Schedule No. 1",
  "Schedule1", or a label in brackets or quotation marks
- letters after letters, as in "SCHEDULE OF RATES", "EXHIBIT AA" and "PART IIA", or after a dash or
  point, as in "Schedule 1-A"
- a label before a small word or a comma, as in "Schedule 2 of the Act" and "Exhibit A to the Lease",
  or with a bracket straight after it, as in "Schedule 1(a)"
- a title that starts with a number, as in "SCHEDULE 1 2027 PREMISES"
- a word declared with the Turkish İ, as in "LİSTE", or one whose capitals drop an accent, as "ΜΕΡΟΣ" does
  under `μέρος 1`
- a word whose accent is a separate character, as it can be in "APÉNDICE". A declared word with such a
  mark is refused, and so are most words in Hindi and Tamil.

## Wrapped lines
A sentence can wrap just before something that looks like a label, as in "added under section" and
then "7. This requirement". A line may be running text when the line directly before it, ignoring
trailing spaces, ends with:
- §, or the whole word section, subsection, paragraph, subparagraph, clause, subclause, item or
  article, a level's name in the scheme, or a heading's declared word. Any case counts, and so does
  an added s.
- the last word of this line's first label, if that's digits in brackets: "five" before (45).
- a comma, or a word wholly in small letters, if this line starts with a heading: "set out in" before
  "Schedule 1."

A hyphen separates words. Other punctuation after the word, or a blank line between, rules it out.

Such a line has one more reading, in which all the labels that open it are just text. That needs
nothing missing or out of order, and is weighed with the other readings. If only it fits, you hear
"Line 4 is part of the sentence before it." If a reference fits too, you hear both, as a doubt. So a
real (a) under the title "Savings Clause" stays a paragraph when (b) follows. But a real label on
such a line is announced as text if that needs fewer missing paragraphs, as for a last (c) after (a).

Other wrapped lines are still taken for labels, such as "(b) above" after "paragraphs (a) and".

The rule for headings is a guess, and can be wrong both ways. A wrapped "Schedule 1." after "the Lease"
or "as follows:", or after a blank line, is taken for a real heading with no doubt announced, and moves
the paragraphs after it. A real heading straight after a line such as "Form of notice" is announced as
text if that needs fewer missing paragraphs, as a last Schedule 3 after Schedule 1 can. A blank line
before a real heading settles it.

## Other limits
Each of these can give a wrong reference with no doubt announced.
- A wrapped label with fewer than twenty paragraphs missing before it gets no entry for that, as with
  "3.5 per cent" in section 3.
- A repeated (i) or (v) may be read as a letter after a gap, and not called out of order. In (a), (i), (i),
  (ii), the first (i) is paragraph i.
- Quoted provisions, as in an amending act, are taken for the document's own, and one that starts with a
  quotation mark is missed.
- Attachments don't nest, so an exhibit's own Schedule 1 is just "schedule one".
- `--brief` makes a wrong heading harder to notice, since all that it moves may just be counted.
- A repeated option replaces the earlier one in silence, so give all the attachments in one.
- A scheme can't tell "i)" from "(i)", or "1)" from "(1)".
- If two levels are written the same way and the document skips one, the wrong one may be chosen. Under
  `clause 1., subclause 1., paragraph (a)`, clauses that only have paragraphs are called subclauses.

## How sure it is
The proofs start from the labels that were found, and show that the answers follow the rules above.
They can't show that a label wasn't missed, or that a reading that fits is what the author meant.
They hold for any document and scheme, on a run that finishes. A large one can run out of memory.

### Proved
Weighing a label:
- A label is tried at every level whose labels are written that way, and at no other. A heading is
  tried only at its word's level.
- What's missing or out of order, and when a rare meaning counts, follow the rules in NOTES.md, as
  src/step_rules.stet states them.
- Within one list, a repeated label is out of order, and each skipped number is one missing paragraph.
  But a repeat that can be read at another level, as in (a), (i), (i), may get no warning.
- There's no gap in h, ha, hb, i, or in 0, 1, 1.0, 1.1, 1A. But 1.2 after 1A is out of order.
- A list that starts again is weighed as one missing paragraph.
- An attachment is weighed against the latest one with the same word, whatever came between them.
- A skipped level of headings is never a gap. Outside a division, a list that starts late, as at 3,
  always has a gap.
- A label is only taken as text on a line that may be running text, and then so are all that line's
  labels. They open and close no paragraph, and count nothing as missing or out of order.

The references:
- Some reading always fits. A label in the scheme gets every reference that a fitting reading gives it,
  and no other. So if exactly one reading fits, it's the one chosen. None that fits is dropped to save
  memory.
- If a heading fits both as a heading and as text, each paragraph that it would move gets both references.
- A reference names just the paragraph and those that it's still inside, from the outermost in, each by
  its level's name and its label.
- From an attachment's heading to the next attachment, every reference starts with it, and names nothing
  from before it. Only another heading closes a division.

What you hear about a label:
- If it has several references, you hear "in doubt", and all of them.
- If it isn't in the scheme, you hear that. Otherwise you hear that it is, or could be, part of the
  sentence before it just when a fitting reading takes it as text.
- You hear "is out of order" when every fitting reading has it so, and "may be" when only some do.
  Where a fitting reading starts a list again, you hear one of those, and nothing about a gap.
- Any gap that you hear of is the smallest that a fitting reading has there. A gap of twenty or more puts any
  label but the first in the report, even with `--brief`.
- You hear the old aid's reference if it gave one, unless that's the only thing that the label can be,
  the label isn't in the scheme, or `--brief` drops the entry. It comes from the old aid's guesses alone.

The report:
- Without `--brief`, it leaves out just the paragraphs that are in order, make no great leap, can't be
  text, and have one reference, which is the old aid's. The rest come once each, in the document's order.
  The summary counts all but those listed for a leap alone, and no heading has a count.
- `--brief` also drops each paragraph that's in order, makes no great leap, can't be text, and has one
  reference, if that's its heading's reference followed by the old aid's. Its heading is the nearest
  earlier one that has a reference. No heading is dropped.
- Each entry that's dropped is counted once, at that heading, and nothing else is. The summary and the
  other entries stay the same, but for those counts.
- `--all` gives every paragraph's text unchanged and in order, each after its announcement.
- If the command succeeds in making a report, it has printed all of it.

### Checked on every run
The pieces that the Python module returns add up to exactly the document.

### Only tested
The proofs take these as given:
- reading the document, the options, the scheme and the declared headings
- finding the labels and headings, whatever their dashes and in repeals too, skipping the lines before
  `--start`, and finding the lines that may be running text
- what each label can mean: its number, what was added to it, its words, whether it's rare, and which
  meaning comes first
- the level that the old aid guesses, that it guesses none for a heading, and how it spells a label
  that it can't read
- line numbers

These are only tested too:
- that invisible characters change nothing
- that leases with many wrapped mentions are quick. The memory in Size, below, was measured by hand.
- the words after "It begins", the error messages and the exit codes
- that what `--brief` takes for a paragraph's headings is all of them, and nothing else
- that the answers without `--attachments`, `--divisions` and `--start` are as they were

The search, all that's found in a whole document, and what `--brief` drops and counts, are also
compared with a model that lists every reading, src/model.tests. It has inserted, rare, capital and
out-of-scheme labels, and headings, in five schemes, and its documents have at most eight labels.

## Size
With the default scheme, 200,000 paragraphs take about 2 seconds and 200 MB. A scheme that uses one
kind of label at several levels costs far more, and more again as its sections get longer. With the
seven levels of United States regulations, 20,000 paragraphs in ordinary sections take about 700 MB,
and 3,000 in just two sections take 1 GB. The cost there grows with the square of a list's length: 100
numbered paragraphs of five items each take 130 MB, and 400 take 2 GB.

Wrapped lines cost little, unless section after section starts on a line that may be running text.
The cost then grows with the square of that run, and 2,000 such sections in a row take about 600 MB.

Wrapped mentions of attachments usually cost little, however many words there are. A lease of 160
sections that each mention one of 40 attachments, in five words, takes about 0.2 seconds and 20 MB, also
with a few paragraphs deleted. These still cost a lot:
- Many different headings that may all be running text, where the cost grows with the square of their
  number. 1,000 schedules and 1,000 exhibits that take turns take 4 seconds and 1 GB.
- Wrapped mentions of divisions, which multiply with each other and with those of attachments. An act of
  1,000 sections that each mention a schedule, a part or a chapter takes 5 seconds and 1.9 GB.
- A label out of order that a wrapped mention such as "Schedule 1." could put right, though that
  schedule's real heading comes later. With a section's number repeated just there, that lease takes 15
  seconds and 2 GB in four words, and far more in five.
- A large `--extra-deletions`. That lease takes 400 MB with 50, and several gigabytes with 100.
- A table of contents that isn't passed by `--start`. One that lists a single attachment of each word
  takes that lease to 1 second and 200 MB, and each further word doubles that.
