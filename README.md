# Which Paragraph Is This

This command is for a lawyer who listens to legal documents with a screen reader. A label such as (i)
doesn't tell a listener where they are, so their reading aid announces the full reference, such as
"section four, paragraph h, item one".

That aid, which is called **the old aid** here and in the reports, looks at one label at a time. It
always takes (i) for the Roman numeral one, even where it's the letter between (h) and (j). This command
uses the old aid's Python module to find the labels, and then works out their levels from the whole
sequence. It says in plain sentences which references the old aid got wrong, and which are in doubt.

It can still give a wrong reference with no warning, so read [Limits](#limits) before you rely on it.

## Running it
You need Stet, Python 3.11 and a C compiler. Run these commands in this folder:

    stet build
    printf '4. Duties\n(h) Insure.\n(i) Pay rent.\n(j) Repair.\n5. Rights\n(h) Enter.\n(i) Inspect.\n' > tmp/lease.txt
    tmp/main tmp/lease.txt

The last one prints:

    Checked 7 labeled paragraphs. 1 reference has changed. 1 reference is in doubt.
    Line 3 is section four, paragraph i. The old aid said section four, paragraph h, item one. It begins: Pay rent.
    Line 7 is in doubt. It could be section five, paragraph i. Or it could be section five, paragraph h, item one. The old aid said section five, paragraph h, item one. It begins: Inspect.

The first (i) is a letter, because (j) follows it. Nothing settles the second, so you hear both choices.

The document has to be UTF-8 text. If you name no file, it's read from standard input. If you move the
program, keep the folder tmp/main.foreign beside it.

The command exits with 0 after a report, even one with doubts. It exits with 1 if the Python module
altered the text, 2 for a bad option or a document that can't be read, and 3 if output was lost.

### Options
- `--all` reads out the whole document as written, with each paragraph's reference before it.
- `--scheme 'section 1., subsection (1), paragraph (a), item (i)'` declares the levels, outermost
  first. Each has a name and its first label, which is 1, a, A, i or I, in brackets or before a dot.
  The default is `section 1., paragraph (a), item (i)`.
- `--attachments 'schedule 1, exhibit A'` and `--divisions 'part 1, article I'` declare headings, so
  that you hear "schedule one, part two, section three". Each has one word of letters and its first
  label, which is 1, A or I. An attachment closes everything, and lasts until the next one. Divisions
  nest inside it, in the declared order. The old aid knows no headings, so each heading is reported, and
  so is each paragraph under it.
- `--brief` shortens that report. It leaves out each paragraph that only adds its headings to what the
  old aid said, and gives a count of them at the nearest earlier heading. You still hear each heading,
  each doubt, each great leap (see below), and each label that is or may be out of order. The summary
  stays the same, and with `--all` this option changes nothing.
- `--start 40` finds no labels before line 40, so you can pass a table of contents. `--all` still reads
  those lines out, and line numbers still count from the top.
- `--extra-deletions 1` is more cautious. It also counts the readings that need one more deleted
  paragraph than the best does. The default is 0.

### How it decides
A *reading* gives every label a level, allowing for inserted and deleted paragraphs. It *fits* if no
other has fewer labels out of order, or has as many and needs fewer missing paragraphs. If the readings
that fit give a label different references, it's in doubt.

A sentence can wrap just before something that looks like a label, as in "under section" and then "7.
This". After such words a reading may take the line as running text, and you may hear that it "is part of
the sentence before it".

You also hear of each label that's out of order or isn't in the scheme, and of each *great leap*. That's
a label with twenty or more paragraphs missing before it in every fitting reading, and it's often just a
wrapped "(tax) due" or "2019.". The document's first label is never one, since an excerpt can start
anywhere. The summary doesn't count leaps.

[NOTES.md](NOTES.md) has the finer rules, such as exactly what counts as a label.

## What is proved, and what is only tested
The proofs start from the labels that were found, and hold for any document and scheme, on a run that
finishes. They can't show that no label was missed, or that a reading that fits is what the author meant.

### Proved
These are proved of the references:
- Some reading always fits. A label in the scheme gets every reference that a fitting reading gives it,
  and no other. So if exactly one reading fits, it's chosen, and none that fits is dropped to save memory.
- A label is tried at every level whose labels are written that way, and at no other. A heading is tried
  only at its word's level.
- What counts as missing or out of order follows the rules in NOTES.md, as src/step_rules.stet states
  them. Within one list, a repeated label is out of order, each skipped number is one missing paragraph,
  and h, ha, hb, i has no gap.
- A label is only taken as text on a line that may be running text, and then so are all that line's
  labels. They open and close no paragraph.
- A reference names just the paragraph and those that it's still inside, from the outermost in. From an
  attachment's heading to the next attachment, every reference starts with it, and names nothing from
  before it. Only another heading closes a division.

These are proved of what you hear about a label:
- If it has several references, you hear "in doubt", and all of them.
- If it isn't in the scheme, you hear that. Otherwise you hear that it is, or could be, part of the
  sentence before it just when a fitting reading takes it as text.
- You hear "is out of order" when every fitting reading has it so, and "may be" when only some do.
  Where a fitting reading starts a list again, you hear one of those, and nothing about a gap.
- Any gap that you hear of is the smallest that a fitting reading has there.
- You hear the old aid's reference if it gave one, unless that's the only thing that the label can be,
  the label isn't in the scheme, or `--brief` drops the entry. It comes from the old aid's guesses alone.

These are proved of the report:
- Without `--brief`, it leaves out just the paragraphs that are in order, make no great leap, can't be
  text, and have one reference, which is the old aid's. The rest come once each, in the document's order.
  The summary counts all but those listed for a leap alone.
- `--brief` also drops each paragraph that's in order, makes no great leap, can't be text, and has one
  reference, if that's its heading's reference followed by the old aid's. It drops no heading. Each dropped
  entry is counted once, and nothing else is. The summary and the other entries stay the same, but for
  those counts.
- `--all` gives every paragraph's text unchanged and in order, each after its announcement.
- If the command succeeds in making a report, it has printed all of it.

### Checked on every run
The pieces that the Python module returns have to add up to exactly the document.

### Only tested
- Reading the document, the options, the scheme and the declared headings is only tested.
- So is finding the labels, the headings, the lines that may be running text, and the line numbers. That
  includes dashes, repeals and `--start`, and the rule that invisible characters change nothing.
- So is what each label can mean: its number, its insertions, its words, whether it's rare, and which
  meaning comes first.
- So are the level that the old aid guesses, that it guesses none for a heading, and how it spells a label
  that it can't read.
- So are the words after "It begins", the error messages and the exit codes.
- It's only tested that the heading's reference which `--brief` goes by names all of a paragraph's
  headings, and nothing else.
- Speed is tested on large documents. The memory in Limits was measured by hand.

Tests also compare the answers with a slow model that lists every reading, in five schemes. Its documents
have at most eight labels.

## Limits
In each list, those that you're likeliest to meet come first.

### A wrong reference, with no doubt announced
- An (i) after (g), at a section's end, is read as item one. It could be paragraph i with h deleted, and
  `--extra-deletions 1` says so.
- A table of contents is read as part of the document, unless `--start` passes it. Its "Schedule 2" can
  put a whole lease inside that schedule.
- Some wrapped lines are still taken for labels, such as "(b) above" after "paragraphs (a) and", or "3.5
  per cent" in section 3. Such a label takes the paragraphs after it, and its gap only gets an entry if
  it's a great leap.
- A wrapped "Schedule 1." is taken for a real heading after "the Lease", "as follows:" or a blank line,
  and moves the paragraphs after it. `--brief` makes that harder to notice, since all that it moves may
  just be counted.
- A real label or heading on a line that may be running text is announced as text, if that needs fewer
  missing paragraphs. That can happen to a last (c) after (a), or to a last Schedule 3 after Schedule 1
  under the line "Form of notice". A blank line before it settles that.
- Quoted provisions, as in an amending act, are taken for the document's own, and one that starts with a
  quotation mark is missed.
- A repeated (i) or (v) may be read as a letter after a gap, and not called out of order. In (a), (i), (i),
  (ii), the first (i) is paragraph i.
- Attachments don't nest, so an exhibit's own Schedule 1 is just "schedule one".
- A heading of the wrong kind, such as Schedule B under `schedule 1`, is announced as outside the scheme.
  But it closes nothing, so the paragraphs after it are still said to be in the schedule before.
- A repeated option replaces the earlier one in silence, so give all the attachments in one.
- A scheme can't tell "i)" from "(i)", or "1)" from "(1)".
- If two levels are written the same way and the document skips one, the wrong one may be chosen. Under
  `clause 1., subclause 1., paragraph (a)`, clauses that only have paragraphs are called subclauses.
- Dashes are read by a guess, so "Section 2–3 Months' Notice" is section two dash three.

### Labels and headings that are missed
One that looks like ordinary wording is passed over without a warning, and the paragraphs inside it get
the wrong reference. With `--all`, you can hear that it has no announcement.
- A heading is missed if its word isn't declared, is written another way ("schedule 1", "Schedules 1",
  "Sch. 1"), or isn't first on its line ("THE SCHEDULE 1", or the Part of "Schedule 1 Part 2").
- So is one with no label or another kind, such as "SCHEDULE", "FIRST SCHEDULE", "Part One", "Part ii",
  "Schedule No. 1" or "Schedule1", and one whose label is in brackets or quotation marks.
- Most labels after words on their line are missed. The (a) of "4. Rent. (a) Pay" is found, but not that
  of "4. Rent. (a) pay" or "4. Rent: (a) Pay".
- Labels are missed in "2.Term", "1.1(a) Insure", "(e): Pay", "(b)* Pay", "Section 2 «Term»" and "Section
  2-In Default". So is "(b).", unless a space and visible text follow it on its line.
- A heading is missed before a small word, a comma or a number, or with a bracket straight after it, as in
  "Schedule 2 of the Act", "Exhibit A to the Lease", "SCHEDULE 1 2027 PREMISES" and "Schedule 1(a)".
- So is one with letters after letters, a dash or a point, as in "SCHEDULE OF RATES", "EXHIBIT AA", "PART
  IIA" and "Schedule 1-A".
- "3.1 to pay" is missed unless the nearest earlier number is a 3, even if that number is just a wrapped
  "7." in section 3.
- Labels are missed in "[F1(aa) Insure", "[(h)]", "[Section 4]" and "(a), (b), (c) Repealed". So are the (a)
  of "4. [(a) Repealed]" and the (h) of "(b) TO (h) REPEALED".
- So are "ha)", the A of "4. A. Rent", and "§ 1395aaa.", which adds three letters.
- A label is missed after an unusual line break, such as a form feed or U+2028.
- A heading is missed if its word was declared with the Turkish İ ("LİSTE"), if its capitals drop an accent
  ("ΜΕΡΟΣ" under `μέρος 1`), or if its accent is a separate character, as it can be in "APÉNDICE". A
  declared word with such a mark is refused, and so are most words in Hindi and Tamil.

### Time and memory
With the default scheme, 200,000 paragraphs take about 2 seconds and 200 MB. A lease of 160 sections that
each have a wrapped mention of one of 40 attachments, in five words, takes about 0.2 seconds and 20 MB.
These cost far more, and can run out of memory:
- A scheme may use one kind of label at several levels, as the seven levels of United States regulations
  do. Then 20,000 paragraphs in ordinary sections take about 700 MB, and 3,000 in two sections take 1 GB.
  The cost grows with the square of a list's length, so 100 numbered paragraphs of five items each take
  130 MB, and 400 take 2 GB.
- A table of contents that isn't passed by `--start` takes that lease to 1 second and 200 MB, if it lists
  one attachment of each word. Each further word doubles that.
- Wrapped mentions of divisions multiply with each other and with those of attachments. An act of 1,000
  sections that each mention a schedule, a part or a chapter takes 5 seconds and 1.9 GB.
- A label may be out of order where a wrapped "Schedule 1." could put it right, though that schedule's real
  heading comes later. With a section's number repeated just there, that lease takes 15 seconds and 2 GB in
  four words, and far more in five.
- With `--extra-deletions 50` that lease takes 400 MB, and with 100 it takes several gigabytes.
- If section after section starts on a line that may be running text, the cost grows with the square of
  that run, and 2,000 in a row take about 600 MB. The same goes for many different headings on such lines:
  1,000 schedules and 1,000 exhibits that take turns need 4 seconds and 1 GB.
