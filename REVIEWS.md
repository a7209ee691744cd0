# Reviews

## 2027-01-09, after `--brief` was added
I tried headings, wrapped lines, repeats, rare labels, odd characters and line endings, the limits of
each option, eight standard licence texts, links, pipes, a full disk, a 110 MB document and 990,000
paragraphs. On 1,500 random documents in four schemes nothing panicked, `--all` kept the text, the
line numbers were right, and `--brief` was the full report less just what it counted. I found no bug
in `--brief`. The inputs below are written as for `printf`.

### Bugs, worst first
**1. An invisible character straight after a label hides it, with no warning.**

    printf '1. Rent\n(a) Pay\n(b)\xe2\x80\x8b Insure\n(i) the roof\n(c) Repair\n' | tmp/main --all

Line 3 should be section one, paragraph b, and line 4 its item one, as they are without the zero-width
space. The line looks and sounds just like "(b) Insure". Rule 7 says that no label is taken as text
without my being told, and README.md doesn't list this among those that stay text.

The program passes over line 3, and says "Line 4 is section one, paragraph a, item one." The summary
says that nothing has changed or is in doubt. The same happens after "2." and after "SCHEDULE 1", and
with U+200E after a label. It can hide a doubt too: in (g), (h), (i), with that character after (h),
the (i) is just item one of g.

**2. A 19 KB lease takes over 13 GB, and gave no report.**

    words = "Schedule Exhibit Annex Appendix Attachment".split()
    for n in range(160):
        print(f"{n + 1}. Title\n(a) Pay as set out in\n{words[n % len(words)]} {n // len(words) % 8 + 1}.")
        for letter in "bcdefg": print(f"({letter}) Repair.")
    for word in words:
        for n in range(1, 9): print(f"\n{word.upper()} {n}\n1. Form.")

Give that Python's output to `tmp/main --attachments 'schedule 1, exhibit 1, annex 1, appendix 1,
attachment 1'`. It has 1,560 lines, with one wrapped cross-reference in each section. It should be
reported in seconds, as it is when those lines aren't wrapped (0.1 s and 13 MB).

I stopped it after 49 s, at 13 GB. With just the first four words it takes 10 s and 3 GB, and finds no
doubt, so the memory isn't going on readings that fit. A lease with only 60 such lines, scattered over
five words, took 3 GB too. README.md says that the cost multiplies for each word, but its figures stop
at 1.2 GB, and an ordinary laptop would run out here.

**3. Some alphabets' words don't work as headings.** NOTES.md says that a heading's word is declared
"in letters of any alphabet and in any case".

    printf '1. Rent\n\nLİSTE 1\n2. Yard\n' | tmp/main --all --attachments 'LİSTE 1'

Line 3 is written exactly as declared, so it should be a heading, with section two inside it. The
program takes the declaration, finds no heading, and says "Line 4 is section two." with no warning.
"İlave" fails too. The Hindi and Tamil words for a schedule, `--attachments 'अनुसूची 1'` and
`'அட்டவணை 1'`, exit with 2 as not being "one word of letters".

### For the owner to decide
These follow the rules as written, but each gave a wrong reference with no doubt announced.
- **A wrapped number can move paragraphs while the report says that all is well.** For
  `1. Rent\n(a) from 1 January\n2019. The tenant pays:\n(i) x\n(b) y\n`, the whole report is that
  nothing has changed or is in doubt. Yet the last three lines are put in section 2019, with 2,017
  sections missing. A wrapped "(ten) days" becomes "paragraph t e n" in the same way, and "3.5 per
  cent" in section 3 becomes a section. Should a large gap be reported by itself?
- **A repeated (i) or (v) may not be called out of order.** In (a), (i), (i), (ii), the first (i) is
  "paragraph i", with 7 paragraphs missing, where the old aid was right. In (a), (i) to (v), (v), (vi),
  the first (v) is "paragraph v". Is a repeat likelier than so many deletions?
- **Some labels are missed that README.md doesn't list:** "2.Term", "2.-(1) Term" with a plain hyphen,
  "1.1(a) Insure", "(e): Pay", "(b)* Pay", "Section 2 «Term»", and the (a) of "2. (a) Pay" with a
  zero-width space before it. Their paragraphs are put in the one before. Find them, or list them?
- **`--brief` makes a wrong heading harder to notice.** A wrapped "Schedule 1." after "as follows:" puts
  the rest of the lease in that schedule, and all that's heard is one heading with a count. The
  paragraphs under "SCHEDULE B", with `schedule 1` declared, are counted at Schedule 1.
- **A schedule of an exhibit leaves the exhibit.** EXHIBIT A and then its own SCHEDULE 1 gives just
  "schedule one".
- **A Greek heading in capitals is missed,** since capitals drop the accent: `--divisions 'μέρος 1'`
  finds "Μέρος 2" but not "ΜΕΡΟΣ 1".

The limits that README.md already warns of are as it says: (g) then (i) is item one, "EXHIBIT AA" stays
text, a last Schedule 3 after "Form of notice" is announced as text, and other wrapped lines are taken
for labels. The Mozilla Public License 1.1 has two of those, "Section 2.2." and "Section 3.5.".
