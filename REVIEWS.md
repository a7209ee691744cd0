# Reviews
Each describes the program as it was. Bugs 1, 2, 4 and 5 have since been fixed, repeals are read, and a
great leap is reported. README.md gives the rest as limits.

## 2027-01-09, after `--brief` was added
I tried headings, wrapped lines, repeats, rare labels, odd characters and line endings, the limits of
each option, eight standard licence texts, links, pipes, a full disk, a 110 MB document and 990,000
paragraphs. On 1,500 random documents in four schemes nothing panicked, `--all` kept the text, the
line numbers were right, and `--brief` was the full report less just what it counted. I found no bug
in `--brief`. The inputs below are written as for `printf`.

### Bugs, worst first
**1. An invisible character straight after a label hides it, with no warning.**

    printf '1. Rent\n(a) Pay\n(b)\xe2\x80\x8b Insure\n(i) the roof\n(c) Repair\n' | tmp/main --all

Line 3 should be section one, paragraph b, and line 4 its item one, as they are without the zero-width
space. The line looks and sounds just like "(b) Insure". Rule 7 says that no label is taken as text
without my being told, and README.md doesn't list this among those that stay text.

The program passes over line 3, and says "Line 4 is section one, paragraph a, item one." The summary
says that nothing has changed or is in doubt. The same happens after "2." and after "SCHEDULE 1", and
with U+200E after a label. It can hide a doubt too: in (g), (h), (i), with that character after (h),
the (i) is just item one of g.

**2. A 19 KB lease takes over 13 GB, and gave no report.**

    words = "Schedule Exhibit Annex Appendix Attachment".split()
    for n in range(160):
        print(f"{n + 1}. Title\n(a) Pay as set out in\n{words[n % len(words)]} {n // len(words) % 8 + 1}.")
        for letter in "bcdefg": print(f"({letter}) Repair.")
    for word in words:
        for n in range(1, 9): print(f"\n{word.upper()} {n}\n1. Form.")

Give that Python's output to `tmp/main --attachments 'schedule 1, exhibit 1, annex 1, appendix 1,
attachment 1'`. It has 1,560 lines, with one wrapped cross-reference in each section. It should be
reported in seconds, as it is when those lines aren't wrapped (0.1 s and 13 MB).

I stopped it after 49 s, at 13 GB. With just the first four words it takes 10 s and 3 GB, and finds no
doubt, so the memory isn't going on readings that fit. A lease with only 60 such lines, scattered over
five words, took 3 GB too. README.md says that the cost multiplies for each word, but its figures stop
at 1.2 GB, and an ordinary laptop would run out here.

**3. Some alphabets' words don't work as headings.** NOTES.md says that a heading's word is declared
"in letters of any alphabet and in any case".

    printf '1. Rent\n\nLİSTE 1\n2. Yard\n' | tmp/main --all --attachments 'LİSTE 1'

Line 3 is written exactly as declared, so it should be a heading, with section two inside it. The
program takes the declaration, finds no heading, and says "Line 4 is section two." with no warning.
"İlave" fails too. The Hindi and Tamil words for a schedule, `--attachments 'अनुसूची 1'` and
`'அட்டவணை 1'`, exit with 2 as not being "one word of letters".

### For the owner to decide
These follow the rules as written, but each gave a wrong reference with no doubt announced.
- **A wrapped number can move paragraphs while the report says that all is well.** For
  `1. Rent\n(a) from 1 January\n2019. The tenant pays:\n(i) x\n(b) y\n`, the whole report is that
  nothing has changed or is in doubt. Yet the last three lines are put in section 2019, with 2,017
  sections missing. A wrapped "(ten) days" becomes "paragraph t e n" in the same way, and "3.5 per
  cent" in section 3 becomes a section. Should a large gap be reported by itself?
- **A repeated (i) or (v) may not be called out of order.** In (a), (i), (i), (ii), the first (i) is
  "paragraph i", with 7 paragraphs missing, where the old aid was right. In (a), (i) to (v), (v), (vi),
  the first (v) is "paragraph v". Is a repeat likelier than so many deletions?
- **Some labels are missed that README.md doesn't list:** "2.Term", "2.-(1) Term" with a plain hyphen,
  "1.1(a) Insure", "(e): Pay", "(b)* Pay", "Section 2 «Term»", and the (a) of "2. (a) Pay" with a
  zero-width space before it. Their paragraphs are put in the one before. Find them, or list them?
- **`--brief` makes a wrong heading harder to notice.** A wrapped "Schedule 1." after "as follows:" puts
  the rest of the lease in that schedule, and all that's heard is one heading with a count. The
  paragraphs under "SCHEDULE B", with `schedule 1` declared, are counted at Schedule 1.
- **A schedule of an exhibit leaves the exhibit.** EXHIBIT A and then its own SCHEDULE 1 gives just
  "schedule one".
- **A Greek heading in capitals is missed,** since capitals drop the accent: `--divisions 'μέρος 1'`
  finds "Μέρος 2" but not "ΜΕΡΟΣ 1".

The limits that README.md already warns of are as it says: (g) then (i) is item one, "EXHIBIT AA" stays
text, a last Schedule 3 after "Form of notice" is announced as text, and other wrapped lines are taken
for labels. The Mozilla Public License 1.1 has two of those, "Section 2.2." and "Section 3.5.".

## 2027-01-09, a second look at the same program
I tried what the review above didn't: dashes, repealed and quoted provisions, odd schemes, repeated
options, lines of 100,000 characters, large `--extra-deletions`, divisions in wrapped lines, and running
with an empty or misleading environment. I also built 1,000 documents from known answers, in five
schemes, with inserted labels and lists of up to 130. The true reference was always among those given.
Line endings, indentation and no-break spaces changed no report, `--start` matched blanking the earlier
lines, and `--extra-deletions 2` lost no choice. Nothing panicked. The bugs above are still open.

### Bugs, worst first
**4. A label with an en dash in it is cut short, and announced as another provision.**

    printf '§ 78i. Prices\n§ 78j–1. Audits\n(a) Duty\n' | tmp/main --all

The dash is U+2013, as the United States Code prints it. Line 2 should be "section seventy eight j dash
one", as it is with a plain hyphen. The program says "section seventy eight j", which is a different
section, and puts (a) in it. The summary says that nothing has changed or is in doubt.

With `--attachments 'exhibit A'`, "EXHIBIT A–1" gives "Line 3 is exhibit A. It begins: 1." "§ 2–201."
and "§ 2–202." are both "section two", the second out of order. In brackets the label is lost instead:
in `1. Rent\n(h) Pay\n(h–1) Insure\n(i) roof\n(ii) walls\n`, the items are put in paragraph h with no
warning. "(h‑1)" and "EXHIBIT A‑1" with a no-break hyphen, U+2011, are lost in the same way.

**5. A heading or section is missed before some dashes, with no warning.**

    printf '1. Rent\n\nSCHEDULE 1--PREMISES\n2. Yard\n' | tmp/main --attachments 'schedule 1'
    printf 'Section 1. Rent\nSection 2--Term\n(a) Leave\n' | tmp/main --all

These should give "schedule one, section two" and "section two, paragraph a". NOTES.md says that a dash
may follow "Section 4" or a heading, and they work with "—", " - " and " -- ". Two hyphens are the usual
dash of plain text.

For the first, the whole report is that nothing has changed or is in doubt. The second says "Line 3 is
section one, paragraph a." The same happens with ".--", with "Section 2-Term", and with U+2010, U+2011,
U+2012 or U+2015 between spaces, as in "SCHEDULE 1 ‑ PREMISES".

**6. Wrapped headings take gigabytes with just one attachment word.** This is a milder relative of bug 2.

    for n in range(1000):
        if n % 100 == 0: print(f"\nPART {n // 100 + 1}")
        if n % 20 == 0: print(f"\nCHAPTER {n % 100 // 20 + 1}")
        print(f"{n + 1}. Title\n(a) Pay as set out in")
        print(["Schedule", "Part", "Chapter"][n % 3], f"{n // 3 % 20 + 1}.")
        for letter in "bcdefg": print(f"({letter}) Repair.")

Give that Python's output to `tmp/main --attachments 'schedule 1' --divisions 'part 1, chapter 1'`.
README.md says that headings cost little "unless many attachments with different words may be running
text", and here there's one word. This 116 KB act takes 1.9 GB and 4 s, against 14 MB and 0.1 s when
those lines aren't wrapped. With 300 sections it takes 500 MB. Both runs finish, and find no doubt.

### For the owner to decide
These follow the rules as written, or no rule covers them. Each gave a wrong reference with no doubt
announced.
- **Two common ways to mark a repeal turn paragraph i into item one.** After "(g) Pay" and
  "[(h) Repealed]", the (i) is item one of g. After "(b) to (h) [Repealed]", it's item one of b. Both
  reports say that all is well, though the document itself says where h went. An insertion in square
  brackets, as in "[F1(aa) Insure", is missed too. Should these be read as labels?
- **Quoted provisions are taken for the document's own.** For
  `1. Variation\nThe lease gains:\n“7. Repair\n(a) the roof\n8. Insurance\n(a) fire”\n`, the quoted (a)
  of 7 is "section one, paragraph a", and the quoted 8 is "section eight". The report says that all is
  well. README.md doesn't warn of amending documents.
- **A repeated option replaces the earlier one in silence.** With `--attachments 'schedule 1'
  --attachments 'exhibit A'`, no schedule is found. Add them together, or refuse?
- **A scheme can't tell "i)" from "(i)", and doesn't say so.** Under `section 1., paragraph (a), item i)`,
  an (i) after (g) is item one, though it's written as a paragraph. Under `section 1), subsection (1)`,
  a last (2) after 1) and (1) "could be section two". Word's default outline uses both forms.
- **A level that the document skips can rename every section.** Under `clause 1., subclause 1.,
  paragraph (a)`, both clauses of `1. Rent\n(a) Pay\n2. Term\n(a) Stay\n` are called subclauses, where
  the old aid was right. Should skipping the outermost level weigh so little?
- **A heading whose title starts with a number stays text,** as in "SCHEDULE 1 2027 PREMISES". So does
  "APÉNDICE 1" under `apéndice 1`, if its accent is a separate character. README.md lists neither.
