# Notes

## Open questions about the spec
None.

## Rules that must always hold
They're about the labels and headings that are found. README.md lists those that are missed, and those
that are wrongly found.

1. Every labeled paragraph keeps its text, exactly as written, and its place in the order.
2. I hear every reference that a fitting reading gives, and no other, whatever memory that takes. If
   exactly one reading fits, I hear that one. If several do, I'm told of the doubt in words, also for each
   paragraph that would be moved by a heading that could be running text.
3. No label is taken as text without my being told, and if it could be either, I hear both.
4. If the old aid told me a different reference, I hear about it. With `--brief`, one that only lacked its
   headings may just be counted. Each such entry is counted exactly once, and nothing else is.
5. A label that isn't in the scheme, or that a fitting reading has out of order or starting its list again,
   is never passed over in silence.
6. A reference names the latest attachment, and the divisions that its paragraph is in, and nothing from
   before that attachment's heading.
7. An invisible character never changes a reference, a doubt or a warning.

## Other rules
These are the ones that neither SPEC.md nor README.md gives.

### Lines and characters
- A line ends with LF, CR or both.
- The invisible characters are those of Unicode's category Cf. The rules here read the document as if
  they weren't in it, even between a CR and its LF. At a line's start they're part of its first label's
  paragraph, and between two labels they're part of the earlier one's.
- The only opening quotation marks are ", ', “ and ‘.
- In a label or a heading, or after it, U+2010, U+2011 and U+2012 count as a hyphen. So does an en dash
  between a label's last letter or digit and a digit, as in "78j–1", but not in "4.–30 days".
- U+2015 and two hyphens count as an em dash. So does one hyphen straight before an opening round bracket,
  or a word of three or more letters that starts with a capital, unless it's a numeral in capitals and in
  its standard spelling. So "2.-(1)" and "Section 2-CIVIL" have labels, and "Section 2-III" is text.

### What counts as a label
- Only white space, and then one opening square bracket, may come before a line's first label or heading.
  They're part of that paragraph's text.
- A label looks like (h), h), h., 4., 4.1, Section 4, Sec. 4 or § 4. The first two are "in brackets". A
  bare 4 isn't a label. After the dot of h. or 4. comes white space, a round bracket, a dash or the
  document's end.
- 4.1 and Section 4 are labels only at a line's end, or before a colon, an en or em dash, or a dot and a
  space. Or else a space follows, and then a hyphen, a capital of any alphabet, an opening bracket or
  quotation mark, or the a or i that starts a list. So "4.1 million" and "Section 4 of the Act" are text.
- The exception is a decimal with a space after it, whose part before the first point is written just as
  in the nearest earlier number label without brackets. So "4.1 to pay" is a label after 4 or 4.3, but not
  after 4A or 04. A heading is never that nearest label, and doesn't hide the one before it.
- A label in a pair of brackets needs no space before a letter or digit of any alphabet, an opening
  quotation mark, £, $ or €. I hear the same as with a space, even of the old aid. The word "(s)he"
  stays text, and so do (re), (un), (in), (de), (co), (non), (pre) and (sub) before a small letter,
  "(a), and" and "b)pay". Those words may start with a capital, but "(RE)pay" and "(S)HE" are labels.
- A label that could be a word or an amount is text. So one with no opening bracket, Section or §
  is a number, a letter or a repeated one, or a numeral below 100. Of those, only a number takes
  insertions, and only capitals after its point. "pp. 4" and "ss. 4" are text. In a pair of brackets, a
  numeral from 40 on takes just one inserted letter, which keeps out "(lien)".
- A label can follow straight after another that opens a line, if it's in brackets, or is "a." or "i.". So
  "4. (a)(i)" has three, and "(a) A. Smith" has one.
- After a title, as in "4. Rent. (a) Pay", (a), (i), (1), (A) or (I) is a label if a capital, an opening
  quotation mark or another label comes next, with only spaces between. It's one of those that open the
  line. The title ends at its first dot, even one in "3.1" or "Mr.".
- Two labels, each in a pair of brackets and joined by a comma, "and", "to" or "through", both count if
  the next word on their line is Repealed, Revoked, Reserved, Omitted or Deleted. They may follow other
  labels, as in "4. (a) to (c) Repealed". The joining word is in small letters, and is the first
  paragraph's text. The last may be in any case, and may follow a full stop, a dash or an opening round
  or square bracket. The labels between the two are missing paragraphs.
- Lines before `--start` have no labels, even for the old aid or as a decimal's nearest number. The last
  of them can still lead into running text.

### Headings
- A heading's word is declared in any case, and is said in small letters. It's only found with those same
  letters or their capitals, accents and all. An empty declaration is refused, and so is a word that is
  "section", a level's name, or declared twice, even once in each option.
- A heading is that word, written like Schedule or SCHEDULE at a line's start, then spaces and a label,
  and then whatever may follow "Section 4". The label is a number, one capital letter, or a capital
  numeral in its standard spelling. A number takes the insertions that a section's does. A letter or
  numeral takes only one that starts with a number, as in A-1, A1 or II.2A.
- A heading's label counts only as its word's kind, so under `exhibit A`, Exhibit I is a letter and
  Exhibit II is outside the scheme. Under `article I`, Article C is one hundred.
- Each attachment word's list goes on across the other attachments, so Schedule 1, Exhibit A, Schedule 2
  has no gap. It can have gaps, be out of order or start again like any other.
- Inside a division, a list of inner divisions, or of digits at the scheme's outermost level, may start
  anywhere with nothing missing. So a section that's skipped or repeated across two divisions isn't
  mentioned.

### Running text
- A line may be running text if the line directly before it, ignoring trailing spaces, ends with one of
  these. A hyphen separates words, and other punctuation after the word rules it out.
  - §, or the whole word section, subsection, paragraph, subparagraph, clause, subclause, item or article,
    a level's name, or a heading's declared word, in any case, and perhaps with an added s. A name of
    several words has to have them all, with spaces or hyphens between them.
  - The last word of this line's first label, in any case, if that's a whole number or a decimal in
    brackets. So "five" leads into (45), 45) and (2.5), but not into (v), and "fives" into none.
  - A comma, or a word wholly in small letters, if this line starts with a heading. A word there is a run
    of letters and digits, so "Sub-lease" and "Tenant's" end with one, and "4a" doesn't.
- Such a line has one more reading, in which all the labels that open it are text, with nothing missing or
  out of order. So a real (a) under the title "Savings Clause" stays a paragraph when (b) follows.

### Gaps and order
- Only the labels decide a level. Indentation, wording and sharing a line don't, though the last two
  decide what may be running text.
- Each label that a list skips is one missing paragraph, even at its start. So is each skipped level
  of the scheme, as when (i) comes straight after a section's label, or (a) after a heading. A skipped
  level of headings never is. "(h) [Repealed]" is an ordinary paragraph.
- A label out of order keeps its face value, and its list goes on from there.
- A list starts again when it goes back to 1, a, A, i or I from any later label, even an inserted one
  such as (ia). That's weighed as one missing paragraph, for `--extra-deletions` too. But I hear that
  the label is out of order, and of no gap. (i) straight after (i) is an ordinary repeat, unless
  one of them can be read at another level.
- An inserted label adds up to two letters, or numbers, to the one before: (ha), (h-1), (h.1), (iia),
  4A, 4AB, 4.1 and 4.1A. (za) comes before (a), and 4ZA before 4A. Letters go on from z to aa and bb.
- After the same label, added numbers come before added letters, even 4ZA, and each kind counts its own
  gaps. So 4, 4.0, 4.1, 4.2, 4A, 4B has no gap, 4B after 4.2 has one, and 4.2 after 4A is out of order.
  The same goes for (h-1) and (ha).
- A list of numbers, or of added numbers, may start at 0 or at 1. 4.0 can also stand for 4, so nothing
  is missing between 3.2 and 4.0. Going back to 0 is an ordinary label out of order.
- Some meanings are rare: Roman numerals from 50, doubled letters, and inserted letters from i on, as
  in (hi). Beside a commoner meaning of the same label, one counts only if it's in order, and either
  at most five paragraphs are missing before it or its list is already among rare labels. So a
  repeated (c) isn't item one hundred, and (aa) straight after (p) is called out of order. A list is
  among rare labels when its latest one was read by a rare meaning, even if it had no other, like (jj).
- A label that isn't in the scheme, or has a number over 999,999,999, gets no reference, and doesn't
  affect any other. It's announced in the same way on a line of running text.

### What I hear
- Readings that sound the same aren't a doubt. Two levels can't have the same name.
- In a doubt, "part of the sentence before it" is the last choice.
- A gap of any size is mentioned when the paragraph after it is announced.
- A label taken as text still counts among the paragraphs checked, and as a changed reference. So does a
  label with one reference, and none from the old aid.
- The old aid finds the same labels. It's given the declared scheme, and picks the outermost level that
  suits its guess. It spells a label that it can't read there, as in "paragraph x l v i i i". It carries on
  past a heading, but finds the labels after it on its line.
- If the old aid gave a level to a label that's text or isn't in the scheme, I hear of that in the
  paragraphs that it then got wrong.
- "It begins" quotes up to eight words after a label or a heading's label, each whole, without the
  punctuation that ends the label. It never starts with an invisible character, but keeps those in its
  words, with U+FFFD for a direction mark.
- A small gap doesn't keep an entry that `--brief` would drop. The heading that counts it is the nearest
  earlier one that has a reference, so a schedule doesn't count what its parts count. That can be one that's
  out of order, or in doubt because it may be text, but not one that's only text or outside the scheme.
