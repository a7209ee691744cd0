# Notes

## Open questions about the spec
None.

## Rules that must always hold
They're about the labels and headings that are found. README.md lists those that stay text with no
warning, and those that are wrongly found.

1. Every labeled paragraph keeps its text, exactly as written, and its place in the order.
2. If exactly one reading fits the declared scheme, I hear that reading.
3. If several readings fit, I'm told so in words, and I hear every reference that they give.
4. I never hear a reference that no fitting reading gives.
5. If the old aid told me a different reference, I hear about it. With `--brief`, one that only lacked
   its headings may just be counted.
6. A label that's out of order in a fitting reading, or isn't in the scheme, is never passed over in
   silence.
7. No label that's found is taken as text without my being told, and if it could be either, I hear both.
8. A list that starts again in a fitting reading is never passed over in silence.
9. A reference names the latest attachment, and the divisions that its paragraph is in, and nothing from
   before that attachment's heading.
10. If a heading could be running text, and both readings fit, I hear both references for each
    paragraph that it would move.
11. Without `--attachments`, `--divisions` and `--start`, no line is a heading and none is skipped.
12. Each entry that `--brief` drops is counted exactly once, and nothing else is.
13. Without `--brief`, no entry is dropped, and no heading has a count.
14. An invisible character never changes a reference, a doubt or a warning.
15. No fitting reading is dropped to save memory.

## Other rules
- A reading fits when no other needs fewer missing paragraphs, since otherwise even (h) (i) (j) would
  be in doubt. `--extra-deletions` widens the doubt, and is 0 by default.
- If no reading keeps the labels in order, as with a repeated label, the readings with the fewest
  labels out of order are used, and those labels are announced.
- A list starts again when it goes back to 1, a, A, i or I from any later label, even an inserted one
  such as (ia). That's weighed as one missing paragraph, for `--extra-deletions` too. But I hear that
  the label is out of order, and of no gap. (i) straight after (i) is an ordinary repeat, unless
  one of them can be read at another level.
- Some meanings are rare: Roman numerals from 50, doubled letters, and inserted letters from i on, as
  in (hi). Beside a commoner meaning of the same label, one counts only if it's in order, and either
  at most five paragraphs are missing before it or its list is already among rare labels. So a
  repeated (c) isn't item one hundred, and (aa) straight after (p) is called out of order. A list is
  among rare labels when its latest one was read by a rare meaning, even if it had no other, like (jj).
- The scheme is declared by `--scheme`. Without it, it's the brief's example: numbered sections,
  lettered paragraphs and Roman items.
- The older Python module is legacy/reading_aid.py, which was written here.
- The invisible characters are those of Unicode's category Cf. The rules here read the document as if
  they weren't in it, even between a CR and its LF. At a line's start they're part of its first label's
  paragraph, and between two labels they're part of the earlier one's.
- A line ends with LF, CR or both. Only white space, and then one opening square bracket, may come before
  its first label or heading. They're part of that paragraph's text.
- A label starts a line, or follows another label at the start of one. It looks like (h), h), h., 4.,
  4.1, Section 4, Sec. 4 or § 4. The first two are "in brackets". A bare 4 isn't a label, and nor is
  "Article 4" unless that word is declared. One that follows another is in brackets, or is "a." or
  "i.", so "(a) A. Smith" has just one. After the dot of h. or 4. comes white space, a round bracket, a
  dash or the document's end.
- Two labels, each in a pair of brackets and joined by a comma, "and", "to" or "through", both count if
  the next word on their line is Repealed, Revoked, Reserved, Omitted or Deleted. They may follow other
  labels, as in "4. (a) to (c) Repealed". The joining word is in small letters, and is the first
  paragraph's text. The last may be in any case, and may follow a full stop, a dash or an opening round
  or square bracket. The labels between the two are missing paragraphs.
- The title before a list's first label, as in "4. Rent. (a) Pay", ends at its first dot, even one in
  "3.1" or "Mr.". Only spaces may come between that label and the capital, quotation mark or label
  after it, so "See paras. (a)-(c)" and "4. Rent. (a). Pay" have none.
- 4.1 and Section 4 are labels only at a line's end, or before a colon, an en or em dash, or a dot and a
  space. Or else a space follows, and then a hyphen, a capital of any alphabet, an opening bracket or
  quotation mark, or the a or i that starts a list. So "4.1 million" and "Section 4 of the Act" are text.
  The exception is a decimal with a space after it, whose part before the first point is written just as
  in the nearest earlier number label without brackets. So "4.1 to pay" is a label after 4 or 4.3, but not
  after 4A or 04.
- The only opening quotation marks are ", ', “ and ‘.
- In a label or a heading, or after it, U+2010, U+2011 and U+2012 count as a hyphen. So does an en dash
  between a label's last letter or digit and a digit, as in "78j–1", but not in "4.–30 days".
- U+2015 and two hyphens count as an em dash. So does one hyphen straight before an opening round bracket,
  or a word of three or more letters that starts with a capital, unless it's a numeral in capitals and in
  its standard spelling. So "Section 2-CIVIL" is a label, and "Section 2-III" is text.
- A label in a pair of brackets needs no space before a letter or digit of any alphabet, an opening
  quotation mark, £, $ or €. I hear the same as with a space, even of the old aid. The word "(s)he"
  stays text, and so do (re), (un), (in), (de), (co), (non), (pre) and (sub) before a small letter,
  "(a), and" and "b)pay". Those words may start with a capital, but "(RE)pay" and "(S)HE" are labels.
- A level's name of several words leads into running text only if they all end the line before, with
  spaces or hyphens between them.
- "A number in brackets" is one in digits, whole or decimal: (45), 45) and (2.5). So "five" doesn't lead
  into (v). The number's word can be in any case, but takes no added s.
- A label taken as text still counts among the paragraphs checked, and as a changed reference. I hear
  what the old aid said of it, and of the paragraphs that it then got wrong.
- A label with one reference, and none from the old aid, counts as a changed reference.
- In a doubt, "part of the sentence before it" is the last choice.
- Only the labels decide a level. Indentation, wording and sharing a line don't, though the last two
  decide what may be running text.
- An inserted label adds up to two letters, or numbers, to the one before: (ha), (h-1), (h.1), (iia),
  4A, 4AB, 4.1 and 4.1A. (za) comes before (a), and 4ZA before 4A. Letters go on from z to aa and bb.
- After the same label, added numbers come before added letters, even 4ZA, and each kind counts its own
  gaps. So 4, 4.0, 4.1, 4.2, 4A, 4B has no gap, 4B after 4.2 has one, and 4.2 after 4A is out of order.
  The same goes for (h-1) and (ha).
- A list of numbers, or of added numbers, may start at 0 or at 1. 4.0 can also stand for 4, so nothing
  is missing between 3.2 and 4.0. Going back to 0 is an ordinary label out of order.
- A label that could be a word or an amount is text. So one with no opening bracket, Section or §
  is a number, a letter or a repeated one, or a numeral below 100. Of those, only a number takes
  insertions, and only capitals after its point. "pp. 4" and "ss. 4" are text. In a pair of brackets, a
  numeral from 40 on takes just one inserted letter, which keeps out "(lien)".
- Each label that a list skips is one missing paragraph, even at its start. So is each skipped level
  of the scheme, as when (i) comes straight after a section's label, or (a) after a heading. A skipped
  level of headings never is. "(h) [Repealed]" is an ordinary paragraph.
- A gap is mentioned when the paragraph after it is announced. It only gives that paragraph an entry if
  it's a great leap: twenty or more missing in every fitting reading, before any label but the first one
  found. The summary doesn't count a leap.
- A label out of order keeps its face value, and its list goes on from there.
- A label that isn't in the scheme, or has a number over 999,999,999, gets no reference, and doesn't
  affect any other. It's announced in the same way on a line of running text. If the old aid gave it
  a level, I hear of that in the paragraphs that it then got wrong.
- "It begins" quotes up to eight words, each whole, without the punctuation that ends the label. It never
  starts with an invisible character, but keeps those in its words, with U+FFFD for a direction mark.
- Readings that sound the same aren't a doubt. Two levels can't have the same name.
- The old aid finds the same labels. It's given the declared scheme, and picks the outermost level that
  suits its guess. It spells a label that it can't read there, as in "paragraph x l v i i i".
- A heading's word is declared by `--attachments` or `--divisions`, in any case, and is said in small
  letters. It's only found with those same letters or their capitals, accents and all, and never if it was
  declared with İ. An empty declaration is refused, and so is a word that has a separate accent or vowel
  sign, or is "section", a level's name, or declared twice, even once in each option.
- A heading is that word, written like Schedule or SCHEDULE at a line's start, then spaces and a label,
  and then whatever may follow "Section 4". The label is a number, one capital letter, or a capital
  numeral in its standard spelling. A number takes the insertions that a section's does. A letter or
  numeral takes only one that starts with a number, as in A-1, A1 or II.2A.
- A heading's label counts only as its word's kind, so under `exhibit A`, Exhibit I is a letter and
  Exhibit II is outside the scheme. Under `article I`, Article C is one hundred.
- A heading is never a decimal's nearest number label, and doesn't hide the one before it.
- An attachment closes everything, and lasts until the next one. Each word's list goes on across the
  other attachments, and can have gaps, be out of order or start again like any other.
- Divisions nest in the declared order, inside any attachment and outside the scheme's levels. Inside a
  division, a list of inner divisions, or of digits at the scheme's outermost level, may start anywhere
  with nothing missing. So a section that's skipped or repeated across two divisions isn't mentioned.
- A heading's line may also be running text after a comma, or a word wholly in small letters. A word
  there is a run of letters and digits, so "Sub-lease" and "Tenant's" end with one, and "4a" doesn't.
  A declared word leads into running text, as a level's name does.
- The old aid gives a heading no reference and carries on past it, but finds the labels after it on its
  line. "It begins" quotes from after the heading's label.
- Lines before `--start` have no labels, even for the old aid or as a decimal's nearest number. The last
  of them can still lead into running text.
- `--brief` drops a paragraph's entry if its one reference is its headings and then exactly what the old
  aid said, even after a small gap. The entry stays, and isn't counted, after a great leap. By rules 3,
  6, 7, 8 and 10, so it does if the paragraph is in doubt or may be text, or its label is or may be out
  of order.
- A dropped entry is counted at the nearest earlier heading that has a reference. That can be one that's
  out of order, or in doubt because it may be text, but not one that's only text or outside the scheme.
