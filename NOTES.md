# Notes

## Open questions about the spec
- **When does a reading "fit", if any paragraph may have been deleted?** Taken literally, even
  (h) (i) (j) would be in doubt, since (i) could be item one with paragraph i deleted. So a reading
  fits when no other reading needs fewer missing paragraphs. The price is that (g) (i) at the end of
  a section is read as item one, though it could be paragraph i with h deleted. The user can widen
  the doubt with `--extra-deletions`. Should that be 1 by default?
- **What if no reading keeps the labels in order,** as with a repeated label or a table of contents?
  The readings with the fewest labels out of order are used, and those labels are announced.
- **How is the scheme declared?** By `--scheme`. Without it, it's the brief's example: numbered
  sections, lettered paragraphs and Roman items.
- **The older Python module wasn't supplied.** It's written here, first, as legacy/reading_aid.py.

## Rules that must always hold
1. Every labeled paragraph keeps its text and its place in the order.
2. If exactly one reading fits the declared scheme, I hear that reading.
3. If several readings fit, I'm told so in words, and I hear every reference that they give.
4. I never hear a reference that no fitting reading gives.
5. If the old aid told me a different reference, I hear about it.
6. A label that's out of order, or isn't in the scheme, is never passed over in silence.
