// What the old aid said, which guesses.stet is proved to work out. These call none of its code, so
// that a slip there can't change both.
import ./labels as label_meanings { spelled_out }
import ./old_aid { Paragraph }
import ./scheme { Place, Scheme }
import ./step_rules { entered }
import ./steps { Label }

// The old aid reads a label by its first meaning at the level that it guessed, or else spells it.
pub spec fn old_place(paragraph: Paragraph, label: Label) -> Place? {
  level = try paragraph.guessed_level
  at = label.places.find_where(place => place.level == level)
    else return Place { level, meaning: Frozen.of(spelled_out(paragraph.label)) }
  label.places[at]
}

// Returns where the old aid is after the first `count` paragraphs.
pub spec fn old_path(paragraphs: [Paragraph], labels: [Label], count: Int) -> [Place] {
  decreases count

  if not (0 < count <= min(paragraphs.size, labels.size)) { return [] }
  before = old_path(paragraphs, labels, count - 1)
  place = old_place(paragraphs[count - 1], labels[count - 1]) else return before
  entered(before, place)
}

// Says whether `said` is the old aid's reference for a paragraph, or none if it has none.
pub spec fn is_old_reference(
  declared: Scheme,
  paragraphs: [Paragraph],
  labels: [Label],
  index: Int,
  said: Text?,
) -> Bool {
  0 <= index < min(paragraphs.size, labels.size)
    and (said is none) == (old_place(paragraphs[index], labels[index]) is none)
    and if said is some(words) {
      words == declared.in_words(old_path(paragraphs, labels, index + 1))
    }
}
