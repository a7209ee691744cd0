// The references that the old aid gave, worked out from the level that it guessed for each label.
import ./guess_rules { is_old_reference, old_path }
import ./labels as label_meanings { spelled_out }
import ./old_aid { Paragraph }
import ./scheme { Place, Scheme }
import ./steps { Label, Reference }

// Returns what the old aid said of each paragraph, or none where it guessed no level.
pub fn old_references(declared: Scheme, paragraphs: [Paragraph], labels: [Label]) -> List<Text?> {
  require labels.size == paragraphs.size
  claim result.size == paragraphs.size
  claim every index, said in result { is_old_reference(declared, paragraphs, labels, index, said) }

  var references = List<Text?>(), path = Reference()
  for index, paragraph in paragraphs {
    invariant references.size == index
    invariant path == old_path(paragraphs, labels, index)

    if guessed_place(paragraph, labels[index].places) is some(place) {
      path = steps.enter(path, place)
      references.push(declared.say(path))
    } else {
      references.push(none)
    }
  }

  references
}

fn guessed_place(paragraph: Paragraph, places: [Place]) -> Place? {
  level = try paragraph.guessed_level
  places.first_where(place => place.level == level)
    else Place { level, meaning: Frozen.of(spelled_out(paragraph.label)) }
}
