// The declared numbering scheme: what each level is called, and how its labels are written.
import unicode
import ./labels { Counter, Meaning }

pub const default_declaration = "section 1., paragraph (a), item (i)"

// The kinds of level, from the outermost. All but the last are levels of headings.
pub type Tier = attachment | division | paragraph

data Level { name: Text, counter: Counter, is_bracketed: Bool = false, tier: Tier = :paragraph }

// Each tier's levels are in order, from the outermost. Those of paragraphs come first, since the
// old aid's guesses are positions among them.
pub type Scheme { levels: List<Level> }

// A label's meaning at one level of the scheme. The search keeps many references with the same
// places, so they share the meaning, and the rest is small.
pub data Place {
  level: u32,
  meaning: Frozen<Meaning>,
  tier: Tier = :paragraph,
  is_in_digits: Bool = false,
}

pub data BadScheme { message: Text }

// Reads the declarations, which have a name and a first label for each level.
pub fn Scheme.parse(declaration: Str, attachments: Str? = none, divisions: Str? = none) -> Scheme {
  var levels = List<Level>()
  for part in declaration.split(',') {
    level = parse_level(part.trim()) else fail BadScheme {
      message: "Level {levels.size + 1} of the scheme needs a name and then its first label, which "
        + "is 1, a, A, i or I, in brackets or before a dot. An example is: {default_declaration}",
    }

    // Otherwise two different references could sound the same, which would hide a doubt.
    if levels.any(other => other.name == level.name) {
      fail BadScheme { message: "Two levels of the scheme are called {level.name}." }
    }

    levels.push(level)
  }

  if attachments is some(entries) { add_headings(edit levels, entries, :attachment) }
  if divisions is some(entries) { add_headings(edit levels, entries, :division) }
  Scheme { levels }
}

fn add_headings(edit levels: List<Level>, entries: Str, tier: Tier) {
  for entry in entries.split(',') {
    level = parse_heading(entry, tier) else fail BadScheme {
      message: "Each {tier.name} needs one word of letters and then its first label, which is 1, A or I.",
    }

    // "Section 4" is already a label, whatever the scheme calls it.
    word = unicode.fold_full(level.name)
    if word == "section" or levels.any(other => unicode.fold_full(other.name) == word) {
      fail BadScheme {
        message: "The word {level.name} is already in use, so it can't be declared as a heading.",
      }
    }

    levels.push(level)
  }
}

fn parse_heading(text: Str, tier: Tier) -> Level? {
  [word, first] = text.words().list() else return none
  if not word.chars.all(c => unicode.is_letter(c)) or first is not "1" | "A" | "I" { return none }
  counter = try Counter.all.first_where(counter => counter.first == first)
  Level { name: unicode.lower(word), counter, tier }
}

fn parse_level(text: Str) -> Level? {
  words = text.words().list()
  if words.size < 2 { return none }
  label = words[words.size - 1]
  is_bracketed = label.ends_with(")")
  first = if is_bracketed {
    label.trim_prefix("(").trim_suffix(")")
  } else {
    label.trim_suffix(".")
  }

  counter = try Counter.all.first_where(counter => counter.first == first)
  Level { name: unicode.lower(words[..words.size - 1].join(" ")), counter, is_bracketed }
}

pub fn Scheme.names(self) -> List<Text> { @levels.map(level => level.name) }

pub fn Scheme.heading_words(self) -> List<Text> {
  @levels.filter(level => level.tier != :paragraph).map(level => level.name)
}

// Returns the first label of each level of paragraphs, as the Python module takes them.
pub fn Scheme.styles(self) -> List<Text> {
  @levels.filter(level => level.tier == :paragraph).map(level => {
    if level.is_bracketed { "({level.counter.first})" } else { "{level.counter.first}." }
  })
}

// Returns every place that a label could have. It's empty if the label isn't in this scheme.
pub fn Scheme.places(self, label: Str, is_bracketed: Bool) -> List<Place> {
  // A label is only given a level whose labels are written that way, and it's tried at each.
  claim every place in result {
    @levels.get(place.level) is some(level)
      and level.tier == :paragraph
      and place.tier == :paragraph
      and place.is_in_digits == (level.counter == :digits)
      and level.is_bracketed == is_bracketed
      and labels.meanings(label, level.counter).has(place.meaning)
  }

  claim every index, level in @levels {
    if level.tier == :paragraph and level.is_bracketed == is_bracketed {
      every meaning in labels.meanings(label, level.counter) {
        any place in result { place.level == index and place.meaning == meaning }
      }
    }
  }

  var places = List<Place>()
  for index, level in @levels {
    if level.tier != :paragraph or level.is_bracketed != is_bracketed { continue }
    for meaning in labels.meanings(label, level.counter) {
      places.push(Place {
        level: u32(index),
        meaning: Frozen.of(meaning),
        is_in_digits: level.counter == :digits,
      })
    }
  }

  places
}

// Returns a heading's place, or nothing if its label isn't of its word's kind.
pub fn Scheme.heading_places(self, word: Str, label: Str) -> List<Place> {
  // It's at its own word's level, and has a place just if it has a meaning there.
  claim result.size <= 1
  claim @levels.find_where(level => level.name == word) is some(at)
    and result.first()?.meaning == labels.heading_meaning(label, @levels[at].counter)
    and every place in result { place.level == at and place.tier == @levels[at].tier }

  index =
    @levels.find_where(level => level.name == word) else panic("only declared words are found")
  level = @levels[index]
  meaning = labels.heading_meaning(label, level.counter) else return []
  [
    Place {
      level: u32(index),
      meaning: Frozen.of(meaning),
      tier: level.tier,
      is_in_digits: level.counter == :digits,
    },
  ]
}

// Says a reference, as in "section four, paragraph h, item one".
pub fn Scheme.say(self, reference: [Place]) -> Text {
  claim result == @in_words(reference)

  reference.map(place => "{@levels[place.level].name} {place.meaning.spoken}").join(", ")
}

// Every level of a reference is said, by its name and then its label.
pub spec fn Scheme.in_words(self, reference: [Place]) -> [u8] {
  own = reference.last() else return []
  level = @levels.get(own.level) else return []
  outer = if reference.size > 1 { @in_words(reference[..reference.size - 1]) + ", " } else { [] }
  outer + level.name + " " + own.meaning.spoken
}
