// What a label could mean, taken by itself. "i" is the ninth letter, or the Roman numeral one.
import ./numbers { Number }

// The ways that a list can count. `first` is its first label.
pub table Counter | first: Str | is_capital: Bool {
  digits          | "1"        | false
  letters         | "a"        | false
  capital_letters | "A"        | true
  roman           | "i"        | false
  capital_roman   | "I"        | true
}

// One part of a label's position. Added letters come after added numbers, and are counted apart.
pub data Rank { number: Number, is_added_letter: Bool = false }

pub data Meaning {
  // Its rank in the list, and then one for each insertion: h is 8, and h-1 and ha are 8 and then 1.
  position: List<Rank>,
  spoken: Text,
  // Few lists get this far. Roman c, the letters ii, and h's ninth insertion hi are all rare.
  is_rare: Bool,
}

const max_inserted_letters = 2  // as in 4AB
const alphabet = ascii_set_where(c => c is 'a'..='z' | 'A'..='Z')
const digits = ascii_set("0123456789")

// Returns what the label can mean in a list that counts by `counter`.
pub fn meanings(label: Str, counter: Counter) -> List<Meaning> {
  if not label.is_ascii() { return [] }
  letters_start = label.skip(0, digits)
  letters_end = label.skip(letters_start, alphabet)

  // Any of the last letters may mark an insertion: aa comes after z, or was inserted after a.
  var found = List<Meaning>()
  for inserted in 0..=min(max_inserted_letters, letters_end - letters_start) {
    base_end = letters_end - inserted
    var meaning = read_base(label[..base_end], counter) else continue
    meaning.add_letters(label[base_end..letters_end])
    if meaning.add_numbers(label[letters_end..]) { found.push(meaning) }
  }

  // British statutes insert za before a.
  if counter is :letters | :capital_letters and label.size == 2 {
    for meaning in copy found {
      if meaning.position is [base, added] and base.number == 26 {
        found.push(Meaning { ..meaning, position: [Rank { number: 0 }, added] })
      }
    }
  }

  found
}

// A heading has no doubled letters, and none inserted after letters, so II is only a numeral.
pub fn heading_meaning(label: Str, counter: Counter) -> Meaning? {
  meanings(label, counter).first_where(meaning => {
    is_doubled = counter == :capital_letters and meaning.position[0].number > 26
    adds_letters = counter != :digits and meaning.position.get(1)?.is_added_letter == true
    not is_doubled and not adds_letters
  })
}

// Says a label one character at a time, for a list in which it means nothing and has no position.
pub fn spelled_out(label: Str) -> Meaning {
  words: List<Text> = label.char_list().map(c => match c {
    '-' => "dash"
    '.' => "point"
    else => if c.to_digit(10) is some(digit) { numbers.in_words(digit) } else { "{c}" }
  })

  Meaning { position: [], spoken: words.join(" "), is_rare: false }
}

fn read_base(base: Str, counter: Counter) -> Meaning? {
  lower = base.lower_ascii()
  if base != (if counter.is_capital { base.upper_ascii() } else { lower }) { return none }

  (number, is_rare) = match counter {
    :digits => (try numbers.from_digits(base), false)
    :letters | :capital_letters => (try numbers.from_letters(lower), base.size > 1)
    :roman | :capital_roman => {
      value = try numbers.from_roman(lower)
      (value, value >= 50)
    }
  }

  spoken = if counter is :letters | :capital_letters {
    base.char_list().map(letter => "{letter}").join(" ")
  } else {
    numbers.in_words(number)
  }

  Meaning { position: [Rank { number }], spoken, is_rare }
}

fn Meaning.add_letters(edit self, letters: Str) {
  for index, letter in letters.bytes {
    // In 4ZA, the Z puts it before 4A.
    is_before_a = letter is 'z' | 'Z' and index + 1 < letters.size
    number = if is_before_a { 0 } else { Int(letter.lower_ascii() - 'a') + 1 }
    @position.push(Rank { number, is_added_letter: true })
    @spoken.add(" {Char(letter)}")
    if number >= 9 { @is_rare = true }
  }
}

// Adds an ending such as the "-1" of h-1 or the ".01A" of 4.01A. Returns false if it's anything
// else.
fn Meaning.add_numbers(edit self, ending: Str) -> Bool {
  var at = 0
  while at < ending.size {
    if ending[at] is '-' | '.' {
      @spoken.add(if ending[at] == '-' { " dash" } else { " point" })
      at += 1
    }

    end = ending.skip(at, digits)
    number = numbers.from_digits(ending[at..end]) else return false
    leading_zeros = end - at - "{number}".size
    @position.push(Rank { number })
    @spoken.add("{" zero".repeat(leading_zeros)} {numbers.in_words(number)}")

    at = ending.skip(end, alphabet)
    if at - end > max_inserted_letters { return false }
    @add_letters(ending[end..at])
  }

  true
}
