// Ways to write labels, which the tests of several rules draw from.
import ./labels { Counter }

pub table Form | before: Str | after: Str {
  pair         | "("         | ")"
  closing      | ""          | ")"
  dotted       | ""          | "."
}

pub fn Form.line(self, label: Str) -> Text { "{@before}{label}{@after} Pay.\n" }

// `number` is from 1 to 99.
pub fn nth_label(counter: Counter, number: Int) -> Text {
  tens = ",x,xx,xxx,xl,l,lx,lxx,lxxx,xc".split(',').list()
  units = ",i,ii,iii,iv,v,vi,vii,viii,ix".split(',').list()
  small = match counter {
    :digits => "{number}"
    :letters | :capital_letters => "{Char(u8(97 + (number - 1) % 26))}".repeat(number.ceil_div(26))
    :roman | :capital_roman => tens[number / 10] + units[number % 10]
  }

  if counter.is_capital { small.upper_ascii() } else { small }
}

pub table Opener | text: Str {
  letter         | "(h)"
  numeral        | "(i)"
  like_a_word    | "(s)"
  inserted       | "  (h-1)"
  outside_scheme | "(45)"
  after_section  | "4. (a)"
  nested         | "(h)(ii)"
}

pub table Wording | text: Str {
  small           | "pay rent,"
  capital         | "Pay under section"
  like_he         | "heat it for forty-five"
  accented        | "éviter"
  greek           | "Ω"
  digit           | "30 days"
  double_quote    | "\"Rent\""
  single_quote    | "'Rent'"
  curly_double    | "“Rent”"
  curly_single    | "‘Rent’"
  pounds          | "£5"
  dollars         | "$5"
  euros           | "€5"
}

// Each has a place for a dash inside its label, and for one after it.
pub table Dashed | before: Str  | after: Str {
  code_section   | "§ 78j"      | "1"
  section        | "Section 2"  | "201A"
  dotted         | "4"          | "1."
  paragraph      | "(h"         | "1)"
  item           | "(ii"        | "2)"
  half_bracketed | "4"          | "1)"
  schedule       | "SCHEDULE 1" | "2."
  exhibit        | "Exhibit A"  | "1"
  article        | "ARTICLE II" | "3"
  wrong_kind     | "Part B"     | "1"
}
