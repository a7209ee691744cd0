// Ways to write labels, which the tests of several rules draw from.
import ./labels { Counter }

pub table Form | before: Str | after: Str {
  pair         | "("         | ")"
  closing      | ""          | ")"
  dotted       | ""          | "."
}

pub fn Form.line(self, label: Str) -> Text { "{@before}{label}{@after} Pay.\n" }

// `number` is from 1 to 99.
pub fn nth_label(counter: Counter, number: Int) -> Text {
  tens = ",x,xx,xxx,xl,l,lx,lxx,lxxx,xc".split(',').list()
  units = ",i,ii,iii,iv,v,vi,vii,viii,ix".split(',').list()
  small = match counter {
    :digits => "{number}"
    :letters | :capital_letters => "{Char(u8(97 + (number - 1) % 26))}".repeat(number.ceil_div(26))
    :roman | :capital_roman => tens[number / 10] + units[number % 10]
  }

  if counter.is_capital { small.upper_ascii() } else { small }
}
