// Reads a time exactly. The library's `parse_duration` rounds, and takes a time that's too long for
// a malformed one, so here it only says which forms and units there are.
import time
import ./commands { Span }

// A number with its unit. `1h30.5m` has two.
type Term { whole: [u8], fraction: [u8], unit_nanos: Int }

// A millisecond is 10 to this power of nanoseconds.
const ms_place = 6

// Returns none unless the word is a time, isn't negative, and is a whole number of milliseconds.
// One that's longer than any Duration comes back as the longest.
pub fn parse(word: Str) -> Span? {
  if word is "0" | "+0" | "-0" { return 0s }
  _ = try time.parse_duration(with_small_numbers(word))
  span = try total(terms_of(word))
  if word.starts_with("-") and span > 0s { none } else { span }
}

// Puts 1 in place of each run of digits.
fn with_small_numbers(word: Str) -> Text {
  runs = word.bytes.chunks_by(byte => byte.is_digit())
  runs.map(run => if run[0].is_digit() { "1" } else { run.utf8_lossy() }).join("")
}

// The word has to be well formed. The P and the T of ISO 8601 are skipped, and its units then mean
// the same in lower case.
fn terms_of(word: Str) -> List<Term> {
  runs = word.trim_chars(ascii_set("+-PT")).bytes
    .chunks_by(byte => byte.is_digit() or byte == '.')
    .list()
  var terms = List<Term>()
  for pair in runs.chunks(2) {
    (whole, fraction) = pair[0].cut('.')
    unit = pair[1].utf8_lossy().trim_suffix("T").lower_ascii()
    thousand = time.parse_duration("1000{unit}") else panic("a well-formed time has known units")
    terms.push(Term { whole, fraction: fraction else [], unit_nanos: thousand.micros() })
  }

  terms
}

// Adds up the nanoseconds a decimal place at a time, from the right, so that a number may have any
// length. Returns none unless every place below the millisecond comes to 0.
fn total(terms: [Term]) -> Span? {
  var first = 0, end = ms_place
  for term in terms {
    first = min(first, -term.fraction.size)
    end = max(end, term.whole.size)
  }

  var span = 0s, place_value = 1ms, carry = 0
  for place in first..end {
    sum = carry + terms.sum(term => term.digit_at(place) * term.unit_nanos)
    carry = sum / 10
    if place >= ms_place {
      span += place_value * (sum % 10)
      place_value *= 10
    } else if sum % 10 != 0 {
      return none
    }
  }

  span + place_value * carry
}

// Place 0 has the ones, and place -1 the tenths. Where nothing is written, the digit is 0.
fn Term.digit_at(self, place: Int) -> Int {
  digit = if place < 0 { @fraction.get(-place - 1) } else { @whole.get(@whole.size - 1 - place) }
  Int(digit else '0') - '0'
}
