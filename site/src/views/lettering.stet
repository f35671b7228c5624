// Chooses a size of letters in which a name fits its desk. Sizes are in floor units.
import unicode

pub const smallest_letters = 8

pub fn letter_size(name: Str, desk_width: Int) -> Int {
  words = name.words().list()
  widest_word = words.map(word => width_of(word)).max() else 1

  // A name of several words may take two lines.
  widest_line = max(widest_word, width_of(name) / 2)
  largest = if words.size > 1 { 15 } else { 18 }
  ((desk_width - 12) * 100 / widest_line).clamp(smallest_letters, largest)
}

const wide_letters = "mwMWæœƠƯмфшщъыюљњЖМФЪπφψωΜΦΨ"
const widest_letters = "ÆŒШЩЫЮЉЊ"

// This is a guess at bold letters, in hundredths of their size.
fn width_of(text: Str) -> Int {
  var width = 0
  for letter in text.chars {
    width += match letter {
      'f' | 'i' | 'j' | 'l' | 'r' | 't' | 'I' | ' ' => 38
      _ if wide_letters.contains("{letter}") => 95
      _ if widest_letters.contains("{letter}") => 110
      '\u{2e80}'..='\u{d7af}' => 100  // Chinese, Japanese and Korean characters are square.
      _ if unicode.is_upper(letter) => 75
      'ж' | 'σ' => 70
      else => 62
    }
  }

  width
}

expect letter_size("Mohammed", 100) < letter_size("Kristina", 100)
expect letter_size("", 100) == 18
