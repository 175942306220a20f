// Types text as people do, in ways that mustn't change what it means.
import random { Rng }

const spaces = " \t\u{a0}\u{1680}\u{2003}\u{2009}\u{202f}\u{205f}\u{3000}"

// A soft hyphen, zero-width characters and direction marks, as come with text that's been pasted.
const pasted_marks =
  "\u{ad}\u{200b}\u{200c}\u{200d}\u{2060}\u{feff}\u{61c}\u{200e}\u{200f}\u{202a}\u{202c}\u{2066}"

// These can't be seen either, but they belong to the character before them, and aren't trimmed.
pub const attached_marks = "\u{34f}\u{fe0f}"

pub const marks = pasted_marks + attached_marks

fn one_of(edit rng: Rng, characters: Str) -> Text {
  "{rng.choice(characters.char_list()) else panic("there's a choice")}"
}

// Returns up to two of the characters. The usual ones may be on either side of any cell.
pub fn padding(edit rng: Rng, characters: Str = spaces + pasted_marks) -> Text {
  List.filled_by(rng.below(3), _ => one_of(edit rng, characters)).join("")
}

// Returns a spelling that matches the name. The first three kinds make sure that some recur.
pub fn misspelled(edit rng: Rng, name: Str) -> Text {
  match rng.below(8) {
    0 => name
    1 => name.lower_ascii()
    2 => name.upper_ascii()
    else => misspelled_by_letter(edit rng, name)
  }
}

fn misspelled_by_letter(edit rng: Rng, name: Str) -> Text {
  var typed = ""
  for character in name.chars {
    while typed != "" and rng.chance(0.1) { typed += one_of(edit rng, marks) }
    match character {
      ' ' => {
        typed += one_of(edit rng, spaces)
        while rng.chance(0.3) { typed += one_of(edit rng, spaces + marks) }
      }
      'i' => typed += if rng.chance(0.8) { one_of(edit rng, "iIıİ") } else { "I\u{307}" }
      'í' => typed += if rng.chance(0.5) { one_of(edit rng, "íÍ") } else { "ı\u{301}" }
      'Ç' => typed += if rng.chance(0.5) { one_of(edit rng, "Çç") } else { "C\u{200d}\u{327}" }
      else => typed += one_of(edit rng, "{character.upper_ascii()}{character.lower_ascii()}")
    }
  }

  typed
}
