// Decides when two spellings name the same surgeon, or the same room, and how names are ordered.
import unicode

const dot_above: Char = '\u{307}'

// Two names are the same exactly when their keys are.
pub fn key_of(name: Str) -> Text {
  var visible = ""
  for character in name.chars {
    if not is_invisible(character) { visible.push_char(character) }
  }

  with_plain_i(unicode.name_key(unicode.words(visible).join(" ")))
}

// Surgeons are listed in the order of this key. Unlike `key_of`, it keeps a name's inner spaces and
// marks and its form of i, so one can't stand in for the other without moving rows.
pub fn sort_key(name: Str) -> Text { unicode.name_key(name) }

// Turkish pairs i with İ and ı with I, so the four count as one letter. In lower case, İ is an i
// with a second dot, which may come after other accents.
fn with_plain_i(lower: Str) -> Text {
  var plain = "", is_on_i = false
  for character in unicode.nfd(lower.replace("ı", "i")).chars {
    if unicode.category(character) is not :nonspacing_mark { is_on_i = character == 'i' }
    if not (is_on_i and character == dot_above) { plain.push_char(character) }
  }

  plain
}

// Pasted text may bring zero-width spaces, direction marks and soft hyphens, which nobody can see
// to remove.
fn is_stray_mark(character: Char) -> Bool { unicode.category(character) is :format }

// Matching ignores more than stray marks. Variation selectors, for one, can't be seen either.
fn is_invisible(character: Char) -> Bool {
  is_stray_mark(character) or unicode.is_default_ignorable(character)
}

// This leaves the other invisible characters, since its result may be printed as a name, and a
// variation selector at the end chooses how the last letter is drawn.
pub fn trimmed(text: Str) -> Str {
  unicode.trim_where(text, character => character.is_space() or is_stray_mark(character))
}

pub fn is_blank(text: Str) -> Bool {
  text.chars.all(character => character.is_space() or is_invisible(character))
}

// Gives each name its first spelling, so that "dr amin" isn't a second surgeon beside "Dr Amin".
pub type Spellings {
  by_key: Map<Text, Text>,
  by_spelling: Map<Text, Text>,  // a log repeats a few spellings, and keys are slow to make
}
  claim every key, first in @by_key { key_of(first) == key }
  claim every spelling, first in @by_spelling { @by_key.get(key_of(spelling)) == first }

pub fn Spellings.new() -> Spellings { Spellings { by_key: Map(), by_spelling: Map() } }

pub spec fn Spellings.is_usual(self, name: Str) -> Bool { @by_key.get(key_of(name)) == name }

pub spec fn Spellings.keeps_all_of(self, earlier: Spellings) -> Bool {
  every name: Text {
    if earlier.is_usual(name) { @is_usual(name) }
  }
}

// The name isn't a second spelling of one that's known.
pub spec fn Spellings.agrees_with(self, name: Str) -> Bool {
  @is_usual(name) or not @by_key.has(key_of(name))
}

pub fn Spellings.usual(edit self, name: Str) -> Text {
  claim key_of(result) == key_of(name) and @is_usual(result)
  claim @keeps_all_of(old self)

  if @by_spelling.get(name) is some(known) { return known }
  first: Text = @by_key.get_or_insert(key_of(name), name)
  @by_spelling[name] = first
  first
}

// This is `usual` in place. Most names are already right, and so needn't be copied.
pub fn Spellings.respell(edit self, edit name: Text) {
  claim key_of(name) == key_of(old name) and @is_usual(name)
  claim @keeps_all_of(old self)

  if @by_spelling.get(name) is some(known) {
    if known != name { name = known }
  } else {
    name = @usual(name)
  }
}

// This is `usual` for a record that has no say in the spelling. A new name is left as it is.
pub fn Spellings.usual_if_known(self, name: Str) -> Text {
  claim key_of(result) == key_of(name) and @agrees_with(result)

  @by_spelling.get(name) else @by_key.get(key_of(name)) else name
}
