// The names of people and rooms, and when two spellings are the same name.
import unicode

pub type Name = Text where not it.is_blank(), "can't be blank"

// Two names are the same if they differ only in case or in plain spaces. A saved sheet is checked
// by this key, so if it took more names for the same, some sheets would no longer open.
pub fn name_key(name: Str) -> Text {
  unicode.name_key(name).split(' ').list().filter(word => not word.is_empty()).join(" ")
}

// Names also read alike if they differ only as keyboards and web pages make them differ.
pub fn read_alike(a: Str, b: Str) -> Bool { reading_key(a) == reading_key(b) }

pub fn reading_key(name: Str) -> Text { with_plain_marks(name_key(name)) }

fn with_plain_marks(name: Str) -> Text {
  var plain = ""
  for letter in name.chars {
    match letter {
      '’' | '‘' | 'ʼ' => plain.add("'")
      '\u{2010}'..='\u{2014}' => plain.add("-")
      else => if not unicode.is_default_ignorable(letter) { plain.push_char(letter) }
    }
  }

  unicode.words(plain).join(" ")
}
