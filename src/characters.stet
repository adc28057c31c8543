import unicode

// A character that can't be seen and isn't a space, such as a direction mark.
pub fn is_invisible(character: Char) -> Bool {
  if character.is_space() { return false }

  unicode.is_default_ignorable(character)
    or unicode.category(character) is :control | :format
    or character == '\u{2800}'  // the blank of Braille
}

pub fn is_blank(character: Char) -> Bool { character.is_space() or is_invisible(character) }
