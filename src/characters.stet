// The rules on characters that could make a file, or what's printed from it, look other than it is.

// A name is printed as it is, and may come from someone else's file. So it can't hold a control
// character, a line break, or a code that turns the text after it around. Char.is_unsafe_to_print
// won't do here, as it also takes in the direction marks, which a name may hold.
pub fn can_be_shown(name: Str) -> Bool {
  name.chars.all(char => {
    Int(char) is not 0x00..=0x1f | 0x7f..=0x9f | 0x2028..=0x202e | 0x2066..=0x2069
  })
}

// Whether text follows an odd break, which is one that ends a line in some editors but not here.
// Those editors would show the text outside the comment.
pub fn hides_text(comment: Str) -> Bool {
  var is_past_break = false
  for char in comment.chars {
    match char {
      '\r' | '\u{b}' | '\u{c}' | '\u{85}' | '\u{2028}' | '\u{2029}' => is_past_break = true
      ' ' | '\t' => {}
      else => if is_past_break { return true }
    }
  }

  false
}
