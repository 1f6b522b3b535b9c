// What a place or a line is called.
pub type Name = Text where not it.is_blank() and it.char_count() <= 28, "Use 1 to 28 letters."
