// What a place or a line is called.
import unicode
import ./refusal { Refusal }

pub type Name = Text where not it.is_blank() and it.char_count() <= 28, "Use 1 to 28 letters."

pub fn name_in(typed: Str) -> Name { Name.of(unicode.trim(typed)) else fail Refusal.bad_name }
