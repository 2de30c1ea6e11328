// Text that staff type in.
import unicode

pub type Words = Text
  where not unicode.trim(it).is_empty() and it.char_count() <= 500,
    "must be 1 to 500 characters, and not blank"
