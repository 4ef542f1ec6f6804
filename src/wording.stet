// The texts that people write, and their sizes.

pub type Name = Text
  where 1 <= it.char_count() <= 200 and not it.is_blank(),
    "must be 1 to 200 characters, and not blank"
