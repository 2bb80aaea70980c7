// The fields that an agency describes its vessels by.
import json { Json }

// A name that's used in paths and definitions, such as gross_tonnage. It has only one spelling, so
// that "Deckhand" can't silently fail to match "deckhand".
pub type Key = Text where is_key(it), "must be 1 to 40 lower-case letters, digits or underscores"

fn is_key(text: Str) -> Bool {
  1 <= text.size <= 40 and text.bytes.all(byte => byte is 'a'..='z' | '0'..='9' | '_')
}

pub type Title = Text where not it.is_blank() and it.size <= 200, "must be 1 to 200 bytes of text"
pub type Keys = List<Key> where 1 <= it.size <= 300, "must have 1 to 300 items"

// A field with `choices` holds one of them, and any other holds a number.
pub data Field is Json { title: Title, choices: Keys? = none }
