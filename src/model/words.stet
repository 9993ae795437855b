// The kinds of text that people type.
import unicode

// Names a question, a category or a table. It has one spelling, and is safe in a path.
pub type Name = Text
  where 1 <= it.size <= 64 and it.bytes.all(b => b is 'a'..='z' | '0'..='9' | '_' | '-'),
    "must be 1 to 64 lower-case letters, digits, underscores or hyphens"

// A person's name, a title or the wording of a question.
pub type Label = Text where is_prose(it, 200), "must be 1 to 200 characters, and not blank"

// A reminder. Two are the same only if every character is, so a person judges near misses.
pub type Message = Text where is_prose(it, 1_000), "must be 1 to 1,000 characters, and not blank"

// Why someone proposed or closed a change.
pub type Remark = Text where is_prose(it, 4_000), "must be 1 to 4,000 characters, and not blank"

// Postgres can't store a zero byte.
fn is_prose(text: Str, most: Int) -> Bool {
  text.char_count() <= most and not unicode.trim(text).is_empty() and not text.bytes.has(0)
}

expect is_prose("Âge", 3) and not is_prose("Ages", 3)
expect not is_prose("", 3) and not is_prose(" \n", 3) and not is_prose("a\0", 3)
