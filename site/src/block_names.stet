// How a block's number and letter are put into words. `block` is its place in the printing order,
// from 0, and `letter` is none unless it's carved.
import ./wood { Letter, letter_name }

// "Block 2"
pub fn numbered(block: Size) -> Text { "Block {block + 1}" }

// "Carved A"
pub fn lettered(letter: Letter) -> Text { "Carved {letter_name(letter)}" }

// "Block 2", or "Block 2 · Carved A"
pub fn heading(block: Size, letter: Letter?) -> Text { and_letter(numbered(block), letter) }

// "Block 2 of 5", or "Block 2 of 5 · Carved A"
pub fn heading_in_set(block: Size, count: Size, letter: Letter?) -> Text {
  and_letter("{numbered(block)} of {count}", letter)
}

// "block 2", or "block 2 (Carved A)"
pub fn in_sentence(block: Size, letter: Letter? = none) -> Text {
  name = "block {block + 1}"
  if letter is some(written) { "{name} ({lettered(written)})" } else { name }
}

fn and_letter(name: Str, letter: Letter?) -> Text {
  if letter is some(written) { "{name} · {lettered(written)}" } else { name }
}
