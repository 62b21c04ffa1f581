// What the page says when it won't make a change, or makes only part of one.
import ./design { Ink }
import ./studio { block_name }
import ./wood { Letter }

const release_first = "Release the block first, in Carve."

pub fn nothing_to_print(letter: Letter) -> Text {
  "That would leave {block_name(letter)} with nothing to print. {release_first}"
}

pub fn merge_off_wood(given_up: Ink, chosen: Ink, letter: Letter) -> Text {
  "{given_up.label()} can't be merged into {chosen.label()}, which can only print on its own wood, on {block_name(letter)}. {release_first}"
}

pub fn stroke_off_wood(ink: Ink, letter: Letter) -> Text {
  "{ink.label()} can only be painted on its own wood, on {block_name(letter)}. The rest of the stroke was dropped."
}

pub fn cannot_move(ink: Ink, letter: Letter) -> Text {
  "{ink.label()} can't be moved, since it's cut in {block_name(letter)}."
}

pub fn no_room(title: Str) -> Text {
  "{title} wasn't opened, since this browser has no room to keep the open study. Save your work as a file before you clear this site's storage."
}

pub fn not_a_study(file_name: Str) -> Text {
  "{file_name} isn't a study that this page can read. Nothing was changed."
}
