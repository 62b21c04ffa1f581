// Colors, and what a transparent ink does to the one under it.
import codec
import colors

pub data Color { red: u8, green: u8, blue: u8 }

// How much pigment an ink has, as a percentage. The rest is water and rice paste.
pub type Strength = Int where 5 <= it <= 100

pub const paper = Color { red: 250, green: 244, blue: 228 }

// Reads a color such as "#d9452b".
pub fn Color.parse(text: Str) -> Color? {
  [red, green, blue] = (try codec.from_hex(try text.strip_prefix("#"))) else return none
  Color { red, green, blue }
}

pub fn Color.hex(self) -> Text { "#{codec.hex([@red, @green, @blue])}" }

// The form that a view can put in a style.
pub fn Color.css(self) -> colors.Color { colors.rgb(@red, @green, @blue) }

// This color, seen through a coat of ink.
pub fn Color.under(self, pigment: Color, strength: Strength) -> Color {
  // An ink hides nothing, so it can only take light away.
  claim result.red <= @red and result.green <= @green and result.blue <= @blue

  Color {
    red: filtered(@red, pigment.red, strength),
    green: filtered(@green, pigment.green, strength),
    blue: filtered(@blue, pigment.blue, strength),
  }
}

fn filtered(light: u8, pigment: u8, strength: Strength) -> u8 {
  absorbed = Int(light) * (255 - Int(pigment)) * strength / (255 * 100)
  u8(Int(light) - absorbed)
}

pub spec fn is_no_lighter(one: Color, other: Color) -> Bool {
  one.red <= other.red and one.green <= other.green and one.blue <= other.blue
}

// An ink is transparent, so what was darker before a coat is no lighter after it.
pub proof fn shows_through(dark: Color, light: Color, pigment: Color, strength: Strength) {
  about is_no_lighter(dark.under(pigment, strength), light.under(pigment, strength))
  claim if is_no_lighter(dark, light) {
    is_no_lighter(dark.under(pigment, strength), light.under(pigment, strength))
  }
}

// How bright it looks, from 0 to 255,000.
pub fn Color.brightness(self) -> Int { 299 * Int(@red) + 587 * Int(@green) + 114 * Int(@blue) }
