// Which stage of the work is on show.
import ./painter

pub table Stage | label: Str {
  paint         | "Paint"
  carve         | "Carve"
  print         | "Print"
  slip          | "Slip"
}

pub var current = Stage.paint

// There may have come to be fewer blocks since this one was chosen.
pub var chosen_guide: Size = 0

pub fn go_to(next: Stage) {
  painter.drop_stroke()
  @current = next
}

pub fn show_guide(block: Size) {
  @chosen_guide = block
  go_to(:carve)
}
