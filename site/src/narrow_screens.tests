// Every stage fits from 320 px up, with its figures whole.
import test_tabs { css }
import ./bench { open_on_device }
import ./design { Inks }
import ./samples
import ./sketches { box, ink }

with test_tabs

fn wide_names(count: Size) -> Inks {
  List.filled_by(count, i => ink("W".repeat(24), "#ffc0b0", box(i * 9, 0, 5, 30)))
}

test "no stage scrolls sideways at 320 px, in Fuji or with the widest names" {
  set_time_limit(120s)
  tab = open_on_device(each(samples.fuji().inks, wide_names(3)), 320, 800, has_touch: false)
  for stage in ["Paint", "Carve", "Print", "Slip"] {
    tab.click(stage)
    expect not tab.overflows_horizontally(css("html"))
  }
}
