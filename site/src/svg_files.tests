import ./design { picture_of }
import ./guide { guide_for }
import ./plan { plan_of }
import ./sketches { Doodle, inks_of }
import ./tracing { Traced, drawings_in }

test "a guide's file has every one of its inks, reversed and at full size" (doodle: Doodle) {
  inks = inks_of(doodle)
  all_on_one = guide_for(inks, List.filled(inks.size, true))
  plan = plan_of([all_on_one]) else panic("no plan")
  [drawing] = drawings_in(guide_svg(plan, 0, Design { title: "Trial", inks }).text())
    else panic("not one drawing")

  painted = inks.filter(ink => ink.area.has(true))
  expect drawing.faces().map(face => face.printed())
    == painted.map(ink => Traced { fill: ink.tint().hex(), area: ink.area })

  last = drawing.captions.size - 1
  expect drawing.captions[..3] == ["Already reversed.", "Block 1 of 1 · Plan {plan.code}", "Trial"]
  expect drawing.captions[3..last].join(", ") == painted.map(ink => ink.name).join(", ")
  expect drawing.captions[last]
    == "Measure before carving: at full size, the stop below is 32 mm long, and the marks span 320 mm."
}

test "a picture's file has each cell in its color, at full size" (doodle: Doodle) {
  picture = picture_of(inks_of(doodle))
  [drawing] = drawings_in(picture_svg(picture).text()) else panic("not one drawing")
  expect drawing.colors() == picture.map(color => color.hex())
}
