import ./printing_order { Order }
import ./separation { separate }
import ./sketches { Doodle, dots, ink, inks_of }
import ./spacing { Distance }
import ./survey { Survey }

fn code_for(inks: [Ink], distance: Distance, order: Order = :lightest_first) -> Text? {
  plan_of(separate(Survey(inks), distance, order)).map(plan => plan.code)
}

// These codes were worked out by another program. If they change, guides that are already on paper
// no longer match the page.
test "two cells have a code for each way of carving them, and always the same one" {
  yellow = ink("Yellow", "#ffff00", dots([(0, 0)]))
  blue = ink("Blue", "#0000ff", dots([(4, 0)]))
  expect code_for([yellow, blue], each(1, 2, 3)) == "TJ3RCHM9"
  expect code_for([blue, yellow], 3) == "TJ3RCHM9"
  expect code_for([yellow, blue], 4) == "C225FC9V"
  expect code_for([yellow, blue], 4, order: :darkest_first) == "76NPREV7"
  expect code_for([ink("Both", "#ffff00", dots([(0, 0), (4, 0)]))], 3) == "WP77XWVW"
}

test "a code has eight capitals and digits, and none that looks like another" (doodle: Doodle) {
  code = code_for(inks_of(doodle), 3) else return
  expect code.size == 8
  for symbol in code.bytes {
    expect symbol is 'A'..='Z' | '0'..='9' and not "0ODQ1ILZSGBU".has(symbol)
  }
}
