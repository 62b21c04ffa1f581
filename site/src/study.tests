import ./guide { Guide, print }
import ./sketches { Doodle, dots, ink, inks_of }
import ./study_file

// The model has one row of eight spots, two columns apart, so that inks often meet.
type Spot = Int where 0 <= it < 8
type Pick = Int where 0 <= it < 12
type Near = Int where 1 <= it <= 6

type Step =
  | mark(Pick)
  | release(Pick)
  | cut(Pick)
  | paint(Pick, Spot)
  | erase(Pick, Pick)
  | add(Spot)
  | remove(Pick)
  | merge(Pick, Pick)
  | distance(Near)
  | order(Order)

type Steps = List<Step> where it.size <= 24

// It knows an ink by its name, and a carved block as a letter and each name's columns.
data Model {
  painted: Map<Text, Set<Int>> = Map(),
  blocks: Map<Int, Map<Text, Set<Int>>> = Map(),
  distance: Int = 3,
}

fn area_of(columns: Set<Int>) -> Area { grid.area_where(cell => columns.has(cell)) }

fn are_clear(one: Set<Int>, other: Set<Int>, distance: Int) -> Bool {
  one.all(a => other.all(b => (a - b).abs() - 1 >= distance))
}

fn Model.printed(self, name: Str) -> Set<Int> { @painted.get(name) else Set() }

fn Model.letter_of(self, name: Str) -> Int? {
  @blocks.keys().first_where(letter => @blocks[letter].has(name))
}

fn Model.is_possible(self) -> Bool {
  @blocks.all((_, block) => {
    block.any((name, _) => not @printed(name).is_empty()) and block.all((name, one) => {
      @printed(name).all(column => one.has(column))
        and block.all((other_name, other) => name == other_name or are_clear(one, other, @distance))
    })
  })
}

// Tries every way of sharing.
fn fewest(areas: [Set<Int>], blocks: [Set<Int>], distance: Int) -> Int {
  area = areas.first() else return blocks.size
  var best = fewest(areas[1..], blocks + [area], distance)
  for i, block in blocks {
    if not are_clear(block, area, distance) { continue }
    var joined: List<Set<Int>> = blocks
    for column in area { joined[i].add(column) }
    best = min(best, fewest(areas[1..], joined, distance))
  }

  best
}

fn guides_of(study: Study) -> List<Guide> {
  separate(Survey(study.design.inks), study.distance, study.order, carved: study.carved)
}

// Takes the step in the model whatever it would break, and returns what the study makes of it.
fn take_step(edit model: Model, study: Study, step: Step, new_name: Str) -> Study {
  (inks, guides) = (study.design.inks, guides_of(study))
  letters = model.blocks.keys()
  match step {
    :mark(pick) => {
      if guides.is_empty() { return study }
      names = guides[pick % guides.size].faces.map(face => inks[face.ink].name)
      if model.letter_of(names[0]) is none {
        var letter = 0
        while letters.has(letter) { letter += 1 }
        model.blocks[letter] = Map.of(names, name => (name, model.printed(name)))
      }

      marked = study.marked(pick % guides.size)
      expect guides_of(marked).map(guide => guide.faces) == guides.map(guide => guide.faces)
      marked
    }
    :release(pick) => {
      model.blocks.retain((letter, _) => letter != pick % 3)
      study.released(pick % 3)
    }
    :cut(pick) => {
      if letters.is_empty() { return study }
      letter = letters[pick % letters.size]
      kept = model.blocks[letter].keys().filter(name => not model.printed(name).is_empty())
      model.blocks[letter] = Map.of(kept, name => (name, model.printed(name)))
      study.with_cuts_done(letter)
    }
    :paint(pick, spot) => {
      chosen = inks[pick % inks.size]
      area = grid.area_where(cell => chosen.area[cell] or cell == 2 * spot)
      before = copy model
      model.painted[chosen.name].add(2 * spot)
      if not model.is_possible() { model = before }
      study.with_ink(pick % inks.size, Ink { ..chosen, area })
    }
    :erase(pick, which) => {
      chosen = inks[pick % inks.size]
      cells = grid.cells_in(chosen.area)
      if cells.is_empty() { return study }
      _ = model.painted[chosen.name].swap_remove(cells[which % cells.size])
      study.with_ink(pick % inks.size, Ink { ..chosen, area: area_of(model.printed(chosen.name)) })
    }
    :add(spot) => {
      if inks.size == 7 { return study }  // More would be too many for `fewest`.
      model.painted[new_name] = Set.of([2 * spot])
      study.with_new_ink(ink(new_name, "#3366cc", dots([(2 * spot, 0)]))) else panic("no room")
    }
    :remove(pick) => {
      if inks.size > 1 { _ = model.painted.swap_remove(inks[pick % inks.size].name) }
      study.without_ink(pick % inks.size) else study
    }
    :merge(pick, other) => {
      (given_up, chosen) = (pick % inks.size, other % inks.size)
      if given_up == chosen { return study }
      for column in model.printed(inks[given_up].name) {
        model.painted[inks[chosen].name].add(column)
      }

      _ = model.painted.swap_remove(inks[given_up].name)
      study.merged(given_up, chosen)
    }
    :distance(distance) => {
      model.distance = distance
      while not model.is_possible() { model.distance -= 1 }
      study.with_distance(distance)
    }
    :order(order) => study.with_order(order)
  }
}

fn expect_alike(model: Model, study: Study) {
  (inks, guides) = (study.design.inks, guides_of(study))
  expect study_file.parse(study_file.write(study)) == study
  expect model.is_possible() and study.distance == model.distance
  expect inks.size == model.painted.size and print(guides, inks) == inks
  for each_ink in inks {
    expect each_ink.area == area_of(model.printed(each_ink.name))
  }

  expect guides.filter_map(guide => guide.letter).sorted() == model.blocks.keys().sorted()
  for guide in guides {
    names = guide.faces.map(face => inks[face.ink].name)
    for i, name in names {
      expect model.letter_of(name) == guide.letter
      expect names[..i].all(
        other => are_clear(model.printed(name), model.printed(other), model.distance)
      )
    }

    block = model.blocks.get(guide.letter else -1) else Map()
    expect grid.mirrored(guide.spare) == grid.area_where(
      cell => block.any((name, wood) => wood.has(cell) and not model.printed(name).has(cell))
    )
  }

  free = model.painted.keys()
    .filter(name => model.letter_of(name) is none)
    .map(name => model.printed(name))
  expect guides.count(guide => guide.letter is none)
    == fewest(free.filter(area => not area.is_empty()), [], model.distance)
}

test "whatever is done to a study, its carved blocks agree with a plain model" (
  spots: [(Spot, Spot); 4],
  first: Pick,
  steps: Steps,
) {
  set_time_limit(120s)
  columns = spots.map(((one, other)) => Set.of([2 * one, 2 * min(other, one + 1)]))
  inks = List.filled_by(4, i => ink("First {i}", "#3366cc", area_of(columns[i])))
  var study = Study(Design { title: "Trial", inks })
  var model = Model {}
  for i, each_ink in inks { model.painted[each_ink.name] = columns[i] }
  for i, step in [Step.mark(first)] + steps {
    before = copy model
    study = take_step(edit model, study, step, "Added {i}") catch refusal {
      match refusal {
        NothingToPrint(blank) => {
          expect model.blocks[blank.letter].all((name, _) => model.printed(name).is_empty())
        }
        OffWood(off) => {
          expect model.blocks[off.letter].any(
            (name, wood) => model.printed(name).any(column => not wood.has(column))
          )
        }
      }

      model = before
      continue
    }

    expect_alike(model, study)
  }
}

test "with nothing carved, any ink merges into any other" (doodle: Doodle, one: Pick, other: Pick) {
  inks = inks_of(doodle)
  (given_up, chosen) = (one % inks.size, other % inks.size)
  if given_up == chosen { return }

  var expected: List<Ink> = inks
  for cell in grid.cells_in(inks[given_up].area) { expected[chosen].area[cell] = true }
  _ = expected.remove(given_up)
  study = Study(Design { title: "Trial", inks }, distance: 7, order: :darkest_first)
  expect study.merged(given_up, chosen)
    == Study { ..study, design: Design { title: "Trial", inks: expected } }
}
