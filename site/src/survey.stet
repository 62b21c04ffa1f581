// The narrowest gap between each pair of inks. Measuring is the slow part of a plan, and it doesn't
// depend on the distance, so it's done once for each design.
import ./design { Ink }
import ./grouping { Clashes }
import ./spacing { Distance, Gap, are_apart, leaves_room, narrowest_gap }

// Each ink has its gaps to the inks before it.
pub type Survey { pub readonly inks: List<Ink>, gaps: List<List<Gap?>> }
  claim @gaps.size == @inks.size and every later in 0..@gaps.size {
    @gaps[later].size == later and every earlier in 0..later {
      @gaps[later][earlier] == narrowest_gap(@inks[later].area, @inks[earlier].area)
    }
  }

pub fn Survey.new(inks: [Ink]) -> Survey {
  claim result.inks == inks

  gaps = List.filled_by(inks.size, later => {
    List.filled_by(later, earlier => narrowest_gap(inks[later].area, inks[earlier].area))
  })

  Survey { inks, gaps }
}

// It's none if either ink is unused, or if they're the same one.
pub fn Survey.gap(self, one: Size, other: Size) -> Gap? {
  if one == other { none } else { @gaps[max(one, other)][min(one, other)] }
}

pub fn Survey.clashes(self, distance: Distance) -> Clashes {
  claim result.size == @inks.size
  claim every later in 0..@inks.size {
    every earlier in 0..later {
      result[later][earlier] == not are_apart(@inks[later].area, @inks[earlier].area, distance)
    }
  }

  List.filled_by(@inks.size, one => {
    List.filled_by(@inks.size, other => not leaves_room(@gap(one, other), distance))
  })
}
