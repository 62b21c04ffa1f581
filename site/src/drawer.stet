// The rules for the list of studies that others were opened over, which saving.stet stores. Undo
// can't be their only way back, since a reload or a change in another tab clears it.
import ./samples
import ./study { Study }
import ./study_file { SavedStudy, to_saved }

pub const capacity = 12

// An untouched sample can be opened again anyway, and would only push someone's own work out.
pub fn to_keep(study: Study) -> SavedStudy? {
  is_sample = study.design == samples.blank() or samples.all().has(study.design)
  if is_sample and study.carved.is_empty() { none } else { to_saved(study) }
}

// The study that was opened leaves the drawer, and the one that it replaced goes in first.
pub fn traded(kept: [SavedStudy], replaced: SavedStudy?, opened: SavedStudy) -> List<SavedStudy> {
  claim if replaced is not none { result.first() == replaced }
  claim every study in result { study == replaced or (kept.has(study) and study != opened) }

  // The replaced study may be in the drawer already, as one too many.
  claim if kept.count(study => study != replaced) <= capacity and replaced != opened {
    result.size <= capacity
  }

  // Going back to a study loses none.
  claim if kept.has(opened) {
    every study in kept { study == opened or result.has(study) }
  }

  // Otherwise only the last study in a full drawer makes way, and only for one that's put in.
  spec safe = if replaced is none { capacity } else { capacity - 1 }
  claim every i, study in kept {
    if kept[..i].count(earlier => earlier != replaced) < safe {
      study == opened or result.has(study)
    }
  }

  var all = List<SavedStudy>()
  if replaced is some(first) { all.push(first) }
  is_back = kept.has(opened)
  for i, study in kept {
    spec others = kept[..i].count(earlier => earlier != replaced)

    invariant all.size <= others + (if replaced is none { 0 } else { 1 })
    invariant if kept[..i].has(opened) and replaced != opened { all.size <= others }
    invariant is_back or all.size <= capacity

    if study != replaced and study != opened and (is_back or all.size < capacity) {
      all.push(study)
    }
  }

  all
}
