// The studies that others were opened over, newest first. Undo can't be their only way back, since
// a reload or a change in another tab clears it.
import storage
import ./samples
import ./study { Study }
import ./study_file { SavedStudy, to_saved }

pub const capacity = 12

live slot = storage.slot("woodblock-drawer", List<SavedStudy>(), area: :unsent)

pub live studies = @slot.value.filter_map(saved => saved.study())

// The study that's being opened leaves the drawer, and the one that it replaces goes in first.
pub fn trade(replaced: Study, opened: Study) {
  (put_in, taken_out) = (to_keep(replaced), to_saved(opened))
  @slot.change(it => it = traded(it, put_in, taken_out))
}

// An untouched sample can be opened again anyway, and would only push someone's own work out.
fn to_keep(study: Study) -> SavedStudy? {
  is_sample = study.design == samples.blank() or samples.all().has(study.design)
  if is_sample and study.carved.is_empty() { none } else { to_saved(study) }
}

fn traded(kept: [SavedStudy], replaced: SavedStudy?, opened: SavedStudy) -> List<SavedStudy> {
  claim if replaced is not none { result.first() == replaced }
  claim every study in result { study == replaced or (kept.has(study) and study != opened) }
  claim if kept.size <= capacity { result.size <= capacity }

  // Going back to a study loses none.
  claim if kept.has(opened) {
    every study in kept { study == opened or result.has(study) }
  }

  // Otherwise only the last study in a full drawer makes way, and only for one that's put in.
  spec safe = if replaced is none { capacity } else { capacity - 1 }
  claim every i in 0..min(kept.size, safe) { kept[i] == opened or result.has(kept[i]) }

  var all = List<SavedStudy>()
  if replaced is some(first) { all.push(first) }
  is_back = kept.has(opened)
  for i, study in kept {
    invariant all.size <= if kept[..i].has(opened) { i } else { i + 1 }
    invariant is_back or all.size <= capacity

    if study != replaced and study != opened and (is_back or all.size < capacity) {
      all.push(study)
    }
  }

  all
}
