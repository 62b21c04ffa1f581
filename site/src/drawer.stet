// The studies that others were opened over, newest first. Undo can't be their only way back, since
// a reload or a change in another tab clears it.
import storage
import ./samples
import ./study { Study }
import ./study_file { SavedStudy, to_saved }

pub const capacity = 12

live slot = storage.slot("woodblock-drawer", List<SavedStudy>(), area: :unsent)

pub live studies = @slot.value.filter_map(saved => saved.study())

// An untouched sample can be opened again anyway, and would only push someone's own work out.
pub fn put_away(study: Study) {
  is_sample = study.design == samples.blank() or samples.all().has(study.design)
  if is_sample and study.carved.is_empty() { return }
  saved = to_saved(study)
  @slot.change(it => it = with_newest(it, saved))
}

fn with_newest(kept: [SavedStudy], newest: SavedStudy) -> List<SavedStudy> {
  claim result.first() == newest and result.size <= capacity

  // Only the oldest study in a full drawer ever makes way.
  claim every i in 0..min(kept.size, capacity - 1) { result.has(kept[i]) }

  var all: List<SavedStudy> = [newest]
  for i, earlier in kept {
    invariant all.size <= i + 1
    invariant every done in 0..min(i, capacity - 1) { all.has(kept[done]) }

    if earlier != newest and all.size < capacity { all.push(earlier) }
  }

  all
}
