// The study that's open, and the blocks that follow from it. The blocks are never stored, so they
// can't fall behind the painting.
import json
import storage
import ./samples
import ./separation { separate }
import ./spacing { Distance }
import ./study_file { SavedStudy, Study }
import ./survey { Survey }

live slot =
  storage.slot("woodblock-study", Study { design: samples.fuji() }.saved(), from_text: read_saved)

pub live study = @slot.value.study() else panic("only a readable study gets into the slot")
pub live inks = @study.design.inks
pub live gaps = Survey(@inks)
pub live guides = separate(@gaps, @study.distance, @study.order)

fn read_saved(text: Str) -> SavedStudy? {
  saved = try json.try_decode<SavedStudy>(text)
  if saved.study() is none { none } else { saved }
}

pub fn set_distance(distance: Distance) { @slot.set(Study { ..@study, distance }.saved()) }
