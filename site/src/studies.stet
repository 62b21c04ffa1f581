// The dialog in which a study is named, saved to a file, or swapped for another.
import icons { Icon }
import uploads
import widgets/dialog
import widgets/toasts
import ./design { Design }
import ./downloads
import ./drawer
import ./edits
import ./refusals
import ./samples
import ./saving
import ./shapes
import ./sheet { Sheet }
import ./studio
import ./study { Study }
import ./study_file

// A study with every ink takes about 26 KB, so there's no need to read a file that's this large.
const max_file_bytes = 1_000_000

pub view StudiesDialog(on.close) {
  var problem: Text? = none

  fn open(study: Study) {
    is_another = study != studio.study
    edits.open(study) catch refusal {
      @problem = refusals.no_room(refusal.title)
      return Window.scroll_into_view("problem")
    }

    if is_another {
      toasts.show("Opened {study.design.label()}. Undo brings back the study before it.")
    }

    on.close()
  }

  action open_file(file: File) {
    restart if running

    if await read_study(file) is some(study) {
      open(study)
    } else {
      @problem = refusals.not_a_study(Files.name(file))
    }
  }

  <dialog.Dialog class="studies" aria-label="Studies" on.close={on.close()}>
    <div class="spread">
      <h2>"This study"</h2>
      <button class="ghost icon" aria-label="Close" on.click={on.close()}>
        <Icon name={icons.x}/>
      </button>
    </div>
    <div class="current">
      <label>
        "Title"
        <input maxlength="60" value={studio.study.design.title} on.input={edits.set_title(value)}/>
      </label>
      <button on.click={downloads.save_study()}>
        <Icon name={icons.download}/>"Save as a file"
      </button>
    </div>
    <small>
      "This browser keeps this study, and the last {drawer.capacity} that you replaced. To keep one for good, save it as a file."
    </small>
    <div class="spread">
      <h2>"Open another"</h2>
      <uploads.FileButton
        accept=".json"
        multiple={false}
        on.files={for file in value { open_file(file) }}
      >
        <Icon name={icons.folder_open}/>"Open a file"
      </uploads.FileButton>
    </div>
    if @problem is some(problem) {
      <p id="problem" class="alert danger" role="alert">{problem}</p>
    }
    <Gallery on.choose={open(Study(value))}/>
    <Replaced on.choose={open(value)}/>
  </dialog.Dialog>
}

fn read_study(file: File) -> Study? {
  if Files.size(file) > max_file_bytes { return none }
  text = await Files.read_text(file)
  study_file.parse(try text)
}

view Gallery(on.choose: Design) {
  <div class="gallery">
    for sample in [samples.blank()] + samples.all() key sample.title {
      <button class="plain" on.click={on.choose(sample)}>
        <Thumbnail shown={sample}/>
        if sample == samples.blank() { "Blank sheet" } else { {sample.title} }
      </button>
    }
  </div>
}

view Replaced(on.choose: Study) {
  // A study leaves the list as it's opened, but the open one can still be there: if full storage or
  // a crash cut a trade short, if an earlier version of the page left it in, or if edits have made
  // it the same as a listed one. Choosing it would do nothing, so it isn't offered.
  live others = saving.listed.filter(study => study != studio.study)

  if not @others.is_empty() {
    <h2>"Replaced earlier"</h2>
    <div class="gallery replaced">
      for i, study in @others key i {
        <button class="plain" on.click={on.choose(study)}>
          <Thumbnail shown={study.design}/>
          {study.design.label()}
        </button>
      }
    </div>
  }
}

view Thumbnail(shown: Design) {
  <Sheet patches={shapes.picture_patches(design.picture_of(shown.inks))} aria-hidden="true"/>
}
