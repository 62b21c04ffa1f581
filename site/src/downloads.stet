import ./a4_guides { a4_guides_html }
import ./plan { Plan }
import ./schedule { schedule_html }
import ./studio
import ./study_file
import ./svg_files

// A download fails if its name is too long for the disk. Any title that can be typed fits in this.
const max_title_bytes = 180

pub fn save_guide(block: Size) {
  offer(
    "{open_plan().code} - block {block + 1}.svg",
    "image/svg+xml",
    svg_files.guide_svg(open_plan(), block, studio.study.design).xml(),
  )
}

pub fn save_a4_guides() {
  offer(
    "{open_plan().code} - guides for A4.html",
    "text/html",
    a4_guides_html(open_plan(), studio.study.design).text(),
  )
}

pub fn save_impression(count: Size) {
  offer(
    "{open_plan().code} - impression {count}.svg",
    "image/svg+xml",
    svg_files.picture_svg(studio.impressions[count]).xml(),
  )
}

pub fn save_schedule() {
  offer(
    "{open_plan().code} - schedule.html",
    "text/html",
    schedule_html(studio.study, open_plan()).text(),
  )
}

pub fn save_study() {
  offer("study.json", "application/json", study_file.write(studio.study))
}

fn open_plan() -> Plan {
  studio.plan else panic("a blank sheet offers no such download")
}

fn offer(ending: Str, content_type: Str, contents: Str) {
  name = "{studio.study.design.label().first_bytes(max_title_bytes)} - {ending}"
  Files.download(Files.from_bytes(name, content_type, contents.bytes))
}
