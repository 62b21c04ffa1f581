import ./schedule { schedule_html }
import ./studio
import ./study_file
import ./svg_files

// A download fails if its name is too long for the disk. Any title that can be typed fits in this.
const max_title_bytes = 180

pub fn save_guide(block: Size) {
  offer(
    "block {block + 1}.svg",
    "image/svg+xml",
    svg_files.guide_svg(studio.guides[block], studio.inks).xml(),
  )
}

pub fn save_impression(count: Size) {
  offer(
    "impression {count}.svg",
    "image/svg+xml",
    svg_files.picture_svg(studio.impressions[count]).xml(),
  )
}

pub fn save_schedule() {
  offer("schedule.html", "text/html", schedule_html(studio.study, studio.guides).text())
}

pub fn save_study() {
  offer("study.json", "application/json", study_file.write(studio.study))
}

fn offer(ending: Str, content_type: Str, contents: Str) {
  name = "{studio.study.design.label().first_bytes(max_title_bytes)} - {ending}"
  Files.download(Files.from_bytes(name, content_type, contents.bytes))
}
