import site
import ./design
import ./shapes
import ./sheet { Sheet }
import ./studio

const config = site.Config { base: "./" }

view Page() {
  <main class="flow">
    <h1>"Woodblock Color Separator"</h1>
    <Sheet
      patches={shapes.picture_patches(design.picture_of(studio.study.inks))}
      role="img"
      aria-label="The study"
    />
  </main>
}
