import site
import ./blocks_panel { BlocksPanel }
import ./design
import ./shapes
import ./sheet { Sheet }
import ./studio

const config = site.Config { base: "./" }

view Page() {
  <div class="workshop">
    <header>
      <h1><img src="./seal.svg" alt=""/>"Woodblock Color Separator"</h1>
    </header>
    <main>
      <Sheet
        patches={shapes.picture_patches(design.picture_of(studio.inks))}
        role="img"
        aria-label="The study"
      />
    </main>
    <BlocksPanel/>
  </div>
}
