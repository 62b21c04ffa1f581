// The panel that's beside every stage: the distance to keep, and the blocks that it leads to.
import ./block { Block, InkNames }
import ./block_names
import ./edits
import ./grid { cell_mm }
import ./separation { separate }
import ./spacing { Distance, max_distance }
import ./stages
import ./studio
import ./wood { blocks_in_the_way, greatest_distance }

pub view BlocksPanel() {
  live used = studio.inks.count(ink => ink.is_used())
  live blocks = studio.guides.size
  live carved = studio.guides.count(guide => guide.letter is not none)

  <aside class="panel" aria-label="Blocks">
    <hgroup role="status">
      if @used == 0 {
        <h2>"No blocks yet"</h2>
        <p>"Paint something, and it's sorted onto blocks here."</p>
      } else {
        <h2>"{@used.with_noun("ink", "inks")} on {@blocks.with_noun("block", "blocks")}"</h2>
        <p class="progress">"{@carved} carved, {@blocks - @carved} left to carve"</p>
        <p>{sharing_note(@used, @blocks, @carved > 0)}</p>
      }
    </hgroup>
    if studio.plan is some(plan) {
      <p class="plan">
        <b>"Plan {plan.code}"</b>
        <small>
          if @carved == 0 {
            "Carve only from guides that all have this code."
          } else {
            "Make new cuts only from guides with this code. A carved block fits it too, once any spare wood is cut away."
          }
        </small>
      </p>
    }
    <DistanceField/>
    <ol class="blocks">
      for i, guide in studio.guides key i {
        <li>
          <button class="plain" on.click={open_guide(i)}>
            <Block guide={guide} aria-hidden="true"/>
            <span>
              <b>{block_names.numbered(i)}</b>
              <InkNames guide={guide}/>
              if guide.has_spare() { <small>"Spare wood to cut away"</small> }
            </span>
          </button>
        </li>
      }
    </ol>
  </aside>
}

// On a narrow screen, this panel is far below the stage.
fn open_guide(block: Size) {
  stages.show_guide(block)
  Window.scroll_into_view("guide")
}

// With carved blocks it claims less, since those can keep inks from sharing at any distance.
fn sharing_note(inks: Int, blocks: Int, has_carved: Bool) -> Text {
  if inks == blocks {
    if has_carved {
      return "No two inks can share, as long as the carved blocks are kept."
    }

    if inks == 1 { return "Paint another ink far enough away to share it." }
    return "No two inks are far enough apart to share."
  }

  grouping = if has_carved { "grouping that keeps the carved blocks" } else { "grouping" }
  "Sharing saves {(inks - blocks).with_noun("block", "blocks")}, and no {grouping} saves more."
}

// A slider, under a bar for each of its steps that shows how many blocks it would take.
view DistanceField() {
  live distance = studio.study.distance
  live greatest = greatest_distance(studio.carved)
  live counts = List.filled_by(@greatest, i => {
    separate(studio.gaps, i + 1, :lightest_first, carved: studio.carved).size
  })

  <div class="distance">
    <div class="spread">
      <label for="distance">"Distance"</label>
      <output for="distance">
        "{@distance.with_noun("cell", "cells")} · {@distance * cell_mm} mm"
      </output>
    </div>
    <div class="bars">
      for i, count in @counts key i {
        <button
          class="plain"
          tabindex="-1"
          aria-label="{count.with_noun("block", "blocks")} at a distance of {i + 1}"
          aria-pressed={@distance == i + 1}
          style.height="{14 + count * 3}px"
          on.click={edits.set_distance(i + 1)}
        >
          "{count}"
        </button>
      }
      for beyond in @greatest + 1..=max_distance {
        <button class="plain" disabled aria-label="A distance of {beyond} is unavailable">
          "×"
        </button>
      }
    </div>
    <input
      id="distance"
      type="range"
      min="1"
      max={max_distance}
      value={@distance}
      on.input={edits.set_distance(value)}
    />
    <small>
      "The bare wood to keep between inks on one block. Each bar counts the blocks it would take."
    </small>
    if Distance.of(@greatest + 1) is some(too_far) {
      names = blocks_in_the_way(studio.carved, too_far).map(letter => studio.block_name(letter))
      <small class="limit">
        "It can't go above {@greatest.with_noun("cell", "cells")}, or two inks' wood would be too close on {names.join(" and ")}."
      </small>
    }
  </div>
}
