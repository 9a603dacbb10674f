// The screen where finished rods are set in a paperweight.
import icons { Icon }
import ../paint/seating { Pattern, most_rods }
import ../rules/glass { Color }
import ../saved
import ../screens
import ./pictures { Slice }
import ./showcase { Showcase }

pub view Gallery() {
  live rods = saved.paperweight_rods

  <div class="gallery">
    <div class="table"><Showcase rods={@rods} design={saved.design}/></div>
    <aside>
      <hgroup>
        <h2>"Your paperweight"</h2>
        <p role="status">{summary(saved.tray.set_rods().size)}</p>
      </hgroup>
      if saved.tray.canes.is_empty() {
        <button class="primary" on.click={screens.show(:bench)}>"Go to the bench"</button>
      } else {
        <Patterns/>
        <Grounds/>
        <div class="actions">
          <button disabled={@rods.size < 2} on.click={saved.rearrange()}>
            <Icon name={icons.shuffle}/>
            "Rearrange"
          </button>
          <button class="primary" on.click={await showcase.download(@rods, saved.design)}>
            <Icon name={icons.download}/>
            "Save a picture"
          </button>
        </div>
        <FinishedRods/>
      }
    </aside>
  </div>
}

fn summary(set_count: Size) -> Text {
  if saved.tray.canes.is_empty() {
    return "It's empty for now. Every rod that you finish is sliced and set in it."
  }

  if set_count == 0 { return "Pick some of your rods to set in it." }
  if set_count > most_rods {
    return "It has room for the newest {most_rods} of these {set_count} rods."
  }

  "It holds slices of {set_count.with_noun("rod", "rods")}."
}

view Patterns() {
  <fieldset>
    <legend>"Pattern"</legend>
    <div class="segmented">
      for pattern in Pattern.all {
        <button
          aria-pressed={pattern == saved.design.pattern}
          on.click={saved.set_pattern(pattern)}
        >
          {pattern.label}
        </button>
      }
    </div>
  </fieldset>
}

view Grounds() {
  <fieldset>
    <legend>"Ground"</legend>
    <div class="grounds">
      for color in Color.all {
        <button
          class="plain pot"
          aria-label="{color.label} ground"
          aria-pressed={color == saved.design.ground}
          style.background-color={color.hex}
          on.click={saved.set_ground(color)}
        ></button>
      }
    </div>
  </fieldset>
}

view FinishedRods() {
  <fieldset>
    <legend>"Finished rods" <small>"Press one to take it out or put it in"</small></legend>
    <div class="tray">
      // A press can move a rod to the end, and its button and the focus go with it.
      for place, cane in saved.tray.canes key (cane.name, cane.core, cane.moves) {
        rod = cane.rod() else continue
        has_seat = saved.seated[place]
        <button
          class="plain"
          aria-label={cane.name}
          data-tip={cane.name}
          aria-pressed={has_seat}
          on.click={saved.set_seat(cane, not has_seat)}
        >
          <Slice rod={rod} pixels={128} aria-hidden="true"/>
        </button>
      }
    </div>
  </fieldset>
}
