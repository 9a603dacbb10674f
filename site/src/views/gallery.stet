// The screen where finished rods are set in a paperweight.
import icons { Icon }
import ../paint/layout { Pattern }
import ../rules/glass { Color }
import ../rules/rack { Rack }
import ../rules/seats { most_seats }
import ../rules/tray { Cane }
import ../saved
import ../screens
import ./copy_dialog { CopyDialog }
import ./pictures { Slice }
import ./showcase { Showcase }

pub view Gallery() {
  live rods = saved.paperweight_rods

  <div class="gallery">
    <div class="table"><Showcase rods={@rods} design={saved.design}/></div>
    <aside>
      <hgroup>
        <h2>"Your paperweight"</h2>
        <p role="status">{summary(seats.candidates(saved.tray).size)}</p>
      </hgroup>
      if saved.tray.canes.is_empty() {
        <button class="primary" on.click={screens.show(:bench)}>"Go to the bench"</button>
      } else {
        <Patterns/>
        <Grounds/>
        <div class="actions">
          <button disabled={@rods.size < 2} on.click={saved.rearrange()}>
            <Icon name={icons.shuffle}/>
            "Rearrange"
          </button>
          <button class="primary" on.click={await showcase.download(@rods, saved.design)}>
            <Icon name={icons.download}/>
            "Save a picture"
          </button>
        </div>
        <FinishedRods/>
      }
    </aside>
  </div>
}

fn summary(candidate_count: Size) -> Text {
  if saved.tray.canes.is_empty() {
    return "It's empty for now. Every rod that you finish is sliced and set in it."
  }

  if candidate_count == 0 { return "Pick some of your rods to set in it." }
  if candidate_count > most_seats {
    return "It has room for the newest {most_seats} of these {candidate_count} rods."
  }

  "It holds slices of {candidate_count.with_noun("rod", "rods")}."
}

view Patterns() {
  <fieldset>
    <legend>"Pattern"</legend>
    <div class="segmented">
      for pattern in Pattern.all {
        <button
          aria-pressed={pattern == saved.design.pattern}
          on.click={saved.set_pattern(pattern)}
        >
          {pattern.label}
        </button>
      }
    </div>
  </fieldset>
}

view Grounds() {
  <fieldset>
    <legend>"Ground"</legend>
    <div class="grounds">
      for color in Color.all {
        <button
          class="plain pot"
          aria-label="{color.label} ground"
          aria-pressed={color == saved.design.ground}
          style.background-color={color.hex}
          on.click={saved.set_ground(color)}
        ></button>
      }
    </div>
  </fieldset>
}

// How far the player has got with a copy. Leaving the screen ends it.
type Copying = not_begun | choosing_rod | choosing_colors(name: Text, original: Rack)

view FinishedRods() {
  var copying = Copying.not_begun
  live is_choosing = @copying is :choosing_rod

  // This hears Escape wherever the focus is.
  task cancel_on_escape {
    run while @is_choosing

    await Window.wait_for_key("Escape")
    stop_copying()
  }

  // The focus goes to the legend, since the browser would scroll to the middle of a long tray.
  fn start_copying() {
    @copying = :choosing_rod
    Window.focus("tray-legend")
    Window.scroll_into_view("tray-legend")
  }

  fn stop_copying() {
    @copying = :not_begun
    Window.focus("copy")
  }

  fn press(cane: Cane, has_seat: Bool) {
    if not @is_choosing { return saved.switch_seat(cane, not has_seat) }
    @copying = :choosing_colors(cane.name, cane.rack() else panic("a damaged rod has no button"))
  }

  if @is_choosing {
    <button on.click={stop_copying()}>"Cancel"</button>
  } else if saved.tray.canes.any(cane => cane.rod() is not none) {
    <button id="copy" on.click={start_copying()}>
      <Icon name={icons.palette}/>
      "Copy in another color"
    </button>
  }
  <fieldset class.choosing={@is_choosing}>
    <legend id="tray-legend" tabindex="-1">
      "Finished rods"
      <small>
        if @is_choosing { "Press the one to copy" } else { "Press one to take it out or put it in" }
      </small>
    </legend>
    <div class="tray">
      // A press can move a rod to the end, and its button and the focus go with it.
      for place, cane in saved.tray.canes key (cane.name, cane.core, cane.origins) {
        rod = cane.rod() else continue
        has_seat = saved.seat_marks[place]
        <button
          class="plain"
          class.out={not has_seat}
          aria-label={if @is_choosing { "Copy {cane.name}" } else { cane.name }}
          data-tip={cane.name}
          aria-pressed={if @is_choosing { none } else { some(has_seat) }}
          on.click={press(cane, has_seat)}
        >
          <Slice rod={rod} pixels={128} aria-hidden="true"/>
        </button>
      }
    </div>
  </fieldset>
  if @copying is :choosing_colors(name, original) {
    <CopyDialog name={name} original={original} on.close={stop_copying()}/>
  }
}
