// The dialog where a finished rod is tried in another color. Nothing is saved until it's kept.
import ../presses
import ../rules/glass { Color }
import ../rules/rack { Rack }
import ../rules/recoloring { Recoloring }
import ../saved
import ./pictures { Slice }

pub view CopyDialog(name: Str, original: Rack, on.close) {
  var from: Color? = none
  var to: Color? = none
  live change = recoloring.of(@from, @to)
  live rod = if @change is some(change) {
    change.rod(original.in_hand())
  } else {
    original.in_hand()
  }

  fn choose_from(color: Color) {
    @from = color
    if @to == @from { @to = none }
  }

  fn keep() {
    saved.keep_copy(original, @change else return)
    on.close()
  }

  <presses.Dialog class="copier" aria-labelledby="copier-title" on.close={on.close()}>
    <h2 id="copier-title">"Copy {name}"</h2>
    <div class="preview">
      <Slice
        id="preview"
        rod={@rod}
        pixels={880}
        role="img"
        aria-label="{if @change is none { name } else { "The copy" }}: {@rod.description()}"
      />
    </div>
    <fieldset>
      <legend>"Change"</legend>
      for color in original.in_hand().colors() {
        <Pot
          color={color}
          aria-label="Change {color.name}"
          aria-pressed={@from == some(color)}
          on.click={choose_from(color)}
        />
      }
    </fieldset>
    <fieldset>
      <legend>"To"</legend>
      for color in Color.all {
        <Pot
          color={color}
          aria-label="To {color.name}"
          aria-pressed={@to == some(color)}
          disabled={@from == some(color)}
          on.click={@to = color}
        />
      }
    </fieldset>
    <p role="status">
      if @from is none {
        "Choose the color to change."
      } else if @to is none {
        "Now choose its new color."
      } else if saved.tray.name_of(@rod) is some(kept) {
        "You have this rod already, as {kept}."
      } else {
        "It will be {saved.tray.next_own_name()}."
      }
    </p>
    <footer>
      <button on.click={on.close()}>"Cancel"</button>
      <button class="primary" disabled={@change is none} on.click={keep()}>"Keep the copy"</button>
    </footer>
  </presses.Dialog>
}

view Pot(color: Color, ...button) {
  <button class="ghost choice" ...>
    <span class="pot" style.background-color={color.hex}></span>
    {color.label}
  </button>
}
