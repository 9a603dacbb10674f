// The screen where finished rods are set in a paperweight.
import ../paint/seating { most_rods }
import ../saved
import ../screens
import ./showcase { Showcase }

pub view Gallery() {
  live set_rods = saved.tray.set_rods()
  live rods = @set_rods[..min(@set_rods.size, most_rods)].list()

  <div class="gallery">
    <div class="table"><Showcase rods={@rods} pattern={:rings} ground={:blue}/></div>
    <aside>
      <hgroup>
        <h2>"Your paperweight"</h2>
        <p>{summary(@set_rods.size)}</p>
      </hgroup>
      if saved.tray.canes.is_empty() {
        <button class="primary" on.click={screens.show(:bench)}>"Go to the bench"</button>
      }
    </aside>
  </div>
}

fn summary(set_count: Size) -> Text {
  if saved.tray.canes.is_empty() {
    return "It's empty for now. Every rod that you finish is sliced and set in it."
  }

  if set_count > most_rods {
    return "It has room for the newest {most_rods} of these {set_count} rods."
  }

  "It holds slices of {set_count.with_noun("rod", "rods")}."
}
