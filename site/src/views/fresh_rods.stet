// The plain rods that can be taken up. They lie by the rack and are seen from the side, so that
// nobody takes them for the pots.
import ../workshop

pub view FreshRods() {
  // A press here while a bundle waits would look like a choice of heart.
  <fieldset
    aria-label="Take up a fresh rod"
    disabled={workshop.cut is not none or workshop.bench.is_matched()}
  >
    <p>"Take up" <small>"Any rod above, or a fresh one. It isn't a move"</small></p>
    <div class="rods">
      for color in workshop.bench.tools().pots {
        <button
          class="ghost"
          class.hinted={workshop.hinted_pick is some(:fresh(hinted)) and hinted == color}
          aria-label="Take up a fresh {color.name} rod"
          on.click={workshop.take_up(:fresh(color))}
        >
          <span class="rod" style.background-color={color.hex}></span>
          {color.label}
        </button>
      }
    </div>
  </fieldset>
}
