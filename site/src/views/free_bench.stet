// What stands in for a level's heading and target when the player is making a rod of their own.
import icons { Icon }
import ../rules/glass { Color }
import ../saved
import ../workshop

pub view FreeHeading() {
  live rack = workshop.bench.rack

  <hgroup>
    <p class="eyebrow">"No target, every tool"</p>
    <h2>"Free bench"</h2>
  </hgroup>
  <fieldset aria-label="Start from" disabled={not workshop.bench.can_choose_core()}>
    <span>"Start from"</span>
    for color in Color.all {
      <button
        class="plain pot"
        aria-label="Start from {color.name}"
        aria-pressed={color == @rack.core}
        style.background-color={color.hex}
        on.click={workshop.choose_core(color)}
      ></button>
    }
  </fieldset>
}

pub view KeepButton() {
  live is_kept = saved.paperweight_rods.has(workshop.bench.rack.in_hand())

  <button class="primary" disabled={@is_kept or not workshop.can_keep} on.click={workshop.keep()}>
    <Icon name={if @is_kept { icons.check } else { icons.gem }}/>
    if @is_kept { "It's with your finished rods" } else { "Set it in the paperweight" }
  </button>
}
