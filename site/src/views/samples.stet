// The rack of samples, one for each rod so far. While a bundle waits, they're its choice of heart.
// Otherwise a press takes one up, where that's offered.
import icons { Icon }
import ../rules/rod { Rod }
import ../workshop
import ./pictures { Slice }

pub view Samples() {
  live rack = workshop.bench.rack

  <ol
    id="rack"
    tabindex="-1"
    aria-label="The rack"
    class.choosing={workshop.cut is not none}
    style.--rods={@rack.rods.size}
  >
    for place, rod in @rack.rods key place {
      <li class.in-hand={place == @rack.held} aria-current={place == @rack.held}>
        if workshop.cut is not none and place != @rack.held {
          <Heart place={place} rod={rod}/>
        } else if workshop.cut is none and workshop.bench.can_take_up(:rod(place)) {
          <ToTakeUp place={place} rod={rod}/>
        } else {
          <div class="sample">
            <Slice rod={rod} pixels={128} role="img" aria-label={rod.description()}/>
            <Number place={place}/>
          </div>
        }
      </li>
    }
  </ol>
}

view Heart(place: Size, rod: Rod) {
  <button
    class="plain sample heart"
    class.hinted={workshop.hinted_move is some(:bundle(_, heart)) and heart == place}
    aria-label="Around rod {place + 1}"
    on.pointerenter={workshop.try_heart(place)}
    on.pointerleave={workshop.try_heart(none)}
    on.focus={workshop.try_heart(place)}
    on.click={workshop.bundle_around(place)}
  >
    <Slice rod={rod} pixels={128} aria-hidden="true"/>
    <Number place={place}/>
  </button>
}

view ToTakeUp(place: Size, rod: Rod) {
  <button
    class="plain sample"
    class.hinted={workshop.hinted_pick is some(:rod(hinted)) and hinted == place}
    aria-label="Take up rod {place + 1}"
    aria-description={rod.description()}
    aria-pressed={place == workshop.bench.rack.held}
    on.click={workshop.take_up(:rod(place))}
  >
    <Slice rod={rod} pixels={128} aria-hidden="true"/>
    <Number place={place}/>
  </button>
}

view Number(place: Size) {
  <span class="number">
    if place == workshop.bench.rack.held { <Icon name={icons.hand}/> }
    "{place + 1}"
  </span>
}
