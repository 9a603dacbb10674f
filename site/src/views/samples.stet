// The rack of samples, one for each rod so far. While a bundle waits, they're its choice of heart.
import ../workshop
import ./pictures { Slice }

pub view Samples() {
  live rack = workshop.bench.rack

  <ol id="rack" tabindex="-1" aria-label="The rack" class.choosing={workshop.cut is not none}>
    for place, rod in @rack.rods key place {
      <li class.in-hand={place == @rack.steps()}>
        if workshop.cut is not none and place < @rack.steps() {
          <button
            class="plain sample"
            class.hinted={workshop.hinted_move is some(:bundle(_, heart)) and heart == place}
            aria-label="Around rod {place + 1}"
            on.pointerenter={workshop.try_heart(place)}
            on.pointerleave={workshop.try_heart(none)}
            on.focus={workshop.try_heart(place)}
            on.click={workshop.bundle_around(place)}
          >
            <Slice rod={rod} pixels={128} aria-hidden="true"/>
            "{place + 1}"
          </button>
        } else {
          <div class="sample">
            <Slice rod={rod} pixels={128} role="img" aria-label={rod.description()}/>
            "{place + 1}"
          </div>
        }
      </li>
    }
  </ol>
}
