// The screen where the game is played: the target and the rod in hand, over the rack.
import icons { Icon }
import extra/zoomable { Zoomable }
import ../motion
import ../rules/book
import ../rules/level { Level }
import ../saved
import ../workshop
import ./commentary
import ./free_bench { FreeHeading, KeepButton }
import ./fresh_rods { FreshRods }
import ./in_hand { InHand }
import ./outcome { Outcome }
import ./pictures { Slice }
import ./primer { Primer }
import ./samples { Samples }
import ./showcase { Showcase }
import ./tools { Tools }

pub view Workbench() {
  <div class="workbench">
    if workshop.bench.level is some(level) {
      <Heading level={level}/>
    } else {
      <header><FreeHeading/></header>
      <div class="keep"><KeepButton/></div>
    }
    <Slices/>
    <div class="rack">
      <Samples/>
      if workshop.bench.tools().takes_up { <FreshRods/> }
    </div>
    <aside>
      // The result waits for the glass to cool, so that the winning move is seen to its end. With
      // reduced motion there's no wait, so it's presses.stet that keeps a double click off it.
      if workshop.bench.grade() is some(grade) and not motion.is_hot {
        <Outcome grade={grade}/>
      } else {
        <Tools/>
        if workshop.job == :pattern(0) { <Primer/> }
        <Corrections/>
      }
    </aside>
  </div>
}

// On a phone these stay in view, while the rack and the tools scroll under them.
view Slices() {
  <div class="slices">
    if workshop.bench.level is some(level) {
      <Target key={level.name} level={level}/>
    } else {
      <figure class="target">
        <Showcase rods={saved.paperweight_rods} design={saved.design}/>
      </figure>
    }
    <figure class="in-hand">
      <InHand final_turn={workshop.bench.level.map(level => turn_of(level)) else 0.0}/>
      <figcaption>"Your rod"</figcaption>
    </figure>
    <p role="status">{commentary.status()}</p>
  </div>
}

view Heading(level: Level) {
  <header>
    <hgroup>
      <p class="eyebrow">
        if workshop.job is :pattern(number) {
          "Flower {number + 1} of {book.levels.size}"
        } else {
          "Beyond the book"
        }
      </p>
      <h2>{level.name}</h2>
      <p>{level.note}</p>
    </hgroup>
  </header>
  <dl class="counts">
    <div class.over={workshop.bench.spent >= level.count_to_beat()}>
      <dt>"Your moves"</dt>
      <dd>"{workshop.bench.spent}"</dd>
    </div>
    <div><dt>"Count to beat"</dt><dd>"{level.count_to_beat()}"</dd></div>
  </dl>
}

// Each target lies at an angle of its own, as a cut slice would.
fn turn_of(level: Level) -> F64 { 0.2 + 0.17 * F64(level.name.size % 7) }

view Target(level: Level) {
  var zoom = zoomable.Zoom.new()

  // The slice is painted again as it's enlarged, so that its finest layers stay sharp.
  live pixels = if @zoom.scale > 2.5 { 2640 } else if @zoom.scale > 1.2 { 1760 } else { 880 }

  <figure class="target">
    <Zoomable label="The target" zoom={edit @zoom} most={8.0}>
      <Slice
        id="target"
        rod={level.target()}
        pixels={@pixels}
        turn={turn_of(level)}
        role="img"
        aria-label="Target: {level.target().description()}"
      />
    </Zoomable>
    <figcaption>"Target"</figcaption>
  </figure>
}

view Corrections() {
  <div class="corrections">
    // Undo keeps its name whether it brings back a cleared rack or steps back a rod. `data-purpose`
    // tells presses.stet which, so that a double click doesn't do the one and then the other.
    <button
      class.hinted={workshop.bench.hint() is some(:go_back(_))}
      data-purpose={if workshop.bench.cleared is none { "step back" } else { "bring back" }}
      disabled={not workshop.bench.can_undo()}
      on.click={workshop.undo()}
    >
      <Icon name={icons.undo_2}/>
      if workshop.cut is none { "Undo" } else { "Cancel" }
    </button>
    <button disabled={not workshop.bench.can_start_over()} on.click={workshop.start_over()}>
      <Icon name={icons.rotate_ccw}/>
      "Start over"
    </button>
    if workshop.bench.level is not none {
      <button disabled={not workshop.bench.can_buy_hint()} on.click={workshop.buy_hint()}>
        <Icon name={icons.lightbulb}/>
        "Hint"
      </button>
      <small>"A hint costs a move, and Undo doesn't give one back."</small>
    }
  </div>
}
