// What takes the place of the tools once the target is matched.
import ../rules/level { Grade }
import ../saved
import ../workshop

pub view Outcome(grade: Grade) {
  <section aria-label="Result">
    <Stars count={grade.stars}/>
    <h3>{grade.praise}</h3>
    <p>"You made it in {workshop.bench.spent} moves. {advice(grade)}"</p>
    <button class="primary" autofocus on.click={workshop.open(workshop.job.next(saved.scores))}>
      "Next flower"
    </button>
    <button on.click={workshop.see_in_paperweight()}>"See it in the paperweight"</button>
    <button class="ghost" on.click={workshop.start_over()}>"Make it again"</button>
  </section>
}

fn advice(grade: Grade) -> Text {
  level = workshop.bench.level else return ""
  match grade {
    :flawless => "It can't be done in fewer."
    :beaten => "It can be done in {level.fewest_moves()}."
    :matched => "To beat the count, take fewer than {level.count_to_beat()}."
  }
}

pub view Stars(count: Int) {
  <span class="stars" role="img" aria-label="{count} of 3 stars">
    for star in 0..3 { <span class.earned={star < count}>"★"</span> }
  </span>
}
