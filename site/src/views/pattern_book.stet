// Every target, with the player's best result on each.
import icons { Icon }
import extra/data_table/pagination { Pagination }
import ../rules/book
import ../rules/job
import ../rules/level { Level }
import ../rules/wildflower
import ../saved
import ../workshop
import ./outcome { Stars }
import ./pictures { Slice }

// Painting a slice takes a while, so the book only shows this many matched wildflowers at once.
const wildflowers_a_page = 12

pub view PatternBook() {
  live matched = book.levels.count(level => saved.scores.grade(level) is not none)
  live stars = book.levels.sum(level => saved.scores.stars(level))
  live wild = job.first_unmatched_wildflower(saved.scores)

  <hgroup>
    <p class="eyebrow">
      "{@matched} of {book.levels.size} matched · {@stars} of {3 * book.levels.size} stars"
    </p>
    <h2>"Pattern book"</h2>
    <p>
      "A match earns one star, beating the count earns two, and the fewest possible moves earn three."
    </p>
  </hgroup>
  <ul>
    for number, level in book.levels key number {
      <li><Pattern level={level} on.click={workshop.open(:pattern(number))}/></li>
    }
    <li><Pattern level={wildflower.level(@wild)} on.click={workshop.open(:wild(@wild))}/></li>
    <li>
      <button class="plain pattern" on.click={workshop.open(:free)}>
        <span class="blank"><Icon name={icons.flame}/></span>
        <strong>"Free bench"</strong>
        <small>"Every tool, and a flower of your own"</small>
      </button>
    </li>
  </ul>
  <MatchedWildflowers/>
}

view MatchedWildflowers() {
  var chosen_page: Size = 1
  live pages =
    job.scored_wildflowers(saved.scores).chunks(wildflowers_a_page).map(part => part.list())
  live page = min(@chosen_page, @pages.size)

  if @pages.is_empty() { return }
  <section>
    <h3>"Matched wildflowers"</h3>
    if @pages.size > 1 {
      <Pagination page={@page} page_count={@pages.size} on.change={@chosen_page = value}/>
    }
    <ul>
      for number in @pages[@page - 1] {
        <li><Pattern level={wildflower.level(number)} on.click={workshop.open(:wild(number))}/></li>
      }
    </ul>
  </section>
}

view Pattern(level: Level, ...button) {
  <button class="plain pattern" ...>
    <Slice rod={level.target()} pixels={260} aria-hidden="true"/>
    <strong>{level.name}</strong>
    <Stars count={saved.scores.stars(level)}/>
    <small>
      if saved.scores.best.get(level.name) is some(best) { "Best {best} · " }
      "{level.count_to_beat()} to beat"
    </small>
  </button>
}
