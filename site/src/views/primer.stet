// What a newcomer sees beside the first flower: where the three moves can lead.
import ../rules/recipe
import ./pictures { Slice }

const example = recipe.replay(:yellow, [
  :dip(:red), :pinch(6), :dip(:white), :bundle(6, 2), :dip(:blue), :bundle(8, 3), :dip(:pink),
  :pinch(8),
]) else panic("the example's moves can be made")

pub view Primer() {
  <section aria-label="How it works">
    <p>
      "Glassworkers make tiny flowers by bundling colored rods and stretching them thin. Each move takes in everything that you've made so far."
    </p>
    <ol>
      for (label, place) in [("Dip", 1), ("Pinch", 2), ("Bundle", 4), ("Repeat", 8)] key place {
        <li><Slice rod={example.rods[place]} pixels={150} aria-hidden="true"/>{label}</li>
      }
    </ol>
    <p>
      "Match the target in fewer moves than the count. Every rod that you finish goes in your paperweight."
    </p>
  </section>
}
