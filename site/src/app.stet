import ./rules/book
import ./views/pictures { Slice }

view Page() {
  <main class="dark">
    <h1>"Flowers in the Rod"</h1>
    for level in book.levels key level.name {
      <Slice
        rod={level.target()}
        pixels={600}
        style.width="300px"
        role="img"
        aria-label={level.name}
      />
    }
  </main>
}
