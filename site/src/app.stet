// The page: the extractor on one side, and the beekeeper's bench on the other.
import ./play
import ./stage { Stage }

view Page() {
  <div class="honey-house light">
    <header class="top">
      <h1>"The Wobbling Honey Extractor"</h1>
    </header>
    <main>
      <Stage/>
      <div class="bench">
        <section>
          <h2>"{play.game.batch.title} honey"</h2>
          <p>{play.game.batch.riddle()}</p>
        </section>
      </div>
    </main>
  </div>
}
