// A button for each batch, with the most jars that it has given.
import ./batch { Batch }
import ./jars { JarRow }
import ./play
import ./questions
import ./shelving

pub view BatchPicker() {
  <nav aria-label="Batches">
    for batch in Batch.all {
      jars = shelving.shelf.jars(batch)
      <button
        class="plain"
        aria-label="{batch.title}, best {jars} of 3 jars"
        aria-current={batch == play.game.batch}
        on.click={questions.confirm_and_deal(batch)}
      >
        {batch.title}
        <JarRow full={jars}/>
      </button>
    }
  </nav>
}
