// A button for each batch, with the most jars that it has given.
import widgets/dialog
import ./batch { Batch }
import ./jars { JarRow }
import ./play

pub view BatchPicker() {
  <nav aria-label="Batches">
    for batch in Batch.all {
      jars = play.shelf.jars(batch)
      <button
        class="plain"
        aria-label="{batch.title}, best {jars} of 3 jars"
        aria-current={batch == play.game.batch}
        on.click={ask_to_start(batch)}
      >
        {batch.title}
        <JarRow full={jars}/>
      </button>
    }
  </nav>
}

action ask_to_start(batch: Batch) {
  skip if running

  if play.has_work_to_lose {
    is_sure = await dialog.confirm(
      "Leave these frames?",
      detail: "You'll get a new deal of {batch.name}, and this one's trials and notes will go.",
      accept: "Deal {batch.name}",
      decline: "Keep playing",
    )
    if not is_sure { return }
  }

  play.start(batch)
}
