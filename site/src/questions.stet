// What the page asks the player before a step that can't be taken back. A question that has gone
// stale is dropped by a task, whose `restart on` line says when:
//
//   A new deal      Another tab changes the game or the notes.
//   Rubbing out     Another tab changes the game or the notes.
//   Full speed      The game changes. A note doesn't count.
//   A link's deal   Another tab opens that very deal. Its task is `links.follow_link`.
import widgets/dialog
import ./batch { Batch }
import ./deal { seed_count }
import ./play
import ./saving

task drop_deal_and_rub_out_questions {
  restart on saving.outside_changes

  confirm_and_deal.stop()
  confirm_and_rub_out.stop()
}

task drop_full_speed_question {
  restart on play.game

  confirm_and_run.stop()
}

pub action confirm_and_deal(batch: Batch) {
  skip if running

  if play.current.has_work_to_lose() and not await confirm_leaving("a new", batch) { return }
  play.start(batch, Random.below(seed_count))
}

pub fn confirm_link(batch: Batch) -> Bool { await confirm_leaving("the link's", batch) }

fn confirm_leaving(which: Str, batch: Batch) -> Bool {
  await dialog.confirm(
    "Leave these frames?",
    detail: "You'll get {which} deal of {batch.name}, and this one's trials and notes will go.",
    accept: "Deal {batch.name}",
    decline: "Keep playing",
  )
}

pub action confirm_and_rub_out() {
  skip if running

  if play.current.has_work_to_lose() {
    is_sure = await dialog.confirm(
      "Rub out all your notes?",
      accept: "Rub out",
      decline: "Keep them",
      is_destructive: true,
    )
    if not is_sure { return }
  }

  play.clear_notes()
}

pub action confirm_and_run() {
  skip if running

  if not play.can_run { return }
  if play.game.wobbled_in() is some(index) {
    what = if play.game.current_trial() == index { "This load" } else { "These pairs" }
    is_sure = await dialog.confirm(
      "{what} wobbled in trial {index + 1}",
      detail: "At full speed the extractor will walk off, and that's the end of this deal.",
      accept: "Run it anyway",
      decline: "Keep testing",
      is_destructive: true,
    )
    if not is_sure { return }
  }

  play.run_at_full_speed()
}
