// Links to a deal: following the one in the address, and copying one for a friend.
import browser
import router
import widgets/toasts
import ./play
import ./questions
import ./sitting { Address, Link }

live is_link_open = read_address() is :link(link) and link.names(play.game)

pub fn read_address() -> Address { Address.read(router.query("batch"), router.query("deal")) }

// The page has already opened on the link's deal, unless there were trials to lose. The question
// about those outlasts whatever other tabs do to the game, unless they open that very deal.
task follow_link {
  restart on @is_link_open

  match read_address() {
    :no_link => return
    :link(link) => if not link.names(play.game) and await questions.confirm_link(link.batch) {
      play.start(link.batch, link.seed)
    }
    :damaged => await own_up_to_damaged_link()
  }

  // If the link stayed in the address, a reload would go back to its deal or its notice.
  router.replace("?")
}

fn own_up_to_damaged_link() {
  // A screen reader announces a toast only if it comes after the page has been shown and taken in.
  _ = await Window.next_frame()
  await sleep(500ms)
  toasts.show(
    "That link is damaged, so this may not be the deal you were sent.",
    kind: :warning,
    duration: 0s,
  )
}

pub action copy_link() {
  skip if running

  link = Link { batch: play.game.batch, seed: play.game.seed }
  address = "{window.location.origin}{window.location.pathname}{link.query()}"
  if await Clipboard.write(address) {
    toasts.show("Link copied. Whoever opens it gets the same frames.", kind: :success)
  } else {
    toasts.show("The link couldn't be copied. It's {address}", duration: 0s)
  }
}
