// The frames look alike: until a full-speed run, only the trials tell anything of their weights.
import ./advice
import ./drum { Slot }
import ./game { Game }
import ./glide { Glide }
import ./pull { Pull }
import ./scene { Scene }
import ./session { Session }

// The player has made the same moves in both, and has felt the same pulls. The deals may differ.
spec fn have_same_history(one: Session, other: Session) -> Bool {
  one.game.batch == other.game.batch
    and identical(one.game.load, other.game.load)
    and identical(one.game.trials, other.game.trials)
    and identical(one.game.readings, other.game.readings)
    and identical(one.notes, other.notes)
    and one.is_spinning() == other.is_spinning()
    and (not one.is_spinning() or real_pull(one.game) == real_pull(other.game))
}

spec fn real_pull(game: Game) -> Pull { game.hidden_deal().weights.pull(game.load) }

spec fn is_covered(session: Session) -> Bool { not session.sitting().game.is_over() }

pub proof fn canvas_hides_the_deal(
  one: Session,
  other: Session,
  seconds: F64,
  glide: Glide,
  lifted: Slot?,
  target: Slot?,
  is_calm: Bool,
) {
  require have_same_history(one, other), is_covered(one), is_covered(other)
  claim identical(
    Scene(one, seconds, glide, lifted, target, is_calm),
    Scene(other, seconds, glide, lifted, target, is_calm),
  )
}

pub proof fn advice_hides_the_deal(one: Session, other: Session) {
  require have_same_history(one, other), is_covered(one), is_covered(other)
  claim advice.advice_for(one.game, one.notes) == advice.advice_for(other.game, other.notes)
}

// Whether the page asks before full speed, and which trial it names, follow from the log alone.
pub proof fn question_hides_the_deal(one: Game, other: Game) {
  require identical(one.load, other.load), identical(one.trials, other.trials)
  claim one.wobbled_in() == other.wobbled_in() and one.current_trial() == other.current_trial()
}

// Not even a button that's on offer gives the deal away. What a hint then says comes from
// `tugs_of_war` or `answer_for`, neither of which is given the deal.
pub proof fn offers_hide_the_deal(one: Session, other: Session, index: Int) {
  require have_same_history(one, other), is_covered(one), is_covered(other)
  claim one.can_ask() == other.can_ask()
  claim one.game.can_read(index) == other.game.can_read(index)
}
