import json
import ./deal { Deal }
import ./slow_beekeeper { allowed_in, still_possible, sure_answer }

// A place in the log, which may have no trial.
type Place = Int where -1 <= it <= 4

type Step =
  | swap(Slot, Slot)
  | load_solution
  | undo
  | pencil_in(Frame, Weight)
  | read_loop(Place)
  | ask
  | trial_spin
  | full_speed
  | stop
  | reload

// The rules as README.md gives them, in the plainest terms. Loads are written as their letters.
data Model {
  batch: Text,
  kilograms: [Weight; 8],
  load: Text = "ABCDEFGH",
  before_moves: List<Text> = [],
  undos_left: Int = 0,
  tried: List<Text> = [],
  loops_read: Set<Text> = Set(),
  answers: List<Text> = [],
  by_the_drum: Text? = none,
  has_run: Bool = false,
  is_spinning: Bool = false,
}

fn Model.excesses(self, load: Str) -> List<Int> {
  List.filled_by(4, i => @kilograms[load[i] - 'A'] - @kilograms[load[i + 4] - 'A'])
}

fn Model.jars(self, par: Int) -> Int {
  if not @has_run or @excesses(@load) != [0, 0, 0, 0] { return 0 }
  spent = @tried.size + @loops_read.size + @answers.size
  if spent <= par and @answers.is_empty() { 3 } else if spent <= par + 3 { 2 } else { 1 }
}

// The four opposite pairs, in a form that doesn't depend on their slots.
fn pairs_in(load: Str) -> List<(u8, u8)> {
  List.filled_by(4, i => (min(load[i], load[i + 4]), max(load[i], load[i + 4]))).sorted()
}

// The trial that the page names when it asks about full speed.
fn Model.warning(self) -> Int? {
  if @excesses(@load) == [0, 0, 0, 0] { return none }
  if @tried.has(@load) { return @tried.find(@load) }
  @tried.find_where(load => pairs_in(load) == pairs_in(@load))
}

fn Model.ask(edit self) {
  if @tried.is_empty() or (@tried.has(@load) and @excesses(@load) == [0, 0, 0, 0]) { return }
  real = @kilograms.map(weight => Int(weight))
  first = @tried.min() else panic("there's a trial")
  answer = sure_answer(still_possible(allowed_in(@batch), real, @tried), @load)
    else "Try {first[..4]}{first[5..]}{first[4..5]} next."
  @answers.push_unique(answer)
  @by_the_drum = answer
}

fn Model.follow(edit self, step: Step, solution: Str) {
  if step is :stop | :reload { @is_spinning = false }
  if @is_spinning or @has_run { return }
  before = ("{@load}", @tried.size)
  match step {
    :swap(first, second) => {
      var letters = @load.chars.list()
      letters.swap(first, second)
      @load = letters.map(letter => "{letter}").join("")
    }
    :load_solution => @load = solution
    :undo if @undos_left > 0 => {
      @load = @before_moves.pop() else panic("there's a move")
      @undos_left -= 1
    }
    :read_loop(place) => if @tried.get(place) is some(load) and @excesses(load) != [0, 0, 0, 0] {
      @loops_read.add(load)
    }
    :ask => @ask()
    :trial_spin => {
      if not @tried.has(@load) { @tried.push(@load) }
      @is_spinning = true
    }
    :full_speed if not @tried.is_empty() => (@has_run, @is_spinning) = (true, true)
    else => {}
  }

  if before != ("{@load}", @tried.size) { @by_the_drum = none }
  if step is not :undo and before.0 != @load {
    @before_moves.push(before.0)
    @undos_left = min(@undos_left + 1, 50)
  }
}

test "a session agrees with a plain model" (batch: Batch, seed: Seed, steps: List<Step>) {
  set_time_limit(120s)
  deal = Deal(batch, seed)
  var session = Session(Sitting(batch, seed))
  var model = Model { batch: batch.name, kilograms: deal.weights.kilograms }
  for step in steps {
    model.follow(step, deal.solution.letters())
    match step {
      :swap(first, second) => session.swap(first, second)
      :load_solution => session.rearrange(deal.solution)
      :undo => session.undo()
      :pencil_in(frame, weight) => session.pencil_in(frame, weight)
      :read_loop(place) => session.read_loop(place)
      :ask => session.ask_beekeeper()
      :trial_spin => session.trial_spin()
      :full_speed => session.run_at_full_speed()
      :stop => session.settle()
      :reload => session = Session(json.decode<Sitting>(json.encode(session.sitting())))
    }

    saved = session.sitting().game
    expect session.game.load.letters() == model.load
    expect session.is_spinning() == model.is_spinning
    expect session.can_undo()
      == (model.undos_left > 0 and not model.is_spinning and not model.has_run)
    expect saved.trials.map(trial => trial.load.letters()) == model.tried
    expect saved.trials.map(trial => List.filled_by(4, slot => trial.pull.toward(slot)))
      == model.tried.map(load => model.excesses(load))
    expect saved.hint_count() == model.loops_read.size + model.answers.size
    expect saved.answers.keys().map(answer => answer.sentence()) == model.answers
    expect saved.fresh_answer?.sentence() == model.by_the_drum
    for place, load in model.tried {
      expect saved.is_read(place) == (model.has_run or model.loops_read.has(load))
    }

    expect saved.wobbled_in() == model.warning()
    expect saved.jars() == model.jars(batch.par)
    expect session.revealed()?.kilograms == if model.has_run { some(model.kilograms) } else { none }
    expect session.has_work_to_lose() == (not model.has_run and not model.tried.is_empty())
  }
}

test "each spin plays the run that its outcome calls for, with its own pull" {
  var session = Session(Sitting(:clover, 7))
  session.trial_spin()
  expect session.spin(1.5)?.run == :trial and session.spin(1.5)?.seconds == 1.5
  session.settle()

  (slot, run, length) = each((7, Run.harvest, 0.0), (0, Run.walk, 1.531))
  session.swap(5, slot)
  session.run_at_full_speed()
  spin = session.spin(0.0) else panic("the drum isn't spinning")
  expect spin.run == run and spin.pull.length().is_near(length, 0.001)
}
