// How to play.
import widgets/dialog
import widgets/shortcuts { KeyCaps }
import ./dial { Dial }
import ./drum { Load }
import ./findings
import ./game { Trial, spare_trials, undo_limit }
import ./pull { Weight, Weights }

pub view Help(on.close) {
  <dialog.Dialog class="help" aria-label="How to play" on.close={on.close()}>
    <h2 tabindex="-1" autofocus>"How to play"</h2>
    <p>
      "Some frames hold more honey than others. Put each one opposite another of the same weight. A trial spin's loop shows which way the drum pulls, and how hard."
    </p>
    <div class="examples">
      <Example kilograms={[3, 1, 1, 1, 1, 1, 1, 1]}>
        "A is heavy, so the loop points at it."
      </Example>
      <Example kilograms={[3, 1, 3, 1, 1, 1, 1, 1]}>
        "A and C are heavy. It points between them."
      </Example>
      <Example kilograms={[3, 1, 1, 1, 3, 1, 1, 1]}>
        "A and E are heavy, and hide each other."
      </Example>
    </div>
    <ul>
      <li>
        <b>"Swap"</b>" two frames by dragging one onto the other, or by picking each in turn."
      </li>
      <li>
        <b>"Undo"</b>
        " takes back a swap, “Load again” or “Load it”, for free, as far as the last {undo_limit}. Trials and hints stay. U does the same, with Shift or without."
      </li>
      <li><b>"One swap"</b>" between two trials tells you how those two frames compare."</li>
      <li><b>"The notebook"</b>" draws your guesses as a dashed loop. Make it fit every trial."</li>
      <li>
        <b>"Full speed"</b>
        " ends the deal. A balanced drum earns three jars within par, two within {spare_trials} more trials, and one after that. Any other walks off."
      </li>
    </ul>
    <h3>"Hints"</h3>
    <p>
      "A loop is four tugs of war, one for each opposite pair. The heavier frame pulls its way by the difference, and those pulls, laid tip to tail, reach the loop's tip."
    </p>
    <TugsOfWar/>
    <ul>
      <li>
        <b>"Read this loop"</b>
        ", in the log, spells out a trial's tugs of war, and draws them on the chart while that load is in the drum."
      </li>
      <li>
        <b>"Ask the beekeeper"</b>
        " what to do next. The beekeeper knows only your trials and the batch, and gets you to a win with one more trial at most."
      </li>
      <li>
        <b>"The price."</b>
        " Each reading and each new answer counts as one trial, and asking gives up the third jar. Once the deal has ended, every loop is read for free."
      </li>
    </ul>
    <footer>
      <p class="keys wide-only">
        <KeyCaps keys="a"/>
        " to "
        <KeyCaps keys="h"/>
        " pick a frame, "
        <KeyCaps keys="escape"/>
        " puts it back, "
        <KeyCaps keys="u"/>
        " undoes, and "
        <KeyCaps keys="s"/>
        " spins."
      </p>
      <button class="primary" on.click={on.close()}>"Got it"</button>
    </footer>
  </dialog.Dialog>
}

view Example(kilograms: [Weight; 8], children: view()) {
  live load = Load.alphabetical()

  <figure>
    <Dial trial={Trial { load: @load, pull: Weights { kilograms }.pull(@load) }} reach={3}/>
    <figcaption>children()</figcaption>
  </figure>
}

view TugsOfWar() {
  live load = Load.alphabetical()
  live trial = Trial {
    load: @load,
    pull: Weights { kilograms: [4, 1, 3, 2, 1, 1, 1, 1] }.pull(@load),
  }

  <figure class="tugs-of-war">
    <Dial trial={@trial} reach={4} shows_tugs={true}/>
    <figcaption>
      for slot, tug in findings.tugs_of_war(@trial) key slot { <p>{tug.sentence()}</p> }
    </figcaption>
  </figure>
}
