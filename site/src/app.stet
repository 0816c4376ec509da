// The page: the extractor on one side, and the beekeeper's bench on the other.
import icons { Icon }
import widgets/dialog
import widgets/tooltips
import ./batch_picker { BatchPicker }
import ./controls { Controls }
import ./notebook { Notebook }
import ./sound
import ./stage { Stage }
import ./trial_log { TrialLog }

view Page() {
  <div class="honey-house light">
    <header class="top">
      <h1>"The Wobbling Honey Extractor"</h1>
      <BatchPicker/>
      <div class="tools">
        <button
          class="icon ghost"
          aria-label="Sound"
          data-tip="Sound"
          aria-pressed={sound.is_on}
          on.click={sound.toggle()}
        >
          <Icon name={if sound.is_on { icons.volume_2 } else { icons.volume_x }}/>
        </button>
      </div>
    </header>
    <main>
      <Stage/>
      <div class="bench">
        <Controls/>
        <Notebook/>
        <TrialLog/>
      </div>
    </main>
    <dialog.ConfirmDialog/>
    <tooltips.Tooltips/>
  </div>
}
