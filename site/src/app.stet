// The page: the extractor on one side, and the beekeeper's bench on the other.
import widgets/dialog
import ./batch_picker { BatchPicker }
import ./controls { Controls }
import ./notebook { Notebook }
import ./stage { Stage }
import ./trial_log { TrialLog }

view Page() {
  <div class="honey-house light">
    <header class="top">
      <h1>"The Wobbling Honey Extractor"</h1>
      <BatchPicker/>
    </header>
    <main>
      <Stage/>
      <div class="bench">
        <Controls/>
        <Notebook/>
        <TrialLog/>
      </div>
    </main>
    <dialog.ConfirmDialog/>
  </div>
}
