// The cut through the bundle, and what's under its pin.
import browser
import ../hands
import ../kitchen
import ../knife
import ../paint/canvas
import ../paint/cut
import ../screen
import ../words

live summary =
  words.under_pin(knife.section.layers_shown_at(0.0), knife.section.fillings_shown_at(0.0))

pub view CutView() {
  task repaint {
    // Choosing a fold can change this panel's width.
    restart on knife.section, hands.chosen, screen.size

    await next_draw()
    if canvas.wipe(document.element("canvas#cut")) is some(sheet) {
      cut.paint(sheet, knife.section)
    }
  }

  <section class="panel cut" aria-label="The cut">
    <h2>"The cut" <small id="under-pin">" {@summary}"</small></h2>
    <div class="picture">
      <canvas id="cut" role="img" aria-label="A cut through the crepe"></canvas>
    </div>
    <div class="cut-controls">
      <label>
        "Angle"
        <input
          type="range"
          min="-90"
          max="89"
          value={knife.degrees}
          on.input={knife.turn_to(value)}
          on.keydown={if event.key.starts_with("Arrow") { event.stop_propagation() }}
        />
      </label>
      <button class="small" on.click={knife.fold_along()}>"Fold along the cut"</button>
    </div>
  </section>
}
