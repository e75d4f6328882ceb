// The dialog that explains the game.
import widgets/shortcuts
import ../keys
import ./parts { TitledDialog }

pub view Help(on.close) {
  <TitledDialog title="How to play" on.close={on.close()}>
    <div class="help">
      <div>
        <p>
          "Fold the crepe until it fits its paper cone, and serve it. You earn a star if there's no "
          "filling outside, one if every bite has every filling, and one if no bite is too thick."
        </p>
        <p>
          <b>"To fold, "</b>
          "drag any part of the crepe to where it should land. Or start beside it and draw a line "
          "across, and the smaller side folds over. Any line will do."
        </p>
        <p>
          <b>"To adjust a fold, "</b>
          "choose it in the list above the crepe. Drag its crease to slide it, or a handle to swing "
          "it, and your later moves are made again."
        </p>
        <p>
          <b>"To see inside, "</b>
          "point at a spot, and the cut shows every layer there. Click or tap to pin it. The X-ray "
          "shows a hidden spread as dots of its color. Pink stripes are a mess."
        </p>
        <p>
          <b>"A bite "</b>
          "goes through all the layers, and any part of a piece of fruit is enough. The tally counts "
          "a piece at the bite that has its center, which the X-ray marks with a dot."
        </p>
        <p>
          <b>"Stuck? "</b>
          "Hint makes the chef's next fold, starting again if you've gone another way. Undo brings "
          "your own folds back."
        </p>
      </div>
      <shortcuts.Sheet commands={keys.commands}/>
    </div>
  </TitledDialog>
}
