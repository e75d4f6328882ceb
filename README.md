# Something in Every Bite

A folding puzzle. The cook has put the chocolate on one side, the banana on another and the cream in
a corner. Fold the crepe along any lines you like, so that it fits its paper cone and every bite has
every filling. Then watch a customer eat it. There are eight orders, and after those the cook makes
up more.

It's a web page written in Stet, and drawn on 2D canvases. Stet's pages are experimental, and this
one has only been tried in Chromium.

    stet run --watch    # serves it at http://127.0.0.1:8080
    stet test           # runs the tests, which need Node 22.15 or later and Chromium
    stet prove          # proves the claims
    stet release        # writes the site to site/dist

## How to play

- **Fold** by dragging any part of the crepe to where it should land. Or start beside it and draw a
  line across, and the smaller side folds over. The panels follow your drag.
- **Look inside** by pointing at a spot. The cut shows every layer along a line through it, at any
  angle, and a click or a tap pins it.
- **Serve** it once it fits. There's a star for no filling outside, one for every filling in every
  bite, and one for no bite that's too thick for that customer.
- **Hint** makes the chef's next fold. The `?` button lists the keys, which can play the whole game.

Your best score on each order is kept in the browser. Folds aren't kept after a reload.

## The rules that it keeps

The crepe is divided into *morsels*: 3,000 of batter, each about 5 mm across, one more wherever a
spread covers one of those, and one for each piece of fruit. Each layer has its morsels, which are
what's eaten, and an outline, which is what's drawn, cut and checked for mess.

| Rule | Proved | Only tested |
|-|-|-|
| Folding never creates or loses crepe or filling. | After any folds and turns, the layers have exactly the morsels that were cooked. | The outlines keep their area, and each morsel stays inside its layer's outline. |
| Each piece is eaten exactly once. | Each piece is one morsel, and a meal's bites have each morsel exactly once. Taking a bite moves on by just one. | The page takes every bite, and its tally is right. |
| A bite is judged on all the layers inside it. | A bite leaves nothing within its mouth for later, on any layer, and only the last can take anything from outside its mouth. A filling is called missing just when no morsel of the bite has it, and a bite too thick just when the stack at one of its morsels is over the limit. | The geometry: where a morsel lands, how many layers cover that spot, and that the mouths reach the whole cone. |
| Filling on an outside face is always reported as a mess. | Every smear that's found is in the review, and rules out three stars. | Finding the smears, and the words and stripes that report them. |
| Only a bundle that fits is served. | No meal starts unless the bundle's measured reach is within the cone's length. | Measuring that reach. |
| Every order can earn three stars. | For an order that the cook makes up, this is checked on every call. | For the eight on the menu, a test plays the chef's folds. |

It's also proved that recording a score never lowers the stars for any order.

The tests compare layers, depths, cuts and smears with a slow model that finds what's at a spot by
unfolding the crepe, on generated folds. Page tests drag, interrupt and serve as a person would, and
read back the figures and some pixels of each picture. Nothing about the drawing is proved.

## Choices where the brief is silent

- A fold takes all the layers on one side of its line, and lays them on top. To fold under, turn the
  bundle over first, which doesn't count as a fold. Crepe has no thickness when it's folded.
- A fold is refused if it would leave more than 128 flat parts.
- The bundle goes into the cone whichever way sinks deepest, give or take 3 mm to stand straighter.
- Bites are circles 86 mm across, taken in rows from the top. One that would have less than a
  twentieth of the batter counts as part of the next bite, or else of the last.
- A piece of fruit goes whole to the bite that has its center. One morsel of a spread is enough.
- A smear under 0.01 mm² is taken for rounding. A filling that shows only edge-on, between two
  layers, isn't on a face.
- Hints cost no stars.

## The code

Everything is in site/src. geometry/ and rules/ are plain functions, and rules/ has the claims.
paint/ draws. kitchen.stet, knife.stet, progress.stet and counter/serving.stet have the state, and
the views are in table/, panels/ and counter/.

It uses Stet's look, icons, dialog, shortcuts and extra/undo. These were left:

- extra/gestures and extra/zoomable, because a drag here is a fold, and the view frames itself.
- extra/data_table, because the bites are a short list in a fixed order, with nothing to sort.
- toasts, because advice has a line of its own above the crepe, where the player is looking.
- tabs and tooltips, because every panel is in view during a drag, and each tool shows its name.
