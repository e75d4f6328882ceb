# Something in Every Bite

A folding puzzle. The cook has put the chocolate on one side, the banana on another and the cream in
a corner. Fold the crepe along any lines you like, so that it fits its paper cone and every bite has
every filling. Then watch a customer eat it. There are eight orders, and after those the cook makes
up more.

It's a web page written in Stet, and drawn on 2D canvases. Stet's pages are experimental, and this
one has only been tried in Chromium.

    stet run --watch    # serves it at http://127.0.0.1:8080
    stet test           # runs the tests, which need Node 22.15 or later and Chromium
    stet prove          # proves the claims
    stet release        # writes the site to site/dist

## How to play

- **Fold** by dragging any part of the crepe to where it should land. Or start beside it and draw a
  line across, and the smaller side folds over. The panels follow your drag.
- **Adjust** a fold by choosing it in the list above the crepe. Drag its crease to slide it, drag a
  handle to swing it, or remove it. The later moves are made again, and the panels follow.
- **Look inside** by pointing at a spot. The cut shows every layer along a line through it, at any
  angle, and a click or a tap pins it.
- **Serve** it once it fits. There's a star for no filling outside, one for every filling in every
  bite, and one for no bite that's too thick for that customer.
- **Hint** makes the chef's next fold. The `?` button lists the keys, which can play the whole game.

## Adjusting a fold

- The table lists the moves in order. Choosing a fold shows the bundle as it was just before it, with
  its crease and the side that lifts, and changes nothing. The ticket, the cone and the cut still
  describe the finished bundle, so pointing at the table doesn't move the cut meanwhile.
- Dragging the crease, anywhere along its line, slides it. Dragging a handle swings it about the
  other one, and the same side still lifts. The handles are where the crease leaves the bundle, or
  60 mm apart if it's shorter than that. A drag that starts elsewhere does nothing, and nor does a
  press that moves under 3 pixels.
- The keys choose a fold, slide it 1 mm, swing it 1° about its middle, and remove it.
- Later creases keep their lines on the table. If the bundle now lands elsewhere when it's turned
  over, the creases after that turn shift with it.
- If the fold or a later one would miss the crepe or leave over 128 parts, the whole change is
  refused, and the fold stays chosen. The advice names the first such fold, by the number that it has
  in the list, and does so during a drag too.
- Each drag, key press or removal that changes something is one step for Undo and Redo. A refused or
  canceled one is no step. A key that's held down goes on sliding or swinging, and is one press.
  Undo remembers 100 steps, or as many as it had when the order was opened, if that's more.
- Adjusting adds nothing to the count of folds, and removing takes one off.
- Done, Escape and Remove show the finished bundle again, though Escape in a drag only cancels that.
  Turn over, Unfold, Hint, Fold along the cut and Serve leave too, and act on the finished bundle.
  Undo and Redo leave unless they take back or repeat a slide or swing of the chosen fold. The key of
  a tool that's disabled doesn't leave. After a reload or a choice of order, no fold is chosen.
- A chef's fold that has been moved is the player's own, unless it's put back exactly.
- What's served, scored and kept is always the finished bundle.
- The list keeps to one row, which scrolls. On a phone, choosing a fold puts the goals right under
  the table, or beside it if the phone is on its side, and scrolls to show both.

## The saucer

- A bite that's too thick for the customer is torn off by hand and put on a saucer, unchewed. One
  that's exactly at their limit is chewed. The bites and the stars are the same either way. A meal has
  at most seven bites, and the saucer has room for them all.
- Each piece of fruit whose center is in the wad is picked out and eaten first. The tally counts it
  at that bite, and the notes say how many were picked out.
- Each serving starts with no saucer, and it appears with the first wad. Each wad shows its bite's
  number, and stays through the verdict. They cover neither the face, the remark nor the verdict, on
  a phone too. The picture's description says how many there are, if there are any.
- The bite keeps its row in the notes, marked "on the saucer", and can be picked like any other. Its
  remark gives the layers and whatever it lacks, and doesn't speak of chewing or of a mouthful.
- If every bite was too thick, the closing remark is "I couldn't bite through any of it.", whatever
  the stars.
- A meal ends the same way whether it's watched or skipped.

## What's kept

The browser keeps your best score on each order, and your work.

- Each order keeps its own folds and turns, as they stand after every move, adjustment, Undo, Redo,
  Unfold or Hint. An unfinished drag isn't kept, and serving doesn't clear them.
- Coming back to an order shows that bundle. Undo then takes its moves back one at a time, and
  there's nothing to redo.
- When Hint starts again from the open crepe, the order keeps the bundle that it replaced. On coming
  back, undoing the first of the present moves gives that bundle, and Undo goes on through its moves.
  An order keeps just the latest such bundle, and only until its list of moves is emptied, by Unfold
  or by removing the last one. Undo and Redo restore what was kept at their step.
- A reload opens the order that the tab was showing, even one with three stars or one that was never
  chosen or folded there, and never resumes a meal. A made-up order that another tab has replaced
  gives way to the new one.
- A new tab opens the order that was last chosen or changed in any tab, and merely opening or
  reloading a tab is neither. If none was kept, it's the first that lacks three stars.
- The cook's latest made-up order is kept too, with its folds, and Orders offers it, without stars.
  Only making up another replaces it. If another tab does that, it can still be finished, but its
  folds are no longer kept.
- Once the menu has run out, Next order opens the kept made-up order, with its folds. It makes up
  another only if none is kept, or if the kept one is the very order that was just served.
- With two tabs, the later change to an order is the one that's kept. Neither touches the other's
  folds on a different order. A table doesn't follow the other tab's changes while it's in view.
- Kept folds that can't be read or made give that order's open crepe, and harm nothing else. If
  it's only the replaced bundle that can't be made, the present one still opens.
- If the browser won't save, the game still plays, and folds last until the page is reloaded.

## The rules that it keeps

The crepe is divided into *morsels*: 3,000 of batter, each about 5 mm across, one more wherever a
spread covers one of those, and one for each piece of fruit. Each layer has its morsels, which are
what's eaten, and an outline, which is what's drawn, cut and checked for mess. A narrow stack, a
sliver of spread or part of a piece can lie between morsels, so each bite is also *probed* where its
outlines are deepest, and in each part of a topping that it reaches.

The proofs leave two things to the tests, for every rule:

- **The geometry.** That's dividing, mirroring, cutting and measuring outlines, where a morsel lands,
  and which layers and toppings are at a spot or within a mouth.
- **The page.** That's all the drawing and dragging, when it saves and loads, when a score counts,
  when Next order takes a press, and which order that opens.

The proofs don't rule out a panic, either.

| Rule | Proved | Only tested |
|-|-|-|
| Folding never creates or loses crepe or filling. | A spread starts with one morsel for each morsel of batter that it covers. After any folds and turns, the layers have exactly the morsels that were cooked. | That the batter's morsels cover the crepe, that the outlines keep their area, and that each morsel stays inside its layer's outline. |
| A fold can be along any line. | A fold is refused just when one side has no layers, or it would leave over 128. A layer is only left whole if it's all on one side, to within 0.001 mm. When it's divided, each morsel goes with the side that it's on. | Which side lifts, and the order of the layers. |
| Each piece is eaten exactly once. | Each piece is one morsel, at its center, and a meal's bites have each morsel exactly once. No bite is skipped or taken twice. The count of fruit eaten has every piece of every bite so far, chewed or picked out of a wad. | That the page takes every bite, and shows that count. |
| A bite is judged on all the layers inside it. | A bite takes every morsel that's left within its mouth, on any layer, and only the last bite can take any from outside it. If there are several bites, each has a twentieth of the batter or more. A probe finds every filling at its spot, on any layer. A filling is called missing just when no morsel or probe of the bite has it. A bite is too thick just when the layers counted at one of its morsels or probes are over that customer's limit. The customer is delighted with a bite just when it has neither fault. | That the layers counted are a real stack, and that the probes are put where they find the deepest one and every filling. That the mouths reach the whole cone, and that only nibbles are joined to other bites. The words of a remark. |
| A wad goes on the saucer just when its bite is too thick, and only once. | A meal starts with no wads. Its wads are just the bites so far that were judged too thick, each once. The closing remark is "I couldn't bite through any of it." just when every bite was. | That the picture, its description and the notes show those wads, and that they aren't chewed. Their numbers, that they cover nothing, and the words of their remarks. |
| A meal ends the same way, watched or skipped. | Skipping after any number of bites gives the very same meal as taking them all, and neither changes the bites or the stars. | That the page then shows the same, even if a wad was on its way. |
| Filling on an outside face is always reported as a mess. | The mess is just the filling that no layer covers, on the side that it faces. That always includes a filling that faces out from the top or the bottom layer. A topping is let off on a layer where under 0.01 mm² of it shows. Any mess costs a star, is a cross on the ticket, and disappoints the customer. | Which way a layer faces. The words, stripes and rings that report a mess. |
| Only a bundle that fits is served. | No meal starts unless every corner of every layer is within the cone's length of its tip. | That no corner goes through the cone's sides. |
| A bundle that fits can be served. | The cone is tried at every whole degree, and at some angles between. If the bundle goes in at any of those, it's said to fit, and sits at most 3 mm higher than it does there. A meal can start with any bundle that's said to fit. | How deep it goes at one angle, and that the search comes within 0.1 mm of the best angle of all. |
| The arrows take the pin into any part of a bundle, and never off it. | A step that the cut finds to be on the crepe is taken exactly. That no step ends off the crepe is checked on every call, by the same cut. | That the pin moves whenever the bundle reaches far enough, how far sideways it goes, and that it gets to within a step of every tip. |
| Each goal earns a star. | A bundle that fits earns a star for each of the three goals that it meets, and one that doesn't fit earns none. When the advice weighs turning over, it counts the turned bundle's stars. | When the advice says to turn over. |
| Your best score is kept. | A new score never lowers an order's stars, or changes another order's score. Of two tries with the same stars, the fewer folds are kept. | Which count of folds is kept when the two tries have different stars. |
| Praise is true of the earlier bites. | A compliment that's marked as looking back, such as "It's all here again!", is only chosen if there were earlier bites, and none lacked a filling or was too thick. | That the right compliments are marked, and that the choice is given all the earlier bites. |
| A bundle that you come back to is the one that you left. | Making a bundle's moves again on its crepe gives the very same bundle. | Writing the moves as text and reading them back, and that a made-up order comes back the same. |
| Hint doesn't lose your folds. | The steps that are worked out for Undo on coming back make the replaced bundle a move at a time, and then the present one, each of whose steps still keeps it. An order with no moves keeps no replaced bundle. | That Hint puts the bundle aside, that later changes carry it along, that it's saved and read back, and that Undo goes through those steps. |
| An adjusted bundle is the one that its listed moves make. | It's the very bundle that those moves give on the same open crepe. The one that's shown for a chosen fold is the one that the earlier moves give. | That the list and the panels show it, and that only the finished bundle is served, scored and kept. |
| A change to a fold happens whole or not at all. | A change that's made keeps the earlier moves exactly, and the later ones in their order. Each later crease faces as it did, and stays on the very same line unless the bundle is turned over in between. If no turn comes after the fold, a change is never refused when its moves could be made by hand. | How far creases shift after a turn, and when that's refused. That the advice names the first fold that fails, and why. That a refusal leaves the page as it was, and one Undo gives the bundle back. |
| Every order can earn three stars. | For a made-up order, this is checked on every call: the cook plays the chef's folds, and only offers the order if they earn three. | That the chef's folds earn three on each of the menu's eight orders, and that the cook finds an order at all. |

The tests compare layers, depths, cuts, smears and bites with a slow model that follows single spots
through the folds, and the fit with one that tries every twentieth of a degree. Adjusted folds are
compared with a model that carries two points of each crease through the turns. They use up to six
generated folds and turns, both square and askew, and seams that are aimed at a morsel. Page tests
drag, interrupt and serve as a person would, in one tab and in several, by touch on five sizes of
phone, and read back the figures and some pixels of each picture. They also damage what's saved, and
fill the browser's storage. Random sessions of hints, turns, adjusting, undoing, serving, changing
orders and reloading are compared with a plain model, and so are up to five tabs that go from order
to order.

## Rules that the brief leaves open

- A fold takes all the layers on one side of its line, and lays them on top. To fold under, turn the
  bundle over first, which doesn't count as a fold. Crepe has no thickness when it's folded.
- A fold is refused if it would leave more than 128 flat parts.
- The bundle goes into the cone whichever way sinks deepest, give or take 3 mm to stand straighter.
  It's said to fit whenever some way does, though a way with under 0.1 mm to spare can be missed.
- Bites are circles 86 mm across, taken in rows from the top. One that would have less than a
  twentieth of the batter, which is 35 cm², is a nibble. It's judged as part of the next bite, or
  else of the last, so a dry nibble costs no star by itself.
- A bite has a filling if any of it is inside, on any layer. That goes for any part of a piece of
  fruit, even one that a crease has carried away from the rest. The tally counts each piece once, at
  the bite that has its center.
- Praise says that there was only a whisper of a spread that's thin, or of a fruit that has none of
  its centers in the bite. It names every such filling.
- Praise implies that the earlier bites were good only if none lacked a filling or was too thick.
- If under 0.01 mm² of a topping shows on a layer, that's taken for rounding. A filling that shows
  only edge-on, between two layers, isn't on a face.
- A bite is as thick as its deepest stack. Layers that only meet at their edges are no stack, and
  nor are those that overlap by under 0.002 mm. A stack or a filling that's under 0.02 mm wide within
  a bite may be taken for rounding.
- An arrow takes the pin 3 mm whenever the bundle reaches more than that far past it. If that's off
  the crepe, the pin also goes sideways, no more than it needs to stay on, give or take 0.1 mm.
- A press within 7 mm of the crepe takes hold of it, and one that's farther off draws a line.
- Turning over can change the bites. When the finished bundle would earn more stars turned over, the
  advice says so, ahead of anything but a refusal. It doesn't while the panels are following a drag.
- When a clean bundle fits but has bad bites, the advice is to serve it or to choose a fold to adjust.
- The X-ray shows each hidden spread as an outline and dots, in its color on the ticket. No spread's
  dots cover another's. Only a mess has stripes, and the X-ray adds a pink wash to one underneath.
- Hints cost no stars.
- A score counts from the moment of serving, for the order that was served, however the meal is
  left.
- For one second after a meal ends by itself, Next order ignores presses, by pointer or by key, even
  one that's let go later. After Skip to the end, there's no such wait.

## The code

Everything is in site/src. geometry/ and rules/ are plain functions, and rules/ has most of the
claims. paint/ draws. kitchen.stet, knife.stet, progress.stet, shelf.stet and
counter/serving.stet have the state, and the views are in table/, panels/ and counter/.

It uses Stet's look, icons, dialog, shortcuts, list_keys and extra/undo. These were left:

- extra/gestures and extra/zoomable, because a drag here is a fold, and the view frames itself.
- storage.records for the folds, because it loads after the page has opened, and storage.slot,
  because it has one fixed key. shelf.stet uses Storage, with a key for each order.
- extra/data_table, because the bites are a short list in a fixed order, with nothing to sort.
- toasts, because advice has a line of its own above the crepe, where the player is looking.
- tabs and tooltips, because every panel is in view during a drag, and each tool shows its name. The
  list of moves isn't tabs either, since it usually has none selected, and the arrows move the pin.
- extra/sortable, because moves are never put in another order.
