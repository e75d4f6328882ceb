# Something in Every Bite

This is a folding puzzle for the browser. The cook has put the chocolate on one side of a crepe, the
banana on another and the cream in a corner. You fold it along any lines you like, so that it fits
its paper cone and every bite has every filling. Then you watch a customer eat it.

The game always keeps the four rules of its brief, SPEC.md:

1. Folding never creates or loses crepe or filling.
2. Each piece of fruit is eaten exactly once.
3. A bite is judged on all the layers inside it.
4. Filling on an outside face is always reported as a mess.

## Run it, and serve an order

You need Stet and Node 22.15 or later. Stet's pages are experimental, and this one has only been
tried in Chromium.

    stet run --watch

1. Open http://127.0.0.1:8080. On a first visit, the order is The Usual, for Odile. The panel beside
   the crepe is her ticket, and it says that the open crepe is "26.4 cm too long".
2. Press **Hint** three times, which makes the chef's three folds. The ticket now says "it fits",
   "clean", "6 of 6" and "8 at the thickest".
3. Press **Serve**. Odile takes six bites, and eats all 13 pieces of banana. The verdict is three
   stars, and she says "Something in every bite. I'll be back tomorrow!"

`stet prove` proves the claims, `stet test` runs the tests, which need Chromium, and `stet release`
writes the site to site/dist.

## How to play

- **Fold** by dragging any part of the crepe to where it should land. Or start beside it and draw a
  line across, and the smaller side folds over. The panels follow your drag.
- **Adjust** a fold by choosing it in the list above the crepe. Slide it, swing it or remove it, and
  the later moves are made again.
- **Look inside** by pointing at a spot. The cut shows every layer along a line through it, at any
  angle, and a click or a tap pins it there.
- **Serve** the folded crepe, or *bundle*, once it fits. You earn a star for no filling outside, one
  for every filling in every bite, and one for no bite that's too thick for that customer.

There are eight orders, and after those the cook makes up more. Hints cost no stars. The `?` button
lists the keys, which can play the whole game.

## What is proved, and what is only tested

The proofs count *morsels*. There are 3,000 of batter, each about 5 mm across, one more wherever a
spread covers one of those, and one at the center of each piece of fruit. Each layer also has an
outline, which is what's drawn, cut and checked for mess. A narrow stack or a sliver of filling can
lie between morsels, so each bite is also *probed* where it's deepest, and in each topping it
reaches.

This much is proved of the brief's four rules:

1. After any folds and turns, the layers have exactly the morsels that were cooked. That the
   outlines keep their area, and that each morsel stays inside its own, is only tested.
2. A meal's bites have each morsel exactly once, and no bite is skipped or taken twice. The count of
   fruit eaten has every piece of every bite so far.
3. A bite takes every morsel that's left within its mouth, on any layer, and only the last takes any
   from outside it. It lacks a filling just when none of its morsels or probes has it, and it's too
   thick just when the layers counted at one of them are over the customer's limit. That those
   layers are a real stack, and that the probes find the deepest one and every filling, is only
   tested.
4. The mess is just the filling that no layer covers, on the side that it faces. Any mess costs a
   star, is a cross on the ticket and disappoints the customer. Which way a layer faces is only
   tested.

The detailed rules below say what else is proved, and everything else is only tested. That includes
all the geometry, such as dividing outlines and finding what's at a spot. It also includes all that
the page does, such as drawing, dragging, wording, saving and going from order to order. The proofs
don't rule out a panic.

The tests compare layers, cuts, messes, bites, the fit and adjusted folds with separate slow models,
on up to six generated moves. Page tests play by mouse, keys and touch, on five sizes of phone, with
damaged and full storage, and read back the figures and some pixels. Random sessions, in up to five
tabs, are compared with plain models.

## Known limits

- At 480 x 320 or smaller, the closing remark is cut off. At 320 wide, so is the edge of Next order.
  At 932 x 400, the tools are below the first screen.
- The notice that storage is full can cover Skip to the end, until it's dismissed.
- The letter keys don't work with a Russian layout.

## The rules in detail

### At the table

- A fold takes all the layers on one side of its line, and lays them on top. Crepe has no thickness
  when it's folded. To fold under, turn the bundle over first, which doesn't count as a fold.
- A press within 7 mm of the crepe takes hold of it, and one that's farther off draws a line.
- A fold is refused just when one side has no layers, or it would leave over 128 flat parts.
- An arrow takes the pin 3 mm whenever the bundle reaches more than that far past it. If that's off
  the crepe, the pin also goes sideways, no more than it needs to stay on, give or take 0.1 mm. So
  the arrows can take it to within a step of every tip.
- The X-ray shows each hidden spread as an outline and dots, in its color on the ticket, and no
  spread's dots cover another's. Only a mess has stripes, and the X-ray washes one underneath in
  pink.
- When the finished bundle would earn more stars turned over, the advice says so, unless there's a
  refusal to explain or the panels are following a drag. When a clean bundle fits but has bad bites,
  the advice is to serve it or to adjust a fold.

It's proved when a fold is refused, that each morsel goes with its side of the crease, and that a
layer is only left whole if it's all on one side, to within 0.001 mm. It's also proved that an
arrow's step onto the crepe is taken exactly, and that the advice is given the turned bundle's true
stars. That the pin never leaves the crepe is checked on every call.

### Adjusting a fold

- Choosing a fold shows the bundle as it was just before it, with its crease and the side that
  lifts. The panels still describe the finished bundle, so pointing doesn't move the cut meanwhile.
  Only the finished bundle is ever served, scored or kept.
- Dragging the crease, anywhere along its line, slides it. Dragging a handle swings it about the
  other one, and the same side still lifts. The handles are where the crease leaves the bundle, but
  at least 60 mm apart. Any other drag does nothing, and nor does a press that moves under 3 pixels.
- The keys choose a fold, slide it 1 mm, swing it 1° about its middle, and remove it.
- Later creases keep their lines on the table. If the bundle now lands elsewhere when it's turned
  over, the creases after that turn shift with it.
- If that fold or a later one would be refused, the whole change is, and the fold stays chosen. The
  advice names the first such fold by its number in the list, even during a drag.
- Adjusting adds nothing to the count of folds, and removing takes one off. A chef's fold that has
  been moved is the player's own, unless it's put back exactly.
- Done, Escape, Remove, a reload and a choice of order all stop the adjusting, though Escape in a
  drag only cancels that. So do Turn over, Unfold, Hint, Fold along the cut and Serve, which act on
  the finished bundle. Undo and Redo do too, unless their step slid or swung the chosen fold. The
  key of a disabled tool doesn't.
- The list shows the moves in order, in one row that scrolls. On a phone, choosing a fold puts the
  goals right under the table, or beside it if the phone is on its side, and scrolls to show both.

It's proved that an adjusted bundle is the one that its moves make, and that the one shown for a
chosen fold is the one that the earlier moves make. A change provably keeps the earlier moves, the
order and direction of the later ones, and their very lines up to the first turn. With no later
turn, it's never refused if its moves could be made by hand. Shifts after a turn are only tested.

### Undo and Hint

- Each drag, key press or removal that changes the bundle is one step for Undo and Redo, and a key
  that's held down to slide or swing is one press. A refused or canceled change is no step.
- Undo remembers 100 steps, or as many as it had when the order was opened, if that's more. On
  coming back to an order, it takes the moves back one at a time, and there's nothing to redo.
- Hint makes the chef's next fold. If you've gone another way, it starts again from the open crepe,
  and the order keeps the bundle that it replaced. On coming back, Undo goes through the present
  moves, then to that bundle, and then through its moves. Only the latest such bundle is kept, and
  only until the list of moves is emptied. Undo and Redo restore what was kept at their step.

It's proved that a fresh start puts the bundle aside, that other changes carry it along until the
list is empty, and that the steps worked out on coming back go through both bundles. That Hint and
Undo use these is only tested.

### The cone, the bites and the stars

- The bundle goes into the cone whichever way sinks deepest, give or take 3 mm to stand straighter.
  It fits whenever some way does, though a way with under 0.1 mm to spare can be missed.
- Bites are circles 86 mm across, taken in rows from the top, and a meal has at most seven. One with
  less than a twentieth of the batter, which is 35 cm², is a nibble. It's judged as part of the next
  bite, or else of the last, so a dry nibble costs no star by itself.
- A bite has a filling if any of it is inside, on any layer, even part of a piece that a crease has
  carried away from the rest. The tally counts each piece at the bite that has its center.
- A bite is as thick as its deepest stack. Layers that only meet at their edges, or overlap by under
  0.002 mm, are no stack. A stack or a filling under 0.02 mm wide in a bite may be taken for
  rounding.
- It's no mess if under 0.01 mm² of a topping shows on a layer, or if it only shows edge-on.

It's proved that a bundle can be served just when it's said to fit, and that every corner is then
within the cone's length of its tip. If it goes in at any whole degree, or at another angle that's
tried, it's said to fit, and sits at most 3 mm higher than there. That no corner goes through the
cone's sides is only tested. It's also proved that no bite of several is a nibble, and that a bundle
earns a star for each goal that it meets, or none if it doesn't fit.

### At the counter

- A bite with neither fault delights the customer. Their praise says that there was only a whisper
  of each spread that's thin, and of each fruit that has no center in the bite. It only implies that
  the earlier bites were good if there were some, and none lacked a filling or was too thick.
- A bite that's over the customer's limit is a *wad*, and is torn off by hand and put on a saucer,
  unchewed. One that's exactly at the limit is chewed. Each piece of fruit whose center is in a wad
  is picked out and eaten first. The tally counts it at that bite, and the notes say how many.
- The saucer appears with a meal's first wad, and has room for them all. Each wad shows its bite's
  number, stays through the verdict, and covers neither the face, the remark nor the verdict. The
  picture's description says how many there are, if there are any.
- A wad's row in the notes is marked "on the saucer", and can be picked to see where it came from.
  Its remark gives the layers and whatever it lacks, and doesn't speak of chewing or of a mouthful.
- If every bite was too thick, the closing remark is "I couldn't bite through any of it.", whatever
  the stars.
- A meal ends the same way whether it's watched or skipped. For one second after it ends by itself,
  Next order ignores presses, by pointer or by key, even one that's let go later. After Skip to the
  end, there's no such wait.

It's proved which bites delight, which are wads, when that closing remark is made, and that skipping
gives the very same meal. The rule on earlier bites is proved for the compliments that are marked as
looking back. That the right ones are marked is only tested.

### Orders, and what's kept

- The browser keeps your best score on each order, which is the most stars, and then the fewest
  folds. A score counts from the moment of serving, for that order, however the meal is left.
- Each order keeps its own moves as they stand after every step, and serving doesn't clear them. An
  unfinished drag isn't kept.
- Only the cook's latest made-up order is kept, with its folds, and Orders offers it without stars.
  Once the menu has run out, Next order opens it, and only makes up another if none is kept or if
  that very one was just served.
- A reload opens the order that the tab was showing, even one with three stars or one that was never
  chosen there, and never resumes a meal. A new tab opens the order that was last chosen or changed
  in any tab, which opening or reloading doesn't count as, or else the first that lacks three stars.
- With two tabs, the later change to an order is kept, and other orders aren't touched. A table
  doesn't follow the other tab while it's in view. If another tab replaces its made-up order, that
  can still be finished, but its folds are no longer kept, and a reload opens the new one.
- Kept folds that can't be read or made give that order's open crepe, and harm nothing else. If it's
  only the bundle that Hint replaced that can't be made, the present one still opens.
- If the browser won't save, the game still plays, and folds last until the page is reloaded.

It's proved that a new score never lowers an order's stars or changes another order's score, that
the fewer folds are kept when the stars are equal, and that making a bundle's moves again gives the
very same bundle. That the chef's folds earn three stars is checked on every call for a made-up
order, and only tested for the menu's eight.

## The code

The code is in site/src, and its styles are in site/style.css.

| Where | What it holds |
|-|-|
| geometry/, rules/ | These are plain functions, and rules/ has most of the claims. |
| kitchen.stet | It keeps the order and the history of the work on it. |
| hands.stet, knife.stet | They keep the chosen fold, the drag, a refusal and the cut's place. |
| tools.stet, keys.stet | They have each change that a player can make, and its key. |
| ordering.stet | It goes from order to order. |
| shelf.stet, progress.stet | They save the work and the scores in the browser. |
| app.stet, table/, panels/, counter/ | These are the views. table/flap.stet keeps the swinging flap, and counter/serving.stet the meal. |
| paint/, screen.stet, words.stet | They draw, keep what the pictures share, and put a review into words. |

Tests lie beside what they test, or in a file that's named for their subject, such as tabs.tests.
They share player.tests, which plays the page, and rules/samples.tests, which makes up bundles.

The page uses Stet's look, icons, dialog, shortcuts, list_keys and extra/undo. It leaves these
parts:

- extra/gestures and extra/zoomable don't suit, since a drag is a fold and the view frames itself.
- storage.records loads too late for the folds, and storage.slot has only one key.
- extra/data_table and extra/sortable aren't needed, since bites and moves keep a fixed order.
- Toasts aren't needed, since the advice has its own line, where the player is looking.
- Tabs and tooltips aren't needed, since every panel is in view and each tool shows its name. The
  list of moves isn't tabs either, since it usually has none selected, and the arrows move the pin.
