# Reviews

## 2027-01-09, at 3745d2a

I played the released page in Chromium, by mouse, keys and touch: double presses, held keys, dialogs,
two tabs, full storage, 128 layers, 300 turns and six sizes of screen. I compared about 4,000 random
bundles, on the menu's orders and made-up ones, with the tests' slow model, looking for a missed
stack or filling, a wrong mess or a wrong cut, and read each one back from its saved text. One cut of
millions differed, and 400,000 more through that bundle didn't repeat it. I also searched the creases
that the keys can make, since those are exact. I found two bugs. A fold is written below as the
chef's are.

### Bug 1: a bite is given layers that it doesn't have, which costs a star and leaves a wad

**Input.** With nothing saved, choose Seven Berries, and keep the pointer off the table. Press Left 3
times and Up 6 times. Then press A 30 times and F, A 30 times and F, D 10 times and F, and D 15 times
and F. Serve it.

**Right answer.** The bundle is nowhere more than 8 layers thick, and Grandma Rose's limit is 9. So
every bite is chewed, there's no saucer, and it earns two stars. README.md says that a bite is as
thick as its deepest stack, and that a wad goes on the saucer just when its bite is too thick. A
separate model, which intersects the layers' outlines, finds no stack over 8.

**What it did.** The ticket says "12 at the thickest", and bite 2 is "too thick: 12". She says "Too
thick! I can't manage 12 layers.", wad 2 goes on the saucer, and the verdict is one star. Turning the
same bundle over changes the ticket to "8 at the thickest".

Two more do the same, each with one star in place of two:

| Order | Keys | Deepest stack | What it says |
|-|-|-|-|
| Seven Berries | Left 5, Up 6, A 30, F, D 15, F, A 30, F, A 18, F | 8 | bite 3 has 10 |
| Four Corners | Right, Left, D 15, F, F, D 15, F, A 30, F, D 15, F | 12, which is the limit | bite 3 has 13 |

It's rare: these three came from 200,000 random games with the keys. I didn't search for it with the
creases that a drag makes.

### Bug 2: a reload opens another tab's order

**Input.** In tab A, choose Bullseye and press Hint four times. Open tab B, which shows that bundle.
In B, serve it, skip to the end, and go back to the table. In A, choose Cream Tea. Reload B.

**Right answer.** B shows Bullseye, with its four folds. README.md says "A reload opens the order that
was last on that tab's table".

**What it did.** B shows Cream Tea's open crepe. Bullseye's folds are still there under Orders. A
shorter case: with nothing saved, open two tabs, choose Cream Tea in the second, and reload the
first. It goes from The Usual to Cream Tea.

### For the owner to decide

README.md allows each of these, and I saw each one.

- **Next order can throw away a made-up order, without asking.** Make one up and fold it twice. Then
  serve The Critic, and press Enter twice, 0.15 s apart. The first press skips, and the second is Next
  order. The verdict only flashes by, and the made-up order and its folds are gone for good.
- **A hint can cost the player's own folds.** Fold Cream Tea at (0, 0), (90, 0), (135, 0), and press
  Hint. Then reload, or look at another order and come back. Undo now gives the open crepe, and the
  three folds are gone, though the help says "Undo brings your own folds back."
- **A three-star meal can have a dry mouthful.** On Seven Berries, the chef's own folds leave one of
  about 23 cm² with nothing in it. Folding at (52, 9), (138, -5), (169, -20) leaves one of 34 cm².
  Each is a nibble, so it's judged as part of bite 3, and nobody remarks on it.
- **Fruit is picked out of a wad and eaten.** That's README.md's open question.

### Small things

- On a large phone that's on its side, at 932 x 400, Serve and the other tools stay out of view until
  the page is scrolled nearly to its end.
- If the browser's storage is full, the notice that says so covers "Skip to the end" at 1280 x 800.

## 2027-01-09, a second review, at 752889b

I looked where the review above didn't, in the released page in Chromium, and found one more bug. The
code hasn't changed since that review, so I didn't try its bugs again. These showed nothing wrong:

- **Drags and adjusting.** I played 168 random games, with 704 drags of the mouse, often exactly
  level, upright or diagonal, and 502 slides or removals by key, with turns, Undo and Redo. A separate
  model agreed on every crease and on the fit. It also agreed on the deepest stack, which I compared
  for bundles that fit and have up to 24 parts. In 74 meals, the verdict matched the ticket, and the
  tally had every piece. That's too few games to rule out bug 1 for drags, and no change was refused.
- **Where a bite came from.** The chef's folds earned three stars on the eight orders and on twelve
  made-up ones. In each, over 99% of the open crepe's pixels were lit for exactly one bite.
- **What's kept.** I tried storage that's blocked altogether, a made-up order while it's blocked or
  full, and the browser's Back button after another tab had earned stars.
- **Keys and presses.** I tried keys from the Angle slider, from a tool that had just been disabled,
  and as capitals, and a double click or tap on Back to the table, which is where Undo appears.
- **A mess that's hard to see.** Of 721 messy bundles, made by the rules outside the page, none had a
  mess on top alone that was too large for a ring and lay wholly between the stripes.

### Bug 3: the pin gets stuck at a bundle's tip, and no arrow key moves it

**Input.** With nothing saved, stay on The Usual, and keep the pointer off the table. Press Left once.
Then press A 15 times and F, D 20 times and F, and D 20 times and F. That's a crepe folded in half
and then in three. Now press any of the arrow keys.

**Right answer.** The arrows can take the pin into the bundle. SPEC.md says that the page "can show a
cut through any spot", and README.md says that the keys "can play the whole game".

**What it did.** The pin stays on the tip, and all four arrows do nothing, with no word of why. So
someone with only a keyboard can't look anywhere else in the bundle as it lies, or fold it along any
line that misses the tip. Escape, turning the cut, and choosing a fold and leaving it don't help.
Turning the bundle over frees the pin, and no folds are lost.

By a separate model, it happens on about 2% of the bundles that up to three folds through one pin can
make, at multiples of 15°, from ten places of the pin. I played just this one in the page.

### Small things

I measured the verdict at 32 sizes of window, and a long remark at 17.

- At 480 x 320, the closing remark is pushed off the top of the picture, and can't be read or scrolled
  to. The notes don't repeat it. It's the same at 480 x 270 and 320 x 256, which are desktop screens
  zoomed to 400%. To see it, press Hint three times on The Usual, serve, and skip to the end. At
  481 x 320 it's all in view.
- The T key does nothing when it sends a Russian letter, as it does with that layout.
