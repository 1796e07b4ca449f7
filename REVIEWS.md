# Reviews

## 2027-01-08, at 7392f6b

Two bugs were found, and both take two tabs. Everything was tried on the built site, in Chromium.

### Bugs

**1. A tab that's opening a ball erases what other tabs save meanwhile, with no message.**

To begin, take a hint on face 1 of a fresh Tricky 677 and share it, and do the same on Gentle 1. Then
use a new browser for each of these.

| Input | What the page did |
|-|-|
| Open the Tricky 677 link, and up to 1 s later open the Gentle 1 link in a second tab. | Gentle 1 ends up with no hint, and its progress has left the address, so a reload doesn't bring it back. |
| Type SPICE on Gentle 1. Open the Tricky 677 link in a second tab, and 0.7 s later press Enter in the first. | SPICE is written, and then vanishes. Undo is disabled, and a reload doesn't bring it back. |
| The same, but the second tab is on Tricky 676 and presses Next ball. | SPICE is gone after a reload. |
| Pick face 12 of Tricky 677. Open its link in a second tab, and 0.7 s later press Hint in the first. | The link's game replaces that hint in both tabs, and nothing is asked. |

The first three should leave both balls' work saved, and the last should ask. README.md has it that
opening a ball changes no saved game, that saving one ball changes no other, and that the page asks
before a link replaces a game. The ticket says that a link brings up its words and hints.

Each row did this in every one of three or more tries. The danger lasts about as long as the ball takes
to open. Tricky 677 is the slowest, and links 1.5 s apart were safe. With a link to Tricky 2 in its
place, links 0.2 s apart lost one game, and 0.5 s apart were safe. A plain link lost nothing.

**2. A closed ball shows a word that was only typed.**

- Input: on Gentle 1, type SLICE on face 1, and don't press Enter. In a second tab, write SPICE, SCARF,
  CRIME, MAGIC, NIECE, TREAD, ORDER, CORAL and AISLE on faces 1, 2 and 4 to 10, which closes the ball.
  Or open a link to that closed ball there, as when it comes back from a phone. Go back to the first tab.
- Right: both views show the closed ball's letters, with twelve finished faces, since the page says
  that it's closed and there's no longer a field to type in.
- Seen: above "Twelve words. You made a ball!", both views have SLICE on face 1 and L, F, O, O, R on
  face 3, and paint those two as unfinished. The list says SPICE and PROOF. Escape does nothing, and
  picking another face puts it right. What's saved is right.

### For the owner to decide

- **Should there be a way back from "Use the link's"?** On Tricky 2, write CANAL and COAST, share, write
  LEMON, and open that link again. The question is the same whether the link is ahead or behind, and
  a yes erases LEMON with no Undo.
- **Should the progress stay in the address when it wasn't saved?** With storage full, the page shows
  the link's game and says that it couldn't save, and a reload gives an empty ball. If the tab has
  missed a change while asking, "Use the link's" says to try again, but the progress is gone from the
  address. Either way the player has to find the link again.
- **Should a link be read with something stuck to its end?** A full stop or a closing bracket, as from
  a sentence in a message, makes whole progress unreadable. The page does say so.
- Already settled, and now seen: a browser that was killed 2 s after a word was written lost that word.

### What else was tried

- 75 random games on all three levels, 3,330 steps in all, were checked against a separate model: which
  words are accepted, the ranking of layouts, blame, red and finished faces, Undo, and that a hint adds
  one letter and keeps the clues' answers. The games went through 257 links, each to a new browser.
  Nothing differed, and no fifth letter took over 0.2 s.
- Links that were cut, doubled, lowercased, given another ball's number, or had other text added. The
  same link in two tabs at once, Back and Forward around the question, and a clipboard that refuses.
- Editing in the middle of the field, composed and accented text, typing behind the question, double
  clicks on Make another, and the header at widths from 320 to 1,298.
- All 29,997 balls were timed outside the browser. The slowest then took about 2 s to open in one.
- A tab with the page from before guides, built with today's Stet, dropped no hint, though README.md
  warns that it will. It saved nothing, and said so.

Not tried: a real phone, any other browser, and removing a word from the list.

## 2027-01-08, a second review, at 253be97

Two more bugs were found. Both are only in what's shown, and neither loses work. They're numbered on from
the two above, which weren't tried again since no code has changed. This too was on the built site, in Chromium.

### Bugs

**3. Both views go blank when the browser's graphics restart, and stay blank.**

- Input: use a Chromium that draws canvases on the GPU. Here that was `--enable-gpu --use-angle=swiftshader
  --enable-unsafe-swiftshader --ignore-gpu-blocklist --enable-gpu-rasterization`. Write SPICE on Gentle 1.
  Then restart the GPU process, by DevTools' `Browser.crashGpuProcess`. That stands in for a driver's reset,
  or a phone that takes back a hidden browser's memory.
- Right: both views show the ball again once the browser gives the canvases back, as it did here. SPEC.md
  says that both views always agree.
- Seen, in three tries of three: the clues and the field are there, and both views are empty, even 20 s
  later. It's the same if the tab was in the background. A drag brings back only the model, and the flat
  view stays empty beside it. Picking another face brings back both.

**4. In a high-contrast theme, the selected face's row in the list can't be read.**

- Input: open Gentle 1 with `forced-colors: active`, which DevTools can emulate, and which Windows'
  contrast themes turn on.
- Right: the selected row is as legible as the other eleven, and as the selected level is.
- Seen: its clue is white on pale cream in the light theme, and black on dark brown in the dark one. The
  clue can still be read above the field.

### For the owner to decide

- **Should a ball's link that can't be read say so?** `?level=tricky&ball=7.`, with a sentence's full stop,
  opens the ball that was played last, or Gentle 1 in a new browser. There's no message, and the address
  still says Tricky 7, so two friends may think that they have the same ball. `level=Tricky` and
  `ball=10000` do the same. A test expects a broken link to open the first ball.
- **May two balls have the same twelve words?** 875 of the 29,997 share theirs with another. Gentle 555 and
  Gentle 602 have the same twelve clues, and so do Tricky 35 and Gentle 436.
- **May a clue contain another face's answer?** One does in 996 of the 19,998 balls with clues. Gentle 12
  has BERRY, and clues ELDER as "Senior, or a berry tree".
- **Should Up and Down change face outside the field?** How to play lists them with Enter, Space and Escape,
  but they change no face on a page that has just opened, or after a click on Hint.
- **Should the move that closes a ball have an Undo?** The button goes with the field, so only Start over
  is left, though How to play says that one Undo takes a word back.

### What else was tried

- 420 hints in 71 random games, mostly Clueless, were checked against a separate model: the guide's ranking,
  the edge, just which words turn or go, and the messages. The games included the five balls with the most
  guides, up to 7,784. Nothing differed, and no hint took over 0.2 s.
- In those games, the letters, bead colors and flags that each canvas drew were checked 2,122 times, and
  1,990 clicks and taps each picked the face that was on top.
- 4,559 random keys, double clicks, drags, interrupted touches, resizes and reloads, with animation on.
  There was no panic, the views always had the same letters, and no reload changed a game.
- In a separate model of the geometry, all 467 ways that the net can be folded were seen from 144 cameras.
  The order of painting never put a far face over a near one.
- Twelve games were bred to make the search for room slow, with words such as PEEVE and SASSY. No letter
  took over 0.2 s. With 5,000 saved games, a move took 0.4 s.
- Back and Forward to a cached page after play elsewhere, a frozen tab, blocked storage, full storage with
  two tabs, phones on their sides, and windows from 1 by 1 to 7,680 by 4,320. No work was lost.
- Saved text that was cut short by hand opens an empty ball with no message. The next save replaces every
  ball's game, and keeps the old text under `shelf.unread`. No way was found for a player to cause that.
- The site doesn't load from a folder below a host's top, as it's built. README.md doesn't say so.

Not tried: a real phone or its keyboard, a screen reader, and any other browser.
