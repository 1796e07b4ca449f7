# Reviews

## 2027-01-08, at 7392f6b

Two bugs were found, and both take two tabs. Everything was tried on the built site, in Chromium.

### Bugs

**1. A tab that's opening a ball erases what other tabs save meanwhile, with no message.**

To begin, take a hint on face 1 of a fresh Tricky 677 and share it, and do the same on Gentle 1. Then
use a new browser for each of these.

| Input | What the page did |
|-|-|
| Open the Tricky 677 link, and up to 1 s later open the Gentle 1 link in a second tab. | Gentle 1 ends up with no hint, and its progress has left the address, so a reload doesn't bring it back. |
| Type SPICE on Gentle 1. Open the Tricky 677 link in a second tab, and 0.7 s later press Enter in the first. | SPICE is written, and then vanishes. Undo is disabled, and a reload doesn't bring it back. |
| The same, but the second tab is on Tricky 676 and presses Next ball. | SPICE is gone after a reload. |
| Pick face 12 of Tricky 677. Open its link in a second tab, and 0.7 s later press Hint in the first. | The link's game replaces that hint in both tabs, and nothing is asked. |

The first three should leave both balls' work saved, and the last should ask. README.md has it that
opening a ball changes no saved game, that saving one ball changes no other, and that the page asks
before a link replaces a game. The ticket says that a link brings up its words and hints.

Each row did this in every one of three or more tries. The danger lasts about as long as the ball takes
to open. Tricky 677 is the slowest, and links 1.5 s apart were safe. With a link to Tricky 2 in its
place, links 0.2 s apart lost one game, and 0.5 s apart were safe. A plain link lost nothing.

**2. A closed ball shows a word that was only typed.**

- Input: on Gentle 1, type SLICE on face 1, and don't press Enter. In a second tab, write SPICE, SCARF,
  CRIME, MAGIC, NIECE, TREAD, ORDER, CORAL and AISLE on faces 1, 2 and 4 to 10, which closes the ball.
  Or open a link to that closed ball there, as when it comes back from a phone. Go back to the first tab.
- Right: both views show the closed ball's letters, with twelve finished faces, since the page says
  that it's closed and there's no longer a field to type in.
- Seen: above "Twelve words. You made a ball!", both views have SLICE on face 1 and L, F, O, O, R on
  face 3, and paint those two as unfinished. The list says SPICE and PROOF. Escape does nothing, and
  picking another face puts it right. What's saved is right.

### For the owner to decide

- **Should there be a way back from "Use the link's"?** On Tricky 2, write CANAL and COAST, share, write
  LEMON, and open that link again. The question is the same whether the link is ahead or behind, and
  a yes erases LEMON with no Undo.
- **Should the progress stay in the address when it wasn't saved?** With storage full, the page shows
  the link's game and says that it couldn't save, and a reload gives an empty ball. If the tab has
  missed a change while asking, "Use the link's" says to try again, but the progress is gone from the
  address. Either way the player has to find the link again.
- **Should a link be read with something stuck to its end?** A full stop or a closing bracket, as from
  a sentence in a message, makes whole progress unreadable. The page does say so.
- Already settled, and now seen: a browser that was killed 2 s after a word was written lost that word.

### What else was tried

- 75 random games on all three levels, 3,330 steps in all, were checked against a separate model: which
  words are accepted, the ranking of layouts, blame, red and finished faces, Undo, and that a hint adds
  one letter and keeps the clues' answers. The games went through 257 links, each to a new browser.
  Nothing differed, and no fifth letter took over 0.2 s.
- Links that were cut, doubled, lowercased, given another ball's number, or had other text added. The
  same link in two tabs at once, Back and Forward around the question, and a clipboard that refuses.
- Editing in the middle of the field, composed and accented text, typing behind the question, double
  clicks on Make another, and the header at widths from 320 to 1,298.
- All 29,997 balls were timed outside the browser. The slowest then took about 2 s to open in one.
- A tab with the page from before guides, built with today's Stet, dropped no hint, though README.md
  warns that it will. It saved nothing, and said so.

Not tried: a real phone, any other browser, and removing a word from the list.
