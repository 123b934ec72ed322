# Reviews

## 2027-01-09, of 6f29faa

I played the built page in headless Chromium, by its own mouse, touch and key events. No real phone, screen reader or other browser was tried.

- **Hoards.** A separate brute-force solver found exactly one layout, with the right count of treasures, for each of 1,065 hoards from all five caves, number 4,294,967,295 among them. The slowest took 0.15 s to appear. I finished a hoard of each cave by hints alone, and another by hand.
- **Play.** 5,850 random turns on 45 hoards agreed with a separate model of README.md's rules. They covered presses, the pencil and its drags, Delete, Clear, Undo, Redo, tilts, hints and their count, asked chalk (175 spoiled rows) and Keep chalk. This read the page's words, and not its pixels.
- **Saves.** Cut short, empty, of the wrong shape, spoiled twice, blocked and full. Two tabs, reloads, and Back after another tab's change.
- **The rest.** 150 window sizes for overlap and overflow, wide fingers at the edges of rows, a zoom under a held press, held keys, Caps Lock, keys under the help, and high contrast.

### Bugs

**1. After a failed save, a tab can stop saving and sharing until it's reloaded, and all play from then on is lost.** It's rare, since the site's storage has to fill up first.

- Input: open a fresh game in tab A, and fill the site's localStorage with other keys. Put a gem on B1, and dismiss "Your changes couldn't be saved on this device." Remove the other keys. Open tab B, enter the Den, and close it. In A, restore the Nook (a gem on C2, coins on C1 and A2, a cup on C3), press Next hoard and put a cup on A1. Reload, and enter the Nook.
- Right: there's room again, so A either saves or catches up with B and saves from there. README.md says that the browser saves each cave's progress, and that a tab that has missed another's change catches up. Without tab B, the same steps do give hoard no. 2 with its cup.
- Seen: A never follows B, and shows "Nook hoard no. 2" and "1 hoard restored", with no new notice. The save stays `{"cave":"den","attempts":[]}`. After the reload it's a bare hoard no. 1, and "0 hoards restored". If the first notice isn't dismissed, it stays up and the same play is lost. If B stays open and plays, the two tabs show different floors for one hoard.

**2. In high contrast, the Sound button is invisible.**

- Input: open a fresh game at 1280×800 with `forced-colors: active`, which Windows' contrast themes set. I emulated it, light and dark.
- Right: the switch shows beside How to play, as it does otherwise. It's the only way to turn the sound off.
- Seen: a blank space. Its icon and border are white on white, or black on black. In the dark theme the chosen thing's label, "Coin", is also black on dark purple, and can hardly be read.

### For the owner to decide

I saw each of these, and each could be meant.

- **Should a look at another cave end a hint?** Put a coin on the Nook's A1, press Hint, enter the Den and come back. The frame is gone, and Hint counts that mistake a second time. README.md says that it "stays framed until you change its square".
- **Should a pinch on the floor put treasures down?** In the Abyss at 390×800, spreading two fingers from C4 and E4 doesn't zoom, and puts coins on C4, E4, F3 and G2.
- **Should a double tap on a tilted floor only level it?** Put a gem on the Nook's C1, tilt left, and tap A1 twice, 0.1 s apart. The second tap puts a gem on A1, while the first gem is still sliding back.
- **Should a row that she can't chalk lead to a wrong square?** In the Nook, pencil a coin on A1, press Hint, put a cup on B1 and click row 2 of the sketch. Nothing changes: she still speaks of A1's marks, though it's B1 that spoils the chalk.
- **Should shorter phone windows fit too?** Sideways, the buttons need 346 px of height, and a browser's bars can leave less. At 667×331 or 568×320, Undo, Redo, Clear and Keep chalk are cut off until you scroll. Upright at 390×664, those and her remark are below the screen.

Two gaps that README.md names do lose work, and you've accepted both. Clear and then a reload loses the floor for good. Two tabs made to press in the same millisecond lost one of the two moves, 20 times in 20.
