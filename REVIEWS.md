# Reviews

## 2027-01-09, of 6f29faa

I played the built page in headless Chromium, by its own mouse, touch and key events. No real phone, screen reader or other browser was tried.

- **Hoards.** A separate brute-force solver found exactly one layout, with the right count of treasures, for each of 1,065 hoards from all five caves, number 4,294,967,295 among them. The slowest took 0.15 s to appear. I finished a hoard of each cave by hints alone, and another by hand.
- **Play.** 5,850 random turns on 45 hoards agreed with a separate model of README.md's rules. They covered presses, the pencil and its drags, Delete, Clear, Undo, Redo, tilts, hints and their count, asked chalk (175 spoiled rows) and Keep chalk. This read the page's words, and not its pixels.
- **Saves.** Cut short, empty, of the wrong shape, spoiled twice, blocked and full. Two tabs, reloads, and Back after another tab's change.
- **The rest.** 150 window sizes for overlap and overflow, wide fingers at the edges of rows, a zoom under a held press, held keys, Caps Lock, keys under the help, and high contrast.

### Bugs

**1. After a failed save, a tab can stop saving and sharing until it's reloaded, and all play from then on is lost.** It's rare, since the site's storage has to fill up first.

- Input: open a fresh game in tab A, and fill the site's localStorage with other keys. Put a gem on B1, and dismiss "Your changes couldn't be saved on this device." Remove the other keys. Open tab B, enter the Den, and close it. In A, restore the Nook (a gem on C2, coins on C1 and A2, a cup on C3), press Next hoard and put a cup on A1. Reload, and enter the Nook.
- Right: there's room again, so A either saves or catches up with B and saves from there. README.md says that the browser saves each cave's progress, and that a tab that has missed another's change catches up. Without tab B, the same steps do give hoard no. 2 with its cup.
- Seen: A never follows B, and shows "Nook hoard no. 2" and "1 hoard restored", with no new notice. The save stays `{"cave":"den","attempts":[]}`. After the reload it's a bare hoard no. 1, and "0 hoards restored". If the first notice isn't dismissed, it stays up and the same play is lost. If B stays open and plays, the two tabs show different floors for one hoard.

**2. In high contrast, the Sound button is invisible.**

- Input: open a fresh game at 1280×800 with `forced-colors: active`, which Windows' contrast themes set. I emulated it, light and dark.
- Right: the switch shows beside How to play, as it does otherwise. It's the only way to turn the sound off.
- Seen: a blank space. Its icon and border are white on white, or black on black. In the dark theme the chosen thing's label, "Coin", is also black on dark purple, and can hardly be read.

### For the owner to decide

I saw each of these, and each could be meant.

- **Should a look at another cave end a hint?** Put a coin on the Nook's A1, press Hint, enter the Den and come back. The frame is gone, and Hint counts that mistake a second time. README.md says that it "stays framed until you change its square".
- **Should a pinch on the floor put treasures down?** In the Abyss at 390×800, spreading two fingers from C4 and E4 doesn't zoom, and puts coins on C4, E4, F3 and G2.
- **Should a double tap on a tilted floor only level it?** Put a gem on the Nook's C1, tilt left, and tap A1 twice, 0.1 s apart. The second tap puts a gem on A1, while the first gem is still sliding back.
- **Should a row that she can't chalk lead to a wrong square?** In the Nook, pencil a coin on A1, press Hint, put a cup on B1 and click row 2 of the sketch. Nothing changes: she still speaks of A1's marks, though it's B1 that spoils the chalk.
- **Should shorter phone windows fit too?** Sideways, the buttons need 346 px of height, and a browser's bars can leave less. At 667×331 or 568×320, Undo, Redo, Clear and Keep chalk are cut off until you scroll. Upright at 390×664, those and her remark are below the screen.

Two gaps that README.md names do lose work, and you've accepted both. Clear and then a reload loses the floor for good. Two tabs made to press in the same millisecond lost one of the two moves, 20 times in 20.

## 2027-01-09, a second look, of eb6c394

The code is the same as above, so that review's bugs and questions still stand. I looked where it didn't, again in headless Chromium alone.

- **Pixels.** After each of 9,048 random turns on 181 hoards, I read the canvases back: the sketches, treasures, marks, chalk, frames and slides. All agreed with the page's words, and the ticks and crosses agreed with a separate model. That was with reduced motion, at three sizes and densities, by mouse, touch and keys.
- **The browser failing.** Its graphics process lost, the browser killed in play, and the site's data cleared under an open tab. An unreadable save in full storage was announced and kept.
- **Long play.** 400 Nook hoards in a row had no repeat. After those, and after 1,500 presses on one floor, the heap was under 6 MB, and presses were no slower.
- **The rest.** Tab order and the focus, a held Enter, French and Russian keyboards, a stylus, long presses, double clicks, fonts of 16 to 32 px in eight windows, the accessibility tree, and when sound starts. Large fonts only cramp an upright phone, which scrolls sideways at 390 px with a 24 px font.

### Bugs

Neither loses any play.

**1. When the browser's graphics restart, the floor and both sketches vanish.** A graphics driver's reset can do that, and so can a phone that's short of memory.

- Input: at 390×800 by touch, enter the Den, and put a coin on B1 and a gem on C2. Send DevTools' `Browser.crashGpuProcess`, and wait 10 s. The canvases have to be accelerated, for which I gave Chromium `--enable-gpu --use-gl=angle --use-angle=swiftshader --enable-unsafe-swiftshader --ignore-gpu-blocklist --enable-gpu-rasterization`.
- Right: the board is drawn again, since the browser gives back all ten canvases, each with a `contextrestored` event.
- Seen: only the dragon comes back, with no notice. The unseen floor still takes presses, so a tap on it brings the board back and also puts a treasure down. At 1280×800, Tilt left brought back the floor without the sketches, and pointing at a square brought those. The pictures on Coin, Gem, Cup and Empty, and in the legend, stayed blank even in another cave, until the window was resized.

**2. On a touch screen, a first tap on the floor is silent, and its clink comes with the next one.** It's slight.

- Input: open a fresh game by touch, with `--autoplay-policy=document-user-activation-required`. Touch nothing else first. Tap B1, wait 1.5 s, and tap C1.
- Right: each coin clinks as it's put down, as it does with a mouse, or if a button was tapped first.
- Seen: the audio stays suspended after the first tap, and both clinks start together at the second. I read that from the audio's state and clock, and didn't listen.

### For the owner to decide

I saw each of these, and each could be meant.

- **May a browser's crash lose the last minute of play?** I put a coin on a new square of the Abyss every 3.5 s, killed Chromium and opened it again. Four runs kept 2 of 7 moves, 2 of 16, 17 of 33 and 34 of 48, with no notice. The oldest lost move was 57 s old. A hoard restored 2 s before a kill was lost too, though not if the browser was closed properly. README.md doesn't give this limit, and `stet doc PAGES.saving` does.
- **Should Delete and C act on a square that nothing shows?** In the Abyss, click A1, move the mouse to D5 and press Delete. D5 and its lines are lit, and A1 has no focus ring, but it's A1 that's taken back. C likewise spends a hint on the row that was last clicked, and not on the lit one.
- **Should the floor keep the keyboard after a click on the sketch?** Click B1 and then a row of the left sketch. The arrows and Delete now do nothing to the floor, and Space presses that row again, until you go back to a square.
- **Should a tilt in one cave wipe another's ticks and crosses?** Tilt the Nook left, enter the Den and come back, and they're still there. Tilt the Den left too, and the Nook's are gone. README.md says that each shows "whenever that line lies as it did then".
- **Should the letter keys work on a Russian keyboard?** The keys for P and C do nothing there, though Ctrl+Z works.
