# Reviews

## 2027-01-08, second review, at ae495c8

**Two small bugs, both in what's shown, and both under unusual conditions.** I found no lost work, wrong verdict or panic. The first review's question, below, is still open.

### Bugs

**1. With a high-contrast theme, the plan's wall names can hardly be read, and solved rooms have no mark.**

- **Input:** use a dark high-contrast theme. I emulated one in Chromium, with `forced-colors: active` and `prefers-color-scheme: dark`. In room 1, tape Rose to Plum, Gold to Rust and Fern to Blue, and fold. Go back, and choose room 8.
- **Right answer:** "Wall 1" to "Wall 6" are as legible as the notebook's other text, since the tapes and the verdict go by those names, and a whitewashed wall has no color to go by. Room 1's button shows that it's solved.
- **What it did:** the names are dark purple (#33283f) on black, a contrast of 1.5 to 1, while the text around the plan is white. Room 1's button looks just like room 2's. That mark is missing with a light high-contrast theme too. Ordinary dark mode is fine.

**2. After the browser's graphics restart, the view and a wrong answer's pictures stay blank.**

- **Input:** open room 1, stand still, and have the browser lose and restore its canvases, as it does when a graphics driver resets. I ran Chromium with `--use-angle=swiftshader --enable-unsafe-swiftshader --ignore-gpu-blocklist --enable-gpu --enable-gpu-rasterization`, and sent the DevTools command `Browser.crashGpuProcess`. For the pictures, first fold Rose to Fern, unflipped, in room 3, and wait for the verdict.
- **Right answer:** the room and the pictures come back once the browser has restored the canvases, as the spinning model does.
- **What it did:** ten seconds later the view was still empty, and it came back only when she turned. The two pictures left just their captions. Nothing was lost.

### What I tried

On the built site, in Chromium:

- **The ticket's six cases** all gave what it says.
- **Upgrading:** tapes, paint and marks that were saved by the builds at 68ca95c and a726cc2 opened unchanged, as did the latter's draft and My rooms.
- **Wrong answers:** 294 in rooms 1 and 4 to 9, which gave each wall every wrong partner and flip, and 152 in whitewashed octagons. The right seams were marked each time, and the two pictures always differed. I looked at the closest twelve pairs, and could tell each apart.
- **Storage:** full, cleared while the page was open, and with IndexedDB alone failing. The page played on, and said so when it couldn't save. Six tabs that opened links at once were all listed. With 500 rooms, My rooms opened in half a second.
- **Controls:** keys that were let go after the focus had moved, Enter and Space held on eleven controls, a drag that ended off the view, two mouse buttons, a pinch, a canceled touch, and turning the phone in mid-drag. Nothing stuck or repeated. On all nine plans, at three sizes, each wall's line and name lie in its own button.
- **Addresses:** links with a query, `/index.html` or an escaped `=`, and on a plain HTTP host, all opened.
- **Looks:** 48 views from walks in twelve new rooms, and windows of 568×320, 667×300 and 320×256, which are cramped but work.

In tests that I didn't commit:

- **Surfaces:** the names of all 6,830 joinings match a separate count of corners, edges and holes.
- **Folding:** all 894 joinings of floors 1 to 8, and 495 of the octagon's, each with its seams in a random order. Every seam shut, to within about 3 cm.

## 2027-01-08, at 9e8874a

**No bug found.**

### For the owner to decide

**Should a change to one tape forget all those that are set aside?** README.md says that it does, but it can cost her most of a draft, with no way back.

1. On room 9's floor, tape Rose to Fern, Gold to Sand, Rust to Blue and Plum to Teal.
2. Choose room 2's floor. B, C and D are set aside.
3. Switch A's Flip on and off again, which leaves the plan as it was.
4. Choose room 9's floor. Only A is left, though room 9's floor has space for all four.

The note under the list warns of this. But on a 390×844 phone, with the page at its top, the note is about 200 pixels below the screen when she chooses the floor. It goes as soon as the tapes are forgotten, so she may never read it.

### What I tried

On the built site, in Chromium:

- **The workshop:** 600 random steps across two tabs, of floors, tapes, letters, flips, peels, switches and reloads. The list, the note and the link always matched a separate model.
- **Judging:** all 32 ways to join the floors of rooms 2 and 3, taped backward, were judged right and had the right name and shape. In 64 answers with one wrong flip, just that seam was marked, and the two pictures differed.
- **Links:** codes that were empty, in capitals, overlong, badly escaped, followed by a full stop, or for impossible rooms were all refused. Good ones opened, even when pasted over an open model or reached by Back and Forward. By a separate encoder, no two of the 54,640 codes are within two letters of each other.
- **Saved work:** a browser restart, a frozen tab, and coming back from another page after a second tab had saved. Removing a copy of room 4 left room 4 and another copy alone. With storage blocked, the page plays on and says that it can't save. With saved text cut short, it starts afresh.
- **Controls:** double clicks on Peel, Fold, Play it, Remove and Back to the room lost nothing. Keys did nothing behind the help, the model, My rooms or its question. I also tried touch, six window sizes from 320×568 up, and 40 Easy surprises, which gave 37 rooms.

In tests that I didn't commit:

- **Walking and paint:** 54,000 random moves and throws in 270 new rooms. She never stuck or entered the stone, and each splash lay on open floor within 1.3 m of where its line ends. With turns of exactly 45°, two throws disagreed with the slow model by a hair: one grazed a sign, and one ran along a seam from 0.1 mm away. No player could tell which answer is right.
- **The limit of 300 copies:** the widest view had at most 165, from 40 places in each of about 1,200 new rooms.

### What the claims permit

I planted these slips together in a copy, and `stet prove` still passed. None is in the program.

- The floor buttons and the switches wipe the draft's tapes.
- Saving the draft wipes every played room's tapes.
- Remove takes a different room from the one that she agreed to, and other rooms lose their tapes and marks.
- A new room plays, and is judged, as its floor's own room.

The prover did refuse a second slot on the solved rooms' key.
