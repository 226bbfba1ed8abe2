# Reviews

## 2027-01-08, at 9e8874a

**No bug found.**

### For the owner to decide

**Should a change to one tape forget all those that are set aside?** README.md says that it does, but it can cost her most of a draft, with no way back.

1. On room 9's floor, tape Rose to Fern, Gold to Sand, Rust to Blue and Plum to Teal.
2. Choose room 2's floor. B, C and D are set aside.
3. Switch A's Flip on and off again, which leaves the plan as it was.
4. Choose room 9's floor. Only A is left, though room 9's floor has space for all four.

The note under the list warns of this. But on a 390×844 phone, with the page at its top, the note is about 200 pixels below the screen when she chooses the floor. It goes as soon as the tapes are forgotten, so she may never read it.

### What I tried

On the built site, in Chromium:

- **The workshop:** 600 random steps across two tabs, of floors, tapes, letters, flips, peels, switches and reloads. The list, the note and the link always matched a separate model.
- **Judging:** all 32 ways to join the floors of rooms 2 and 3, taped backward, were judged right and had the right name and shape. In 64 answers with one wrong flip, just that seam was marked, and the two pictures differed.
- **Links:** codes that were empty, in capitals, overlong, badly escaped, followed by a full stop, or for impossible rooms were all refused. Good ones opened, even when pasted over an open model or reached by Back and Forward. By a separate encoder, no two of the 54,640 codes are within two letters of each other.
- **Saved work:** a browser restart, a frozen tab, and coming back from another page after a second tab had saved. Removing a copy of room 4 left room 4 and another copy alone. With storage blocked, the page plays on and says that it can't save. With saved text cut short, it starts afresh.
- **Controls:** double clicks on Peel, Fold, Play it, Remove and Back to the room lost nothing. Keys did nothing behind the help, the model, My rooms or its question. I also tried touch, six window sizes from 320×568 up, and 40 Easy surprises, which gave 37 rooms.

In tests that I didn't commit:

- **Walking and paint:** 54,000 random moves and throws in 270 new rooms. She never stuck or entered the stone, and each splash lay on open floor within 1.3 m of where its line ends. With turns of exactly 45°, two throws disagreed with the slow model by a hair: one grazed a sign, and one ran along a seam from 0.1 mm away. No player could tell which answer is right.
- **The limit of 300 copies:** the widest view had at most 165, from 40 places in each of about 1,200 new rooms.

### What the claims permit

I planted these slips together in a copy, and `stet prove` still passed. None is in the program.

- The floor buttons and the switches wipe the draft's tapes.
- Saving the draft wipes every played room's tapes.
- Remove takes a different room from the one that she agreed to, and other rooms lose their tapes and marks.
- A new room plays, and is judged, as its floor's own room.

The prover did refuse a second slot on the solved rooms' key.
