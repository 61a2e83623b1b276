# Reviews

## 2027-01-09, at b3f03ef

I built the page and played it in Chromium. I found three bugs, and no fault in the counting, the
maker, the hints or the stamp's number.

### Bugs

Two of them use short-26, whose three pictures these seams make:

    A  [[245,245,245,62,62,62,234,234,234],[196,196,58,58,188,188,91,91,91]]
    B  [[140,140,140,66,43,50,60,61,140],[140,140,140,133,79,77,219,218,132]]
    C  [[140,140,140,118,138,133,60,61,140],[140,140,26,6,7,77,219,218,132]]

**1. One bad character in a saved picture costs the whole film.**

- *Input:* Have a save in which short-26 is finished with C, and has the pictures A, B and C. With
  the page closed, change the first `245` in the film's `pictures` to `x45`, in the browser's
  `shelf`. Open `?film=short-26`.
- *Right answer:* The print, with "Found 2 of 3 pictures", which is what `9245` gives. README.md
  says that "a picture which can't be read costs its film no other", and that the pictures go only
  "if it's a film's own seams that can't be read". Here its seams, its pins, B and C are intact.
- *What it did:* It said "Some saved work couldn't be read", started the film afresh, and left it
  out of the album. It did the same when one `[` was dropped from A, and when the save was cut short
  by 20 characters, inside its last picture.

**2. After one failed save, a tab stops saving once another tab has saved, though there's room.**

- *Input:* Have short-112 at the cutting stage, and short-26 finished with A. Open short-26, fill
  the site's storage under another key, and press "Cut it again". The page says, rightly, that it
  couldn't save. Free the storage. Finish short-112 in a second tab, which saves it. Back in the
  first, dismiss the notice, finish short-26 with B, and reload.
- *Right answer:* "Found 2 of 3 pictures", stamped "SHORT 26-2", which is what happens without the
  second tab. README.md says that "whatever makes a print finds its picture, in any tab", that it's
  "kept for good", and that no work is lost "by a tab that's out of date".
- *What it did:* The first tab showed "Found 2 of 3 pictures" and "SHORT 26-2", but saved none of
  its moves, and the notice didn't come back. Its album still had short-112 as "Cutting". After the
  reload B was gone: "Found 1 of 3 pictures", "SHORT 26-1".

**3. If the browser's graphics are reset, the picnic vanishes, and the saved PNG has nobody in it.**

- *Input:* Finish short-112, and have Chromium restart its GPU process, as it does after a graphics
  driver fails. Wait, and press "Save the picture". I used DevTools' `Browser.crashGpuProcess`. With
  no GPU, Chromium first needs `--use-gl=angle --use-angle=swiftshader --enable-unsafe-swiftshader
  --ignore-gpu-blocklist --enable-gpu-rasterization`.
- *Right answer:* The print comes back and the file has it, or else the page says that it can't make
  the file. README.md says that "the print, its caption and the saved PNG are of the player's own
  cut".
- *What it did:* The sheet went blank. With no warning, it saved picnic-short-112-1.png as a white
  card with only the caption and the stamp. "Cut it again" brought back the sheet, the seams and the
  labels, but no garden and no people. A reload mends it, and no work is lost.

### For the owner to decide

I saw each of these. README.md names the first three.

- **Damage that leaves a picture readable takes it without a word.** Changing A's fifth knot from 62
  to 262 gave "Found 2 of 3 pictures", and C went from "SHORT 26-3" to "SHORT 26-2". There was no
  notice and no `shelf.unread`. Should the page say so?
- **One film's damage can cost another's work.** I gave a finished short-20 the number 26, ahead of
  a short-26 that was half cut. The page said that some work couldn't be read, kept short-20's seams
  as short-26's, and dropped the real ones. README.md allows that in its last words on testing, but
  its rules say "never".
- **The stamp lies over a relative** in about 540 of the 5,561 pictures, going by its box. At worst
  that has 40% of the dog, as in medium-763, where his face is clear. Is that "uncut" enough?
- **Only the keyboard can always undo "Back to the print".** The print has no Undo button. Finish
  short-112, press "Cut it again", move two knots and press "Back to the print". Ctrl+Z brings those
  knots back, but "Cut it again" and Undo only lead to the print. So on a phone that cut is lost,
  in any film that has no "Find another".

### Tried, and found sound

- A separate count, written from SPEC.md and the seams' rule, over the silhouettes of all 2,997
  films. Each of the 5,561 pictures has everyone once and uncut, and no two of a film are alike.
- About 2,200 random moves in two tabs, on a film of each length, with Undo, Redo, searches, "Back
  to the print", reloads and other films. After each, the knots, the count, the stamp's words and
  the saved pictures matched that separate count.
- Following the hints, a few columns off, to all 16 pictures of long-565, and through three films
  whose hinted seams touch or nearly do.
- All of long-999 by keyboard alone, and cutting short-55 by touch at a phone's size.
- Letting go outside the sheet, a right click in a drag, Undo's key under the help, bad links, Back
  to a page that the browser had kept, and a full storage with just one tab.
- A save with every picture of every film. The album opened in a second, and filled in within two
  after being scrolled to its end.

I didn't try another browser, a real phone or screen reader, a killed browser, or two saves within
milliseconds.
