# Reviews

Of the bugs below, the first review's three and the second's first have been fixed, and so has the
stamp that lay over a relative. The second review's bugs 2, 3 and 4 are still open.

## 2027-01-09, at b3f03ef

I built the page and played it in Chromium. I found three bugs, and no fault in the counting, the
maker, the hints or the stamp's number.

### Bugs

Two of them use short-26, whose three pictures these seams make:

    A  [[245,245,245,62,62,62,234,234,234],[196,196,58,58,188,188,91,91,91]]
    B  [[140,140,140,66,43,50,60,61,140],[140,140,140,133,79,77,219,218,132]]
    C  [[140,140,140,118,138,133,60,61,140],[140,140,26,6,7,77,219,218,132]]

**1. One bad character in a saved picture costs the whole film.**

- *Input:* Have a save in which short-26 is finished with C, and has the pictures A, B and C. With
  the page closed, change the first `245` in the film's `pictures` to `x45`, in the browser's
  `shelf`. Open `?film=short-26`.
- *Right answer:* The print, with "Found 2 of 3 pictures", which is what `9245` gives. README.md
  says that "a picture which can't be read costs its film no other", and that the pictures go only
  "if it's a film's own seams that can't be read". Here its seams, its pins, B and C are intact.
- *What it did:* It said "Some saved work couldn't be read", started the film afresh, and left it
  out of the album. It did the same when one `[` was dropped from A, and when the save was cut short
  by 20 characters, inside its last picture.

**2. After one failed save, a tab stops saving once another tab has saved, though there's room.**

- *Input:* Have short-112 at the cutting stage, and short-26 finished with A. Open short-26, fill
  the site's storage under another key, and press "Cut it again". The page says, rightly, that it
  couldn't save. Free the storage. Finish short-112 in a second tab, which saves it. Back in the
  first, dismiss the notice, finish short-26 with B, and reload.
- *Right answer:* "Found 2 of 3 pictures", stamped "SHORT 26-2", which is what happens without the
  second tab. README.md says that "whatever makes a print finds its picture, in any tab", that it's
  "kept for good", and that no work is lost "by a tab that's out of date".
- *What it did:* The first tab showed "Found 2 of 3 pictures" and "SHORT 26-2", but saved none of
  its moves, and the notice didn't come back. Its album still had short-112 as "Cutting". After the
  reload B was gone: "Found 1 of 3 pictures", "SHORT 26-1".

**3. If the browser's graphics are reset, the picnic vanishes, and the saved PNG has nobody in it.**

- *Input:* Finish short-112, and have Chromium restart its GPU process, as it does after a graphics
  driver fails. Wait, and press "Save the picture". I used DevTools' `Browser.crashGpuProcess`. With
  no GPU, Chromium first needs `--use-gl=angle --use-angle=swiftshader --enable-unsafe-swiftshader
  --ignore-gpu-blocklist --enable-gpu-rasterization`.
- *Right answer:* The print comes back and the file has it, or else the page says that it can't make
  the file. README.md says that "the print, its caption and the saved PNG are of the player's own
  cut".
- *What it did:* The sheet went blank. With no warning, it saved picnic-short-112-1.png as a white
  card with only the caption and the stamp. "Cut it again" brought back the sheet, the seams and the
  labels, but no garden and no people. A reload mends it, and no work is lost.

### For the owner to decide

I saw each of these. README.md names the first three.

- **Damage that leaves a picture readable takes it without a word.** Changing A's fifth knot from 62
  to 262 gave "Found 2 of 3 pictures", and C went from "SHORT 26-3" to "SHORT 26-2". There was no
  notice and no `shelf.unread`. Should the page say so?
- **One film's damage can cost another's work.** I gave a finished short-20 the number 26, ahead of
  a short-26 that was half cut. The page said that some work couldn't be read, kept short-20's seams
  as short-26's, and dropped the real ones. README.md allows that in its last words on testing, but
  its rules say "never".
- **The stamp lies over a relative** in about 540 of the 5,561 pictures, going by its box. At worst
  that has 40% of the dog, as in medium-763, where his face is clear. Is that "uncut" enough?
- **Only the keyboard can always undo "Back to the print".** The print has no Undo button. Finish
  short-112, press "Cut it again", move two knots and press "Back to the print". Ctrl+Z brings those
  knots back, but "Cut it again" and Undo only lead to the print. So on a phone that cut is lost,
  in any film that has no "Find another".

### Tried, and found sound

- A separate count, written from SPEC.md and the seams' rule, over the silhouettes of all 2,997
  films. Each of the 5,561 pictures has everyone once and uncut, and no two of a film are alike.
- About 2,200 random moves in two tabs, on a film of each length, with Undo, Redo, searches, "Back
  to the print", reloads and other films. After each, the knots, the count, the stamp's words and
  the saved pictures matched that separate count.
- Following the hints, a few columns off, to all 16 pictures of long-565, and through three films
  whose hinted seams touch or nearly do.
- All of long-999 by keyboard alone, and cutting short-55 by touch at a phone's size.
- Letting go outside the sheet, a right click in a drag, Undo's key under the help, bad links, Back
  to a page that the browser had kept, and a full storage with just one tab.
- A save with every picture of every film. The album opened in a second, and filled in within two
  after being scrolled to its end.

I didn't try another browser, a real phone or screen reader, a killed browser, or two saves within
milliseconds.

## 2027-01-09, at 80e543d

This second review looked where the first didn't. I played the released page in Chromium, and found
four more bugs. The first loses work, though it takes bad luck, and the rest are small. The code
hasn't changed since the first review, so its three still stand.

### Bugs

**1. Opening another film in a second tab can take back a picture that has just been found.**

- *Input:* Have short-26 cut as A above, but with the first seam's fifth knot at 90, and give that
  knot the focus. Open `?film=long-565` in a background tab. Up to a tenth of a second later, while
  that loads, press the left arrow in the first tab, which finishes the picture. Do nothing in the
  second.
- *Right answer:* The print stays, with "Found 1 of 3 pictures", as it does if the key comes 150 ms
  later. README.md says that "no work on a film is lost by playing other films", and that a picture
  is "kept for good". It excepts only "two tabs that save within a few milliseconds".
- *What it did:* The print came up, and went away by itself, with no notice. The knot was back at
  90, Undo was off, there was no "Back to the print", and a reload didn't bring the picture back. I
  saw that 13 times. The two saves were up to 120 ms apart, and up to 237 ms with the second tab's
  CPU slowed four times.

**2. Once the site's data has been cleared, a print isn't counted, and "Find another" is dead.**

- *Input:* Finish short-26 with A. With the print up, clear the site's data, and press "Find
  another". I used DevTools' `Storage.clearDataForOrigin`. `localStorage.clear()` in another tab
  does the same to short-112.
- *Right answer:* Either the film starts afresh, or the print that's still up counts as found.
  README.md says that "whatever makes a print finds its picture", that a stamp agrees with the
  album, and that "Find another" starts a search.
- *What it did:* The print stayed, stamped "SHORT 26-1", above "Found 0 of 3 pictures". The album
  said "Nothing here yet", and "Find another" did nothing. After "Cut it again" there was no "Back
  to the print".

**3. In a small square window, the zoom buttons cover the caption.**

- *Input:* Finish short-26 with A, in a window of 500x500, and don't zoom.
- *Right answer:* README.md says that "the zoom buttons keep off the print's caption".
- *What it did:* The + button hid "Biscuit", and the next lay over "and Grandpa". By measurement,
  they also touch the caption at 480x480 and 480x500.

**4. On coming back to a film, the advice miscounts the pinned frames.**

- *Input:* Open long-3 from a save that has four of its frames pinned.
- *Right answer:* Words that agree with the sheet, and with the heading's "4 of 5 pinned".
- *What it did:* Just under that heading, it said "One frame is pinned already".

### For the owner to decide

- **A killed browser loses a picture that was shown as found.** README.md names this gap. I finished
  short-26, and killed Chromium 1 and then 8 seconds later. Both times it came back at the cutting
  stage, with no notice. After 70 seconds the picture was kept. A PNG that was saved in that time
  has a stamp that another picture could then get. Is that acceptable?

### Tried, and found sound

- The proved rules that the count is complete and that no straight seams finish a film. A separate
  search of all 2,997 films' silhouettes found just as many pictures in each, and no straight cut.
- About 3,200 random steps by mouse, keys and touch, in 15 sizes of window, with pinches, cancelled
  touches, resizing, Back, and going between films of different lengths. Nothing panicked. While
  cutting, the roll call and the labels matched a separate count, and no label was under another or
  a knot. On films with one picture, each hint was in sight.
- Lining up four films by touch and hints, on phones upright and on their side. Turning the phone,
  going Back and opening the album, each with a finger still on a knot.
- The print of a film of each length in 374 windows. Only bug 3 showed, and no stamp was covered.
- The PNGs from the print and from the album are the same bytes, on a film of each length, up to
  "LONG 565-16".
- Blocked storage, which the page reports, a worker's script that won't load, odd numbers in the
  album's form, and a reload straight after the finishing move.
- 150 new films and 60 large pictures in a row, with little growth in memory, and the movies of 180
  films from end to end, for panics.

I didn't try another browser, a real phone or a screen reader.
