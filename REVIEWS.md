# Reviews

## 2027-01-09, at c00364b

I built the site and worked it in Chromium, with real key, mouse and touch events.

- **Lower and Higher:** 238 presses on 45 random whistles, many with holes at their limits, against the ticket's sums, with saving and Undo. Each whistle's chart was then compared, at both breaths, with an acoustic model written for this review. They all agreed.
- **Also:** sliders pushed past their limits, canceled and two-finger drags, Tune, two tabs, throwing away, full storage, damaged links, two sheets played to the end, test/sound.py, and the tools at widths from 320 to 1920.

I found three bugs, all of them with the keyboard. None loses data.

### Bugs, worst first

1. **The filters of Every fingering can't be set from the keyboard.**
   - Input: start from A tin whistle in D, and press Show the list. Tab to the Note filter and press Enter. Tab to the checkbox A5, and press Space.
   - Right: the box is ticked, and the list has the 8 fingerings for A5, as it does after a click. Space is a checkbox's only key, so README.md's "Enter presses buttons" is no way round.
   - Seen: the whistle blows C♯6, the box stays empty, and the list still says "1–25 of 64". Enter does nothing. Kind and Charted are the same, and Space can't clear a box that was clicked.
2. **Keys that are still held stop covering their holes once a card is clicked.**
   - Input: on the tin whistle, hold S and D, and click the card for D5. When its puff is over, and with S and D still held, hold F and Space too.
   - Right: ●●●○○○ and G5, since README.md says that holding a key covers its hole.
   - Seen: ○○●○○○, which is neither the hand's fingering nor the card's, and the tuner shows C♯6 −15¢.
3. **Escape doesn't close a filter's list of choices.**
   - Input: press Show the list, open Note, Kind or Charted, and press Escape.
   - Right: it closes, as Start from does, and as a browser's popovers do.
   - Seen: it stays open over the table, whether the focus is on its button or inside it. It also stays when you tab away. It takes a click elsewhere, or its own button.

### For the owner to decide

These follow the ticket or look deliberate, but could hurt a user. A whistle is given as in a link, after `/?whistle=`.

- **Lower can make a note jump up, with no notice.** On `2655_1005-32`, which is the plain tube with one hole drilled at 100.5 mm, Lower takes the hole from A5 −37¢ to D6 −12¢. On `2655_750-20`, it goes from F♯5 to E♭6. The measurements are the ticket's, but the model leaps to another resonance. It's rare, and I saw it only with a hole in the two fifths of the tube nearest the mouthpiece.
- **Narrow holes drift by more than a few cents, with no notice.** Two presses of Higher on A whole scale on four holes take hole 1 from ±0¢ to −16¢, and the playable tunes from 6 to 2. A 3 mm hole (`2655_1500-15`) drifts 12¢ a press.
- **A crowded hole doesn't get the ticket's position.** On `2646_630-30`, Higher leaves the hole at 63.0 mm and 21¢ short of its semitone, and says so. Lower then puts it at 69.0 mm. The press is saved in place, so after a reload neither Undo nor the list has the first whistle.
- **Full storage is reported once a visit.** I drilled a hole, saw the warning, let it fade, drilled another and pressed Lower. Nothing more was said, and a reload lost all three changes.
- **Different whistles can have the same row in Start from.** Two tin whistles, each with a different hole nudged, are both "Yours, 264.6 mm: D5 E5 F♯5 G5 A5 B5 C♯6".
