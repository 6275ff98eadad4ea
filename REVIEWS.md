# Reviews

## 2027-01-09, at c00364b

I built the site and worked it in Chromium, with real key, mouse and touch events.

- **Lower and Higher:** 238 presses on 45 random whistles, many with holes at their limits, against the ticket's sums, with saving and Undo. Each whistle's chart was then compared, at both breaths, with an acoustic model written for this review. They all agreed.
- **Also:** sliders pushed past their limits, canceled and two-finger drags, Tune, two tabs, throwing away, full storage, damaged links, two sheets played to the end, test/sound.py, and the tools at widths from 320 to 1920.

I found three bugs, all of them with the keyboard. None loses data.

### Bugs, worst first

1. **The filters of Every fingering can't be set from the keyboard.**
   - Input: start from A tin whistle in D, and press Show the list. Tab to the Note filter and press Enter. Tab to the checkbox A5, and press Space.
   - Right: the box is ticked, and the list has the 8 fingerings for A5, as it does after a click. Space is a checkbox's only key, so README.md's "Enter presses buttons" is no way round.
   - Seen: the whistle blows C♯6, the box stays empty, and the list still says "1–25 of 64". Enter does nothing. Kind and Charted are the same, and Space can't clear a box that was clicked.
2. **Keys that are still held stop covering their holes once a card is clicked.**
   - Input: on the tin whistle, hold S and D, and click the card for D5. When its puff is over, and with S and D still held, hold F and Space too.
   - Right: ●●●○○○ and G5, since README.md says that holding a key covers its hole.
   - Seen: ○○●○○○, which is neither the hand's fingering nor the card's, and the tuner shows C♯6 −15¢.
3. **Escape doesn't close a filter's list of choices.**
   - Input: press Show the list, open Note, Kind or Charted, and press Escape.
   - Right: it closes, as Start from does, and as a browser's popovers do.
   - Seen: it stays open over the table, whether the focus is on its button or inside it. It also stays when you tab away. It takes a click elsewhere, or its own button.

### For the owner to decide

These follow the ticket or look deliberate, but could hurt a user. A whistle is given as in a link, after `/?whistle=`.

- **Lower can make a note jump up, with no notice.** On `2655_1005-32`, which is the plain tube with one hole drilled at 100.5 mm, Lower takes the hole from A5 −37¢ to D6 −12¢. On `2655_750-20`, it goes from F♯5 to E♭6. The measurements are the ticket's, but the model leaps to another resonance. It's rare, and I saw it only with a hole in the two fifths of the tube nearest the mouthpiece.
- **Narrow holes drift by more than a few cents, with no notice.** Two presses of Higher on A whole scale on four holes take hole 1 from ±0¢ to −16¢, and the playable tunes from 6 to 2. A 3 mm hole (`2655_1500-15`) drifts 12¢ a press.
- **A crowded hole doesn't get the ticket's position.** On `2646_630-30`, Higher leaves the hole at 63.0 mm and 21¢ short of its semitone, and says so. Lower then puts it at 69.0 mm. The press is saved in place, so after a reload neither Undo nor the list has the first whistle.
- **Full storage is reported once a visit.** I drilled a hole, saw the warning, let it fade, drilled another and pressed Lower. Nothing more was said, and a reload lost all three changes.
- **Different whistles can have the same row in Start from.** Two tin whistles, each with a different hole nudged, are both "Yours, 264.6 mm: D5 E5 F♯5 G5 A5 B5 C♯6".

## 2027-01-09, at f737125

I worked the built site in Chromium, looking where the review above didn't. Touch screens, high contrast and keyboard layouts were emulated, and I printed to PDF. The code hasn't changed since that review, and I don't repeat its findings.

- **Tunes:** on 40 random whistles at each tolerance, I worked out the tunes separately from the rows of Every fingering. All 712 sheets had the right key, notes and fingerings, for Closest and Easiest, and all 604 locks named the right notes.
- **Random use:** about 12,000 mixed clicks, drags and keys, including keys in the middle of a drag. Nothing panicked, no holes overlapped, and the whistle that was shown was the one saved.
- **Also:** the list's pages and filters as the whistle changes, Back and Forward, blocked storage, 1,000 saved whistles, keys after the focused control goes, sliders by keyboard, dark mode, and short screens.

I found three bugs.

### Bugs, worst first

1. **A printed chart shows every hole open.**
   - Input: start from A tin whistle in D, and print with the browser's default settings, which leave out background graphics.
   - Right: D5 is ●●●●●●, as on the screen. SPEC.md says that a charted fingering plays the pitch shown.
   - Seen: all 20 cards print as ○○○○○○, which plays C♯6, above a legend that says "● is covered". An open sheet's notes print the same way. With background graphics turned on, they're right.
2. **In high contrast, the cards and the sheet show every hole open, and the sheet has no mark.**
   - Input: turn on forced colors, as a Windows contrast theme does (in DevTools, Rendering, `forced-colors: active`). Start from the tin whistle, and press Learn it on Hot Cross Buns.
   - Right: each note shows its fingering, by the same rule, and the first is marked.
   - Seen: in a light theme or a dark one, the cards and the sheet's notes are ○○○○○○. "Play the marked note" stands over notes that all look unmarked. In the light theme, the holes' note names are also cream on white, and can hardly be read.
3. **On a phone, a scroll that starts on a slider changes the whistle, and saves over it.**
   - Input: at 390×800 with touch, start from the tin whistle and press Lower, which saves it with a tube of 282.0 mm. Put a finger near the right end of the Tube slider, and swipe straight up to scroll toward the chart.
   - Right: the page scrolls, and the whistle stays as it was, since the finger neither tapped the slider nor moved along it.
   - Seen: the page scrolls, and the tube is 391.0 mm, with no notice. Undo mends it, but after a reload the 282.0 mm whistle is gone. With hole 3 picked, such a swipe on Position moves it from 166.2 to 185.0 mm, and one near the left end of Width narrows it from 6.4 to 3.4 mm. (keeping.tests asks that an interrupted drag *along* a slider be kept, which is another case.)

### For the owner to decide

- **A tap that slips retunes a hole.** At 390×800, a finger that slips 5 pixels while picking the tin whistle's hole 3 moves it 4.2 mm, from A5 ±0¢ to −29¢. A real phone may filter out so small a slip.
- **On a phone held sideways, learning takes a scroll for each note.** At 844×390, Learn it leaves the pad's Normal zone below the screen. If you scroll to it and play the note, the page scrolls it away again. README.md only promises screens 800 pixels high.
- **The finger keys' letters are only right for QWERTY.** The keys go by their place, on purpose, but neither the page nor README.md says so. On Dvorak, S covers hole 7, and on AZERTY, `;` covers nothing.
