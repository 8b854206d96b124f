# Reviews

## 2027-01-09, at 9a19262

Three small bugs, all in the arranging panel. I found no wrong score, color, mark or band, and no panic.

**What I tried,** on the built page in Chromium, by mouse, keys and emulated touch:
- Typing, nudging, dragging and handing back marks, also where they coincide and at the floor's edge. Odd numbers, odd titles, double presses, and 555 random steps.
- Saving, reloading and links: a fresh browser, ten links with odd marks, full storage, two tabs, and a salon with a best total that the page from before placed marks had saved.
- Twelve packed critics with four hedges, where the marks and suggestions came within half a second. Screens from 320 by 568 to 1024 by 1366, upright and on their side.
- In tests that aren't committed: where she can walk, against the flood, at every 0.1 m of 300 salons; 784 placed marks against the whole gauge and through a link; steering through the narrowest gaps; and the five shows' circles against other critics' swelling stars. All agreed.

### Bugs, worst first

**1. On a small phone on its side, a look with no mark squeezes the settings out of the panel.**
- Input: at 568 by 320 with a touch screen, copy the Fitting Room and give Colette gold (the ticket's case 4).
- Right: the panel scrolls and says "More below", as the README promises wherever it doesn't fit, so that a place can be typed for mark 3.
- Seen: the settings are 8 pixels tall, and blank. No critic, field, row or "More below" shows, so the mark can't be typed and her shade can't be set back. Before the last ticket they kept 48 pixels here.
- Larger phones are barely usable. The settings get 53 pixels at 640 by 360 and 57 at 667 by 375, and "More below" covers 26 of those. With three looks that lack marks, 667 by 375 leaves 38.

**2. The first click after renaming a critic can be lost, which leaves the wrong critic chosen.**
- Input: at 1280 by 800, copy the Fitting Room. Replace Odile's name with "Alexandrina", and without pressing Enter, click the middle of the "Bruno" button. A tap at 390 by 800 does the same.
- Right: she's renamed and Bruno is chosen, as happens with "Josephine" or "Jo".
- Seen: she's renamed, but stays chosen. A shade, a look or Remove that's meant for Bruno would go to her.

**3. A refused name is thrown away when something else is chosen.**
- Input: copy the Fitting Room, and replace Odile's name with "Bartholomew III", which is too long. Click "Add a hedge", and then Save. Choosing Bruno or dragging a mark drops the name too.
- Right: the README says that a refused name "stays in its field, and the salon can't be saved, begun or shared until it's mended".
- Seen: the name and the reason both go, and Save says "Saved in this browser." with the critic still named Odile.

### For the owner to decide

- **A save from a second tab undoes the first tab's, with no warning.** Open Rearrange on one kept salon in two tabs. In the first, place mark 2 at (1.2, -1.2), save, and play for a best of 1 of 20. In the second, change only the title and save. The placed mark and the best are both gone for good. The README warns only of saves that are milliseconds apart.
- **A typed place is dropped unless Move or Enter follows.** Type 1.2 and -1.2 for mark 2 and click Save. It says "Saved in this browser.", and no mark is placed. A typed title or name needs no such step.
- **A mark can be too far to reach while it shows** (a stated limit). Put the entrance at (-4.4, -2.7), hedges at x = 0 and y = -2, -0.7, 0.6 and 1.9, a lone Odile at (2.4, -2), and her mark at (4.4, -2.7). The salon can be begun. The walk is about 14 m, which is over six seconds at her top speed. Placed marks make this easier to do, and whoever gets the link isn't told.
- **A critic in a front corner can't be seen to look up** (a stated limit). On a dais at (4.4, -2.7), the head and most of the body are off the stage. The circle and its count still show.
- **The stated limit about a tab that runs the older page didn't happen.** Once the new page had been opened, the older build stored nothing: its Save said "This browser wouldn’t store the salon.", and the placed marks survived. So what's at risk there is that tab's unsaved salon. I tried this with `stet build`, and not with two releases.

## 2027-01-09, second review, at 279d3cf

Two small bugs, both in how things are laid out. I found no wrong score and no panic. The code is as it was for the review above, so I looked at what that one left: the show, the pause, the gallery, the address bar and desktop windows.

**What I tried,** on the built page in Chromium:
- 40 random linked salons, played to the end, half untouched and half with Space held. All 139 approvals, their looks and the totals matched a Python copy of the scoring. That follows the game's own formulas, so it checks the way from a link to a card, and not the formulas.
- Pausing, starting over and leaving by keys and mouse, a double tap on Delete, and the Midnight Ball at 12 screen sizes. Twelve encores in a row ended with 5 MB of heap and one worker.
- Back and Forward, links pasted into an open tab, and links with huge numbers, deep nesting, markup or odd characters. Saving the picture under Hebrew, Hindi, Chinese and emoji titles. Storage that's blocked or full, and a worker whose script is missing or slow.
- In tests that aren't committed: one click on each of the five shows' 16 marks gets her there from the one before within 2.7 s, and she could walk away from each of 15,000 places that she had wandered to.
- Not tried: other browsers, a real phone, or listening to the sound.

### Bugs, worst first

**1. In a narrow desktop window, the arranging panel has no room for its settings, though most of the window is empty.**
- Input: in a window of 640 by 600, with a mouse, copy the Fitting Room. Or use 683 by 657, which is half of a 1366 by 768 laptop, and give Colette gold.
- Right: the panel scrolls through its settings, as the README promises where it doesn't fit, so that a critic's name, shade, look and place can be seen and changed.
- Seen: the settings are 27 pixels tall in the first case and 25 in the second, and "More below" covers 26. No field can be seen whole. The whole panel is 173 and 201 pixels tall, with over 200 empty above it. At 683 by 657, an unchanged copy gets 55 pixels, which shows one line at a time.
- This isn't bug 1 above, which needs a short screen and a look with no mark. Here the window has height to spare, and at 657 by 683 the settings get 142 pixels.

**2. A title in Arabic or Hebrew scrambles the score in the gallery.**
- Input: copy the Fitting Room, give it the title "صالوني", and play it untouched.
- Right: the title, and then "1 of 20 stars", as with any other title.
- Seen: from left to right, the line has "1", a colon, the title, and "of 20 stars, and 0 of 4 critics pleased." So the title stands between the score and what it's out of. "הסלון שלי" does the same.

### For the owner to decide

- **A salon that isn't kept yet can lose its best total, with no warning.** The README says that it brings its best along when it's kept.
  - Paste a link into an open tab and play it for a best. Press Back, and it's still listed with that best. Press Forward, and the best is gone, so Keep stores none.
  - Play a new copy of the Fitting Room for a best of 1 of 20, add a column, play again, and remove the column. The first best is gone. Without the second play it comes back.
- **Nothing asks before unsaved work goes** (two stated limits). A reload while arranging drops the salon. A link that's pasted into the tab, or reached by Forward, closes the gallery and loses its sketches, though a link leaves an arrangement alone.
- **The gauge waits for a slow worker for as long as it takes.** I held the worker's script back for 20 seconds and began the Fitting Room. A second and a half after the first look, the gauge had no bars and no advice, and the show ran on. When the script fails outright, the page does the work itself, as the README says.
- **The gold ring can light where there's no bright band.** For the Midnight Ball's last look, that's at (-0.3, 0.6), 0.22 m from the mark, and for the Opera Foyer's it's at (-0.6, 0.2). I found this by the gauge's own function, at 4 of the 400 places that I tried round the five shows' marks.
