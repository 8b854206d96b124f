# Reviews

## 2027-01-09, at 9a19262

Three small bugs, all in the arranging panel. I found no wrong score, color, mark or band, and no panic.

**What I tried,** on the built page in Chromium, by mouse, keys and emulated touch:
- Typing, nudging, dragging and handing back marks, also where they coincide and at the floor's edge. Odd numbers, odd titles, double presses, and 555 random steps.
- Saving, reloading and links: a fresh browser, ten links with odd marks, full storage, two tabs, and a salon with a best total that the page from before placed marks had saved.
- Twelve packed critics with four hedges, where the marks and suggestions came within half a second. Screens from 320 by 568 to 1024 by 1366, upright and on their side.
- In tests that aren't committed: where she can walk, against the flood, at every 0.1 m of 300 salons; 784 placed marks against the whole gauge and through a link; steering through the narrowest gaps; and the five shows' circles against other critics' swelling stars. All agreed.

### Bugs, worst first

**1. On a small phone on its side, a look with no mark squeezes the settings out of the panel.**
- Input: at 568 by 320 with a touch screen, copy the Fitting Room and give Colette gold (the ticket's case 4).
- Right: the panel scrolls and says "More below", as the README promises wherever it doesn't fit, so that a place can be typed for mark 3.
- Seen: the settings are 8 pixels tall, and blank. No critic, field, row or "More below" shows, so the mark can't be typed and her shade can't be set back. Before the last ticket they kept 48 pixels here.
- Larger phones are barely usable. The settings get 53 pixels at 640 by 360 and 57 at 667 by 375, and "More below" covers 26 of those. With three looks that lack marks, 667 by 375 leaves 38.

**2. The first click after renaming a critic can be lost, which leaves the wrong critic chosen.**
- Input: at 1280 by 800, copy the Fitting Room. Replace Odile's name with "Alexandrina", and without pressing Enter, click the middle of the "Bruno" button. A tap at 390 by 800 does the same.
- Right: she's renamed and Bruno is chosen, as happens with "Josephine" or "Jo".
- Seen: she's renamed, but stays chosen. A shade, a look or Remove that's meant for Bruno would go to her.

**3. A refused name is thrown away when something else is chosen.**
- Input: copy the Fitting Room, and replace Odile's name with "Bartholomew III", which is too long. Click "Add a hedge", and then Save. Choosing Bruno or dragging a mark drops the name too.
- Right: the README says that a refused name "stays in its field, and the salon can't be saved, begun or shared until it's mended".
- Seen: the name and the reason both go, and Save says "Saved in this browser." with the critic still named Odile.

### For the owner to decide

- **A save from a second tab undoes the first tab's, with no warning.** Open Rearrange on one kept salon in two tabs. In the first, place mark 2 at (1.2, -1.2), save, and play for a best of 1 of 20. In the second, change only the title and save. The placed mark and the best are both gone for good. The README warns only of saves that are milliseconds apart.
- **A typed place is dropped unless Move or Enter follows.** Type 1.2 and -1.2 for mark 2 and click Save. It says "Saved in this browser.", and no mark is placed. A typed title or name needs no such step.
- **A mark can be too far to reach while it shows** (a stated limit). Put the entrance at (-4.4, -2.7), hedges at x = 0 and y = -2, -0.7, 0.6 and 1.9, a lone Odile at (2.4, -2), and her mark at (4.4, -2.7). The salon can be begun. The walk is about 14 m, which is over six seconds at her top speed. Placed marks make this easier to do, and whoever gets the link isn't told.
- **A critic in a front corner can't be seen to look up** (a stated limit). On a dais at (4.4, -2.7), the head and most of the body are off the stage. The circle and its count still show.
- **The stated limit about a tab that runs the older page didn't happen.** Once the new page had been opened, the older build stored nothing: its Save said "This browser wouldn’t store the salon.", and the placed marks survived. So what's at risk there is that tab's unsaved salon. I tried this with `stet build`, and not with two releases.
