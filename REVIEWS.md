# Reviews

## 2027-01-08, of dcaf207

One bug was found, in the notice about a damaged save. None was found in the game's rules.

### Bug: an open tab says "this is a new season", and goes on with the old one

- **Input.** On job 1, park the pickup at D3 and the quad at C2, both hooked to the truck, and pull.
  Abandon, buy nothing, and start job 2. The profit is −£95, and the save had a best score of £4,000.
  Leave that tab open, and from another tab of the site, write a save that the page can't read:
  `localStorage.season = '{"seed":1,"moves":["fly"]}'`. A newer page does that whenever it saves a new
  kind of move. Plain damage, such as `glop`, gives the same screen.
- **Right answer.** README.md says that "a save that can't be read gives a new season with no best
  score", and that the notice says what happened. So the tab should show job 1 and £0. If keeping the
  old season is what's wanted, the notice and README.md have to say that.
- **What it did.** The notice said "Your saved season and best score couldn't be read, so this is a new
  season", above "Job 2 of 5" and a profit of −£95. Parking the winch then saved the old season, with
  its best score. Reloading first gave job 1 and £0. So a player who believes the notice thinks that a
  reload has nothing left to lose, and it loses the season.

### For the owner to decide

These are deliberate or already known, but each can hurt a player. All were tried.

1. **A tab that's still running an older page can undo play.** With the page of 57be593 open in one
   tab, I moved a line and pulled in another, for a profit of −£110. One move in the old tab put both
   back to −£30, and the new tab gave no notice. The later season is kept under "season.unread", but
   nothing on the page brings it back.
2. **Hooking up a straggler can't be undone, and nothing warns of it on the spot.** In the ticket's
   case 7, one press turns 83% for the pickup into 75% for both, with no way back. The prompt only says
   "Moving it is free". The handbook says that a line can't be left loose.
3. **A killed browser takes a pull back.** Killed 4 seconds after a failed pull, it reopened at £0 in
   place of −£140, with no notice. The player has then seen that those dice fail.
4. **Two tabs that move at the same instant keep just one move.** That happened in 15 tries of 15. The
   tabs agreed afterward, and a person could hardly do it.
5. **A season only counts for the best score once its books are closed.** On job 5's receipt, with
   £660 made and a best of £100, "New season" left the best at £100. Its question doesn't say so.
6. **On a phone, a crowded bog is hard to read** while you choose a hook, since the hooks' labels cover
   vehicles and lines. Every press that I tried still reached the right hook.

Also, the "Dismiss" button of the full device's message is dark on dark, and can barely be read.

### What was tried

All of it was in the built page, in Chromium, at 1280 wide and at 390 with touch.

- 41 random seasons, beside a separate model of the rules that counts in integers. They had 1,266
  pulls, 892 moved lines, purchases, refunds and reloads, and up to 26 machines in the bog. The model
  took the rolls from the page. Every gauge, offer, need, line, bill, scrap and profit agreed.
- Double clicks and double taps on the main buttons of each screen, held keys, keys behind a question,
  and presses on the labels and hooks of a crowded map.
- Two tabs with half-made choices, a full device, and a save that's cut short.
- 40 saves with no moved line, which open with the same figures and rolls as in the page of 57be593.
- A job with 1,000 machines sent and recalled, which opens in 0.7 s and takes a move in 0.3 s.

Other browsers, a screen reader and the sound weren't tried.

## 2027-01-08, of ad27d0c

This second review looked where the first didn't. It found two bugs, and none in the game's rules. The
code is the same as above, so that review's bug is still open.

### Bug: a tab whose save once failed ignores other tabs, and then erases their play and best score

- **Input.** Start from the save `{"seed":1,"moves":[]}`.
  1. In tab A, park the bulldozer at D3.
  2. Fill the site's storage, as by growing `localStorage.fill` until not one more character fits.
  3. In A, park the quad at C2. It rightly says "Your changes couldn't be saved on this device".
  4. Make room, with `delete localStorage.fill`.
  5. Open tab B, park the digger at C2, and pull. The truck is out, for a profit of £660. Walk away from
     jobs 2 to 5, close the books, and press "Play another season". The save now has a best of £660.
  6. Go back to A, and recall the quad.
- **Right answer.** README.md says that tabs share one season, and that "in a tab that has missed a
  save, the first move or new season only brings it up to date". So A should come to show B's season,
  and the best score should stay. Without step 2, A does follow B.
- **What it did.** A went on showing its old job 1. The recall then saved that over B's season, with no
  best score. B changed to A's season, neither tab had a notice, and no copy was kept. If B stops at the
  start of job 2 instead, it's put back from £660 to job 1 and £0. So a player who's told that a save
  failed, makes room and carries on in a new tab can lose all of that with one press in the old tab.

### Bug: on a phone, tapping a sunk machine can recall its neighbor

- **Input.** At 390 by 800 with touch, on job 1, park the pickup at D3 and the quad at C4, both hooked to
  the truck, and pull. Park the bulldozer at C2, hooked to the pickup. Tap the window of the pickup's
  cab, which is at (163, 321) with the page scrolled to its top.
- **Right answer.** The pickup's line is picked. README.md says "You pick the machine itself on the
  map", and the ticket says that it works at 390 wide.
- **What it did.** It recalled the bulldozer and saved that, and the gauge fell from 14% to 0%. The
  "recall" label ends at y = 314, and the pickup shows from 318 to 328. Taps from 318 to 322 recalled,
  except over its bonnet, and lower ones picked. It's the same at 360 wide, worse at 320, and right at
  1280. The bulldozer can be sent again for free.

### For the owner to decide

1. **Once "couldn't be saved" is dismissed, later moves that aren't saved get no message.** I went on to
   start the next job, and nothing on the screen showed that play was still unsaved.
2. **The handbook's list of machines gives the starting hire rates, without saying so there.** After one
   pull it has the tank "for £500 a pull", while its card and its tip have £750.

### What was tried

All of it was in the built page, in Chromium.

- About 6,900 random clicks, taps and keys, at 1366 by 650, 320 by 568 and 844 by 390. Nothing panicked,
  and at 276 points the screen agreed with a fresh tab's, in its figures, lines, vehicles and ground.
- Double presses on each screen at ten sizes from 320 to 2560 wide, and on a patch with reduced motion.
- The page's own dice, for one chain over 6,000 seeds. The faces of a d12 and a d20 were even, and 83.0%
  of pulls won, where the gauge said 83% and the exact chance is 83.1%.
- Blocked, full and cleared storage, a frozen tab, and Back after another tab had played or in mid-pull.
- 13 odd saves. Only a best score of −2^63, which no play could give, got "Something went wrong".
- Shortcuts with Ctrl, Alt, Meta, Caps Lock, the number pad and other layouts. P does nothing on a
  Cyrillic layout, and the button still works.
- The accessibility tree of a job, forced colors, and that tones are started and muting stops new ones.
- A bog filled with hired tractors, its receipt, and sorting the final books by profit. Picking a machine
  took under 0.1 s with up to 22 vehicles in the bog and the processor slowed four times.

Other browsers, a real phone and a real screen reader weren't tried, and nobody listened to the sound.
