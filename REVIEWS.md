# Reviews

## 2027-01-08, of dcaf207

One bug was found, in the notice about a damaged save. None was found in the game's rules.

### Bug: an open tab says "this is a new season", and goes on with the old one

- **Input.** On job 1, park the pickup at D3 and the quad at C2, both hooked to the truck, and pull.
  Abandon, buy nothing, and start job 2. The profit is −£95, and the save had a best score of £4,000.
  Leave that tab open, and from another tab of the site, write a save that the page can't read:
  `localStorage.season = '{"seed":1,"moves":["fly"]}'`. A newer page does that whenever it saves a new
  kind of move. Plain damage, such as `glop`, gives the same screen.
- **Right answer.** README.md says that "a save that can't be read gives a new season with no best
  score", and that the notice says what happened. So the tab should show job 1 and £0. If keeping the
  old season is what's wanted, the notice and README.md have to say that.
- **What it did.** The notice said "Your saved season and best score couldn't be read, so this is a new
  season", above "Job 2 of 5" and a profit of −£95. Parking the winch then saved the old season, with
  its best score. Reloading first gave job 1 and £0. So a player who believes the notice thinks that a
  reload has nothing left to lose, and it loses the season.

### For the owner to decide

These are deliberate or already known, but each can hurt a player. All were tried.

1. **A tab that's still running an older page can undo play.** With the page of 57be593 open in one
   tab, I moved a line and pulled in another, for a profit of −£110. One move in the old tab put both
   back to −£30, and the new tab gave no notice. The later season is kept under "season.unread", but
   nothing on the page brings it back.
2. **Hooking up a straggler can't be undone, and nothing warns of it on the spot.** In the ticket's
   case 7, one press turns 83% for the pickup into 75% for both, with no way back. The prompt only says
   "Moving it is free". The handbook says that a line can't be left loose.
3. **A killed browser takes a pull back.** Killed 4 seconds after a failed pull, it reopened at £0 in
   place of −£140, with no notice. The player has then seen that those dice fail.
4. **Two tabs that move at the same instant keep just one move.** That happened in 15 tries of 15. The
   tabs agreed afterward, and a person could hardly do it.
5. **A season only counts for the best score once its books are closed.** On job 5's receipt, with
   £660 made and a best of £100, "New season" left the best at £100. Its question doesn't say so.
6. **On a phone, a crowded bog is hard to read** while you choose a hook, since the hooks' labels cover
   vehicles and lines. Every press that I tried still reached the right hook.

Also, the "Dismiss" button of the full device's message is dark on dark, and can barely be read.

### What was tried

All of it was in the built page, in Chromium, at 1280 wide and at 390 with touch.

- 41 random seasons, beside a separate model of the rules that counts in integers. They had 1,266
  pulls, 892 moved lines, purchases, refunds and reloads, and up to 26 machines in the bog. The model
  took the rolls from the page. Every gauge, offer, need, line, bill, scrap and profit agreed.
- Double clicks and double taps on the main buttons of each screen, held keys, keys behind a question,
  and presses on the labels and hooks of a crowded map.
- Two tabs with half-made choices, a full device, and a save that's cut short.
- 40 saves with no moved line, which open with the same figures and rolls as in the page of 57be593.
- A job with 1,000 machines sent and recalled, which opens in 0.7 s and takes a move in 0.3 s.

Other browsers, a screen reader and the sound weren't tried.
