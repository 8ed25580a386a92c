# Send Another Bulldozer

A dice game about throwing good machines after bad. Your truck is stuck in a bog, and each machine in
your yard is a die. Rescuers that fail sink, and become part of a chain that one lucky pull can free.
Your score is your profit after five jobs.

It's a web page of HTML and SVG, written in Stet. Stet's pages are experimental, and this one has only
been tried in Chromium.

    stet run --watch                  # serves it on port 8080, and needs Node 22.15 or later
    stet prove --thorough
    stet test --thorough --scripts    # needs Chromium, and Python 3.10 or later for test/
    stet release                      # writes the site to site/dist

## How to play

1. **Pick a machine** (or press 1 to 9), and park it. Each patch shows the chance that it would give
   you, or where its line would stall and by how much. If several stuck vehicles are in reach, pick one.
2. **Pull** (or press P). You pay for each parked machine, and hiring gets dearer with every pull.
3. If that fails, **send another**, or **abandon** the procession. You then pay for what's in the mud,
   and the dealer pays you for it as scrap. Between pulls, you can also **move a sunk machine's line**.
4. Between jobs, **visit the dealer**, who shows the next job and sells replacements and fittings.

The page has the full rules. The game is saved in the browser after each move, so a reload can't take
a pull back. If the device has no room for it, the page says so, and play goes on, marked "Not saved".

## Moving a line

- **Between pulls, a sunk machine's line can be moved** to another stuck vehicle that's within the
  machine's reach and has room for a line. The machine may be owned or hired, or a straggler with no
  line, and it doesn't matter which of the two arrived first. The truck tows nothing, and a parked
  machine is recalled and sent again.
- **Tow lines never form a loop,** so a machine isn't offered a vehicle that tows it, whether directly
  or through others. A machine whose line has nowhere to go doesn't offer the move.
- **Each hook shows its chance, or how far short it is,** as for a new machine. That's judged from the
  hook inward, with the line gone from where it was.
- The machine stays where it is, and whatever is hooked to it stays hooked. The vehicle that it towed
  gets that room back. The new line loses pull by its own length.
- It's free, it isn't a pull, and there's no limit. It changes no vehicle's letter, and no die's next
  roll, so moving a line and moving it back changes nothing. But a line can't be left loose, so hooking
  up a straggler can't be undone.
- **You pick the machine itself on the map,** or Tab to it and press Enter. Its label is outlined while
  its line has somewhere to go, and the prompt says so. Cancel, Escape or picking it again leaves the
  line where it is. While a machine or a line is picked, no other line is offered.

## The dealer

- **Scrap** is paid for each machine that you abandon, owned or hired, on any of the five jobs. It's
  the machine's value, less a tenth of that for each 1 that it needs, and never below £0. The truck
  and parked machines fetch nothing.
- **A visit** follows each of jobs 1 to 4. A purchase comes off your profit at once, and goes in the
  books of the job that follows it.
- **A replacement** for one of your six machines that you've lost costs half its value. It comes with
  no fitting, and can be lost again at its full value.
- **A fitting** costs two fifths of the machine's value. Each machine that you own can take one, which
  can't be swapped, is lost with the machine, and changes no rate or value.
  - A big engine gives its die two more sides.
  - Wide tracks halve how deep it sinks, rounded up, whenever it sinks. It settles as before. The quad
    isn't offered them.
  - A cable drum stops its long line from losing pull. The winch isn't offered one.
  - A towing eye gives it room for one more line once it's stuck.
- **Until you leave a visit, you can take back** anything that you bought on it, for its full price. A
  replacement takes its fitting with it, and its button shows the refund for both. A double click or a
  held key makes one deal.
- **A season that was saved before there was a dealer** opens as it was left, and the jobs that it had
  already abandoned earn no scrap. The next job that you leave takes you to the dealer, even if it had
  already ended. With nothing bought, a seed gives the same rolls and chances as it did.

## The rules where the brief is silent

- A freed machine passes on its own roll and the pull that was left over from freeing it. Pull that
  the mud has used up isn't passed on, so no part of a roll is used twice.
- A machine only gets out if its line comes free all the way to the inner end. Otherwise it has
  failed, and sinks, even if it had just been freed. Whatever didn't budge goes deeper.
- Firm ground forgives one failure, and then turns soft. It's often two patches away, and a line that
  long loses 2 pull, unless it's the winch's or has a cable drum.
- A tow line has a ring on the vehicle that's towed, and an arrow, which points the way that it pulls,
  on the machine. It has that machine's color, though hired machines take turns at three. A line that
  would run through other patches arches over them, and one that loses pull is dashed.
- A press goes to what you see under it, from 320 wide up. A "recall" label recalls its machine, and
  also takes a near miss over bare ground. Whatever shows of a sunk machine, with its label, die, badge
  and letter, picks its line, or does nothing if that line isn't offered.
- On a phone, with one chain, Pull is beside the chance. Parking a machine scrolls the map and both of
  them into view.
- An offer's line stalls at the first vehicle, from its hook inward, that would stay stuck with every
  die at its best and every other line helping. The offer then shows what that vehicle lacks, as
  "1 short", even if other lines give the chain a chance. It also shows a letter, which the map puts on
  that vehicle. Any other offer shows the chance of freeing the inner end of its chain.
- A patch shows its best hook: one that doesn't stall before one that does, then the higher chance or
  the smaller lack, then the line that loses less pull.
- With several chains, each gauge and each offer shows the letter of the vehicle that it's about, and
  the map has the same letter on that vehicle. A screen reader also gets its name and its patch. With
  one chain, a chance has no letter. Stuck vehicles are lettered in the order in which they arrived,
  so a pull may change the letters.
- The fee is paid when the truck is out. Any machine that's left behind can still be rescued.
- The truck is free to abandon, since losing the fee is its price. Walking away from every job scores £0.
- A season counts for the best score once job 5 has ended, cleared or abandoned, however you leave it.
  While job 5 is under way it doesn't count, even with the truck out.
- Your own machines that you abandon are gone until you replace them. Credit is unlimited, so you can
  always hire or buy.
- A page that's opened on a save that can't be read has a new season with no best score. A tab that
  already has a season keeps it and its best score, and its next move saves them. Either way, the text
  is kept under "season.unread". A saved move that the rules refuse is skipped. A notice says which of
  the three happened, and how many moves were skipped, until you dismiss it, make a move or start a new
  season. Those last two save over the damage. Dismissing doesn't, so a reload then shows a notice
  again. A field that the page doesn't know isn't counted as damage.
- A browser that's killed may lose about its last minute of moves, and so take a pull back. They never
  reached the save, so there's no notice.
- Tabs share one season. In a tab that has missed a save, the first move or new season only brings it
  up to date. A question lapses if another tab plays while it's open.
- A tab that has unsaved moves follows other tabs like any tab. Once another tab has saved, that save
  wins, and whatever only this tab had is given up. Until then the tab keeps its play, even if the save
  is cleared, and saves it with its next move once there's room.
- For as long as a tab has unsaved play, every screen says "Not saved" by the profit, also to a screen
  reader, and that can't be dismissed. That includes a season that a tab still has when the save has
  become unreadable. A save that fails also gets one message, which can be dismissed. Both go as soon as
  the tab has nothing unsaved. A sound setting that can't be saved only gets the message.
- A key that's held down acts once.

## The rules that it keeps

### Proved

All but the last of these are about the game's rules, and not about the page that shows them. The next
section says where they stop. A proof doesn't rule out a panic.

**Lines and pulls**

- **Tow lines never form a loop,** however they're moved. Each line runs from a machine that's still
  in the bog to a vehicle that's still stuck.
- **Each machine contributes its roll at most once per pull.** It adds its roll to its one line if
  it's free, and adds nothing if it isn't. The lines never deliver more pull than the dice show.
- **Rescues resolve from the outermost machine inward.** A stuck vehicle comes free exactly when the
  pull from all of its rescuers, including those that were just freed, reaches what it needs. Each
  vehicle takes one turn, before the one that it tows.
- **A machine gets out exactly when it's free, and so is every vehicle from there to the inner end of
  its chain.** Otherwise firm ground forgives it once, and turns soft for good. On soft ground it
  sinks by its weight, and so does one that was freed in vain. Whatever didn't budge goes deeper by the
  job's amount.
- **Every pull that you make follows those rules.** Each machine throws its own die, and the result
  that's reported is the one that counts. The dice are thrown afresh for every pull of a season.

**Chances**

- **The chance includes the help of machines freed along the way.** The counts behind it, and behind
  each bar of its chart, are what playing out every possible throw would give. It never says 0% or
  100% unless that's certain.
- **An offer is "short" exactly when no throw could free every vehicle from its hook to the inner
  end,** for a new machine or a moved line. Its number is then what the first vehicle that stays stuck
  would lack on perfect rolls. Any other offer has the chance of freeing the inner end.
- **The chance that's offered for a moved line is its chain's chance once it has moved.**
- **A pull is judged hopeless exactly when perfect rolls would free the inner end of no chain.**

**Moves**

- **A move is allowed exactly when the rules say so, and then does what it says.** A machine parks on
  empty land, within its reach of a stuck vehicle that has room. A patch holds one vehicle, and no
  vehicle takes more lines than it has room for. A move that's refused changes nothing.
- **A sunk machine's line can go to just those other stuck vehicles that are in reach, have room and
  wouldn't close a loop.** That changes only what the machine tows and the pull that its line loses.
  Your profit, the scrap, the next pull's bill, and each vehicle's patch and need stay as they were.

**Money and machines**

- **Your profit changes in just these ways.** A pull costs each parked machine's rate, which for a
  hired one rises with every pull of the job. The fee is paid once, by the pull that gets the truck
  out. Abandoning costs the value of the machines in the mud, less their scrap. A purchase costs its
  price, and taking one back refunds just what you paid on this visit for what goes back.
- **You can't make money from the dealer.** Scrap and prices are as under "The dealer", and a machine's
  scrap is always less than it costs to lose. No mix of buying and taking back gets you anything free.
- **A machine that you own is in one place,** and once it's lost, it only returns by being bought. It
  can only be replaced while it's lost, and only be fitted while it has no fitting. A fitting stays
  until its machine is lost or it's taken back.
- **A machine goes to the bog with the fitting that it has in the yard.** Each fitting does what "The
  dealer" says, and counts in every pull, chance and offer.

**The best score**

- **A season counts exactly when there's nothing left to do but close its books.** The best score is
  then the higher of its profit and the earlier best, and otherwise stays as it was.

**The page**

- **No button or key abandons a job without a yes to a question, or without its scrap,** and only a
  move or a new season changes the save. This relies on Stet's experimental model of pages. What the
  question says is only tested, and so is that "New season" asks first.

### Where the proofs stop, and what's only tested

- **Getting from a click to the rules is only tested.** The page adds your move to the save, and then
  rebuilds the whole season by replaying it. It does that on every move, and not just on a reload.
  Which move a click makes, what's saved, and the replay all lie outside the proofs.
- **What the page shows is only tested.** That includes every sum and chance on the screen, the story
  of a pull, the letters, which of its hooks a patch shows, the final books and the best score. It's
  also only tested that a new season saves the best score that the rules give.
- **The chances, "short" and "hopeless" are proved for up to 2^53 possible throws,** which covers any
  twelve machines hooked up. A real game can go past that, and the counts are then rounded. Tests
  compare up to 26 machines, the most that can have lines in a bog, with exact counts, to a part in
  10^12.
- Those proofs also take for granted that floats add and multiply whole numbers exactly up to 2^53, as
  IEEE 754 promises. That's only tested, and so is turning the counts into the nearest percent.
- That the dice are fair is only tested, by counting throws and how often pulls succeed.
- The proofs take each machine's unfitted figures, each job's figures and map, and the distance between
  two patches from the code. Those are only tested.
- The notice of a damaged save, "Not saved", playing in two tabs, and that leaving a job leads to the
  dealer are only tested. A tab is compared with a plain model while the device fills up, other tabs
  save, and the save is damaged or cleared. If two tabs save within a few milliseconds, one move may be
  lost.
- Where a press on the map goes is only tested, across the vehicles and labels of four bogs, from 320 to
  1280 wide.
- It's only tested that older saves open as they were, that a seed gives the rolls and chances that it
  gave before lines could move, and that moving a line and moving it back changes no roll.
- The drawing of the lines and the layout are only tested, at 390 and 1280 wide. In a crowded bog on a
  phone, the labels cover the middles of some lines, and the colors of their rings have to be followed.

Whole seasons of buying, taking back, scrapping and moving lines are also compared with a plain model.

A few conditions are **checked at run time** wherever they aren't proved, such as that a position is
in the procession, and that a line is hooked to something that's stuck. No test listens to the sound.

## The code

| In site/src | What it has |
|-|-|
| rules/ | The game, with no vars or views. Start with procession, pull and odds |
| rules/dealer.stet, rules/yard.stet | Scrap and prices, and which machines and fittings you have |
| rules/throws.stet, rules/counts.stet | What the odds have to be, and what's taken for granted about floats. These never run |
| rules/proofs/ | The steps of the proofs of the odds and of there being no loop, which a reader can skip |
| game.stet, parking.stet | The state: the saved season, the showing of a pull, and a half-made move |
| letters.stet | The letters that tie a gauge or an offer to a vehicle on the map |
| app.stet, job.stet, visit.stet, ending.stet | The screens |
| scene/, panels/, art/ | The bog, the panels round it, and the drawings of vehicles and dice |

The scripts in test/ drive the built page, for what a page test can't see: the contrast of buttons and
alerts, and what's painted under a press.

A saved game is a seed and a list of moves, which are replayed through the rules. So a change to the
rules or the jobs changes a season that's under way, and the player is only told if a move is then
refused. To give warning, tests pin how five seasons end from before the dealer, five with the dealer,
and five with moved lines. Both came with new moves, and the old ones kept their meanings: `abandon`
earns no scrap, and `move_on` skips the visit. An older page can't read a save that has a move that it
doesn't know, and says so.

The page uses Stet's look, icons, dialog, tooltips, shortcuts and data_table. It leaves out toasts,
since the story of a pull has to stay on the screen, a lasting toast about a damaged save would cover
the yard on a phone, and the page has to take back its message about a full device, which a plain toast
doesn't allow. It leaves out sortable, since machines are parked by clicking on a map and have
no order to change. The dealer's six machines are cards of buttons, with no columns to compare or
sort, so they aren't a data_table.
