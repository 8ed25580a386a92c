# Send Another Bulldozer

This is a dice game about throwing good machines after bad. Your truck is stuck in a bog, and each
machine in your yard is a die. Rescuers that fail sink, and become part of a chain that one lucky
pull can free. You have to decide when to send another and when to walk away, because your score is
your profit after a season of five jobs.

## Running it

The game is a web page of HTML and SVG, written in Stet. This command needs Node 22.15 or later, and
serves the page at http://127.0.0.1:8080.

    stet run --watch

To publish it, run `stet release`, which writes the site to site/dist.

## A first job

Open the page. If you've played before, press "New season", which is the round arrow at the top
right, and then "Start over". The truck says "needs 12", which is the pull that it takes to free it.

1. Press **Bulldozer** under "Your yard". It rolls a twelve-sided die. A ring appears on each patch
   of ground where it can park, and shows the chance that it would give you there.
2. Press the ring just to the right of the truck, which says **8% soft**. The bulldozer parks there
   and hooks itself to the truck.
3. Press **Digger**, which rolls a ten-sided die. Then press the ring just above and to the right of
   the truck, which says **54% soft**. The gauge now says "54% chance to free the truck".
4. Press **Pull! for £140**.

Each season has its own dice, so this can end in two ways. If the rolls add up to 12 or more, the
banner says "Out in one!", and the £800 fee leaves you a profit of £660. If they don't, you're at
−£140, the truck needs 13, and the bulldozer and the digger have sunk and need 5 and 4. You can then
hook more machines to those two and pull again, or press "Abandon".

The keys 1 to 9 pick a machine, P pulls, and Escape cancels a choice or skips the showing of a pull.
A key that's held down acts once. Pressing ? opens a handbook, which has each machine's figures.

## The rules

### Parking

A machine parks on empty land, and hooks its line to a stuck vehicle that's within its reach and has
room for a line. If several are in reach, you pick one. You can recall a machine until it sinks.

A machine reaches two patches, which is often how far it is to firm ground, but a line that long
loses 2 pull. The winch reaches three, and loses nothing.

### Pulling

Each machine throws its own die, afresh for every pull. Rescues resolve from the outermost machine
inward, so each vehicle takes one turn, before the one that it tows. A stuck vehicle comes free when
the pull from all of its rescuers reaches what it needs.

A free machine passes on its own roll and any pull that was left over from freeing it. Pull that the
mud has used up isn't passed on, so no part of a roll is used twice. A machine that stays stuck
passes on nothing.

A machine only gets out if it's free, and so is every vehicle from there to the inner end of its
chain. Otherwise it has failed. Firm ground forgives one failure, and then turns soft for good. On
soft ground the machine sinks by its weight, and so does one that was freed in vain. Whatever didn't
budge goes deeper by the job's amount.

A machine that the truck leaves behind is a straggler, and can still be rescued. It has no line, so
it's the inner end of a chain of its own.

### Chances and offers

Each chain has a gauge, which shows the chance of freeing its inner end. That includes the help of
machines freed along the way, and it never says 0% or 100% unless that's certain. The page tells you
when a pull is hopeless, which means that perfect rolls would free the inner end of no chain.

Each patch or hook that you're offered shows the chance that it would give, unless its line stalls.
A line stalls at the first vehicle, from its hook inward, that would stay stuck with every die at
its best and every other line helping. The offer then shows what that vehicle lacks, as in "1
short", even if other lines give the chain a chance.

A patch shows its best hook. One that doesn't stall comes before one that does, then the higher
chance or the smaller lack decides, and then the line that loses less pull.

### Moving a line

Between pulls, you can move a sunk machine's line to another stuck vehicle that's within the
machine's reach and has room. The machine may be owned or hired, or be a straggler, and it doesn't
matter which of the two arrived first. The truck tows nothing, and a parked machine has to be
recalled and sent again. A machine isn't offered a vehicle that tows it, directly or through others,
since that would make a loop.

You pick the machine itself on the map, or Tab to it and press Enter. It only offers the move while
its line has somewhere to go, and then its label is outlined and the prompt says so. Each hook is
judged as for a new machine, with the line gone from where it was. Cancel, Escape or picking the
machine again leaves the line where it is. While a machine or a line is picked, no other line is
offered.

The machine stays where it is, and whatever is hooked to it stays hooked. The vehicle that it towed
gets that room back, and the new line loses pull by its own length.

Moving a line is free, isn't a pull, and has no limit. It changes no die's next roll, so moving a
line and moving it back changes nothing. But a line can't be left loose, so hooking up a straggler
can't be undone, and the page doesn't warn you as you do it.

### Money and the score

A pull costs each parked machine's rate, and a hired machine's rate rises with every pull of the
job. The fee is paid once, by the pull that gets the truck out. Credit is unlimited, so you can
always hire or buy.

If you abandon a job, you pay the value of each machine in the mud, and your own are gone until you
replace them. The truck is free to abandon, since losing the fee is its price. So walking away from
every job scores £0.

On any of the five jobs, the dealer pays you scrap for each machine that you abandon, owned or
hired. That's its value, less a tenth of that for each 1 that it needs, and is never below £0. The
truck and parked machines fetch nothing.

A season counts for the best score once job 5 has been cleared or abandoned, however you then leave
it. While job 5 is under way it doesn't count, even with the truck out.

### The dealer

After each of jobs 1 to 4 you visit the dealer, who shows you the next job. A purchase comes off
your profit at once, and goes in the books of the job that follows it.

A replacement for one of your six machines that you've lost costs half its value. It comes with no
fitting, and can be lost again at its full value.

Each machine that you own can take one fitting, for two fifths of its value. A fitting can't be
swapped, is lost with its machine, and changes no rate or value.

- A big engine gives its die two more sides.
- Wide tracks halve how deep it sinks, rounded up, whenever it sinks. It still goes deeper by the
  job's full amount. The quad isn't offered them.
- A cable drum stops its long line from losing pull. The winch isn't offered one.
- A towing eye gives it room for one more line once it's stuck.

Until you leave a visit, you can take back anything that you bought on it, for its full price. A
replacement takes its fitting with it, and its button shows the refund for both. A double click
makes one deal.

## Reading the map

A tow line has a ring on the vehicle that's towed, and an arrow on the machine, which points the way
that it pulls. It has that machine's color, though hired machines take turns at three. A line that
would run through other patches arches over them, and one that loses pull is dashed.

Letters tie a figure to a vehicle on the map. An offer that's short has the letter of the vehicle
where it stalls. A chance only has a letter when there are several chains, and then it's that of the
vehicle that would be freed. A screen reader also gets the vehicle's name and its patch. Stuck
vehicles are lettered in the order in which they arrived, so a pull may change the letters, but
moving a line can't.

A press goes to what you see under it, on any screen from 320 pixels wide. A "recall" label recalls
its machine, and also takes a near miss over bare ground. Whatever shows of a sunk machine, with its
label, die, badge and letter, picks its line, or does nothing if that line isn't offered.

On a phone, with one chain, Pull is beside the chance. Parking a machine scrolls the map and both of
them into view.

## Saves

The season is saved in the browser after each move, so a reload can't take a pull back.

**Tabs share one season.** In a tab that has missed a save, the first move or new season only brings
it up to date. A question lapses if another tab plays while it's open. If the save is cleared, a tab
with nothing unsaved goes back to a new season, with no notice.

**If the device has no room, play goes on.** A save that fails gets one message, which can be
dismissed. For as long as the tab has unsaved play, every screen also says "Not saved" by the
profit, as does a screen reader, and that can't be dismissed. Both go as soon as the tab has nothing
unsaved. A sound setting that can't be saved only gets the message.

The tab keeps its unsaved play, even if the save is cleared, and saves it with its next move once
there's room. But it still follows other tabs. Once one of those has saved, that save wins, and
whatever only this tab had is given up.

**A damaged save gets a notice,** which says which of these happened.

- A page that's opened on a save that can't be read has a new season, with no best score.
- A tab that already has a season when the save becomes unreadable keeps it and its best score. That
  counts as unsaved play, and its next move saves it.
- A saved move that the rules refuse is skipped, and the notice says how many were.

The notice stays until you dismiss it, make a move or start a new season. Those last two save over
the damage, and keep any unreadable text under "season.unread". Dismissing doesn't, so a reload then
shows a notice again. A field that the page doesn't know isn't counted as damage.

**A season from before there was a dealer opens as it was left.** The jobs that it had already
abandoned earn no scrap. The next job that you leave takes you to the dealer, even if it had already
ended. With nothing bought and no line moved, a seed gives the rolls and chances that it always did.

## Known limits

- Stet's pages are experimental, and this one has only been tried in Chromium. Nobody has tried it
  on a real phone or with a real screen reader.
- A browser that's killed may lose about its last minute of moves, and so take a pull back. They
  never reached the save, so there's no notice.
- If two tabs save within a few milliseconds, one move may be lost.
- A tab that's still running an older version of the page can't read a save that has a newer kind of
  move. It says so, but a move there saves over the newer season, and nothing on the page brings
  that back. So reload old tabs after an update.
- A crowded bog is hard to read on a phone. The labels cover parts of vehicles and lines, most of
  all while you choose a hook, and you may have to follow a line by the color of its ring.
- The handbook gives the starting rates for hire. A machine's card has what the next pull will cost.
- The P key does nothing on a Cyrillic keyboard layout, though the Pull button works.

## What is proved, and what is only tested

These two commands check everything. The second needs Chromium, and Python 3.10 or later.

    stet prove --thorough
    stet test --thorough --scripts

### Proved

All but the last of these are about the game's rules, and not about the page that shows them. A
proof doesn't rule out a panic.

- **Tow lines never form a loop,** however they're moved. Each runs from a machine that's still in
  the bog to a vehicle that's still stuck.
- **Each machine contributes its roll at most once per pull,** so the lines never deliver more pull
  than the dice show.
- **Rescues resolve from the outermost machine inward.** Every pull that you make frees, forgives
  and sinks vehicles exactly as "Pulling" says, and the result that's reported is the one that
  counts.
- **The chance includes the help of machines freed along the way.** The counts behind it, and behind
  each bar of its chart, are what playing out every possible throw would give, and rounding never
  makes a gamble look certain. When an offer is short and by how much, and when a pull is hopeless,
  are exactly as "Chances and offers" says. The chance that's offered for a moved line is its
  chain's chance once it has moved.
- **A move is allowed exactly when the rules say so, and then does what they say.** That covers
  parking, recalling, moving a line, pulling, abandoning and dealing. A patch never holds two
  vehicles, and no vehicle takes more lines than it has room for. A move that's refused changes
  nothing, and moving a line changes only what the machine tows and the pull that its line loses.
- **Your profit changes only as "Money and the score" and "The dealer" say.** A machine's scrap is
  always less than it costs to lose, and no mix of buying and taking back gets you anything free.
- **A machine that you own is in one place,** and once it's lost, it only returns by being bought.
  It goes to the bog with the fitting that it has in the yard, which counts in every pull, chance
  and offer.
- **A season counts for the best score exactly when there's nothing left to do but close its
  books.** The best is then the higher of its profit and the earlier best, and otherwise stays as it
  was.
- **No button or key abandons a job without a yes to a question, or without its scrap,** and only a
  move or a new season changes the save. This relies on Stet's experimental model of pages.

The chances, "short" and "hopeless" are proved for up to 2^53 possible throws, which covers any
twelve machines hooked up. A real game can go past that, and the counts are then rounded. Those
proofs also take for granted that floats add and multiply whole numbers exactly up to 2^53, as IEEE
754 promises.

A few conditions are checked at run time wherever they aren't proved, such as that a position is in
the procession, and that a line is hooked to something that's stuck.

### Only tested

- **Getting from a click to the rules is only tested.** That includes which move a click makes,
  what's saved, the replay of a save, what a question says, that "New season" asks first and saves
  the best score, and that leaving a job leads to the dealer.
- **What the page shows is only tested.** That includes every sum and chance on the screen, the
  story of a pull, the letters, which of its hooks a patch shows, and the final books. The lines and
  the layout are tested at 390 and 1280 wide, and presses across four bogs from 320 to 1280 wide.
- **All of "Saves" is only tested.** A tab is compared with a plain model while the device fills up,
  other tabs save, and the save is damaged or cleared.
- **The chances beyond 2^53 throws are only tested.** They're compared with exact counts, to a part
  in 10^12, for up to 26 machines, which is the most that can have lines in a bog. That floats are
  exact, and that a chance is shown as its nearest percent, are only tested too.
- **That the dice are fair is only tested,** by counting throws and how often pulls succeed. It's
  also only tested that moving a line and moving it back changes no roll.
- **The figures that the proofs take from the code are only tested.** Those are each machine's
  unfitted figures, each job's figures and map, and the distance between two patches.

Whole seasons of buying, taking back, scrapping and moving lines are also compared with a plain
model. No test listens to the sound.

## The code

| In site/src | What it has |
|-|-|
| rules/ | The game, with no vars or views. Start with season, procession, pull and odds |
| rules/books.stet, dealer.stet, yard.stet | The money, the prices, and which machines and fittings you have |
| rules/specs/, throws.stet, counts.stet | What a move, a pull and the odds have to be. These never run |
| rules/proofs/ | The steps of the proofs of the odds and of there being no loop, which a reader can skip |
| game.stet | The season that's being played, and making a move |
| save.stet, playback.stet, parking.stet | The save, the showing of a pull, and a half-made choice |
| app.stet, job.stet, visit.stet, ending.stet | The screens |
| scene/, panels/, art/ | The bog, the panels round it, and the drawings of vehicles and dice |
| playing.tests, rules/openings.tests, rules/players.tests | The steps, the first moves and the whole seasons that tests share |

Other tests sit beside the module that they test, or are named for their subject. The scripts in
test/ drive the built page, for what a page test can't see: the contrast of buttons and alerts, and
what's painted under a press. The map doesn't show it, but tests and screen readers name a patch by
its column and row, from A1 at the top left. The first job's truck is at C3.

A saved game is a seed and a list of moves, and the page rebuilds the whole season by replaying them
after every move. So a change to the rules or the jobs changes a season that's under way, and the
player is only told if a move is then refused. To give warning, tests pin how five seasons end from
before the dealer, five with the dealer, and five with moved lines. A new rule gets a new move, and
the old ones keep their meanings, which is why `abandon` earns no scrap and `move_on` skips the
visit.

The page uses Stet's look, icons, dialog, tooltips, shortcuts and data_table. It leaves out toasts,
since the story of a pull has to stay on the screen, a lasting toast about a damaged save would
cover the yard on a phone, and the page has to take back its message about a full device, which a
plain toast doesn't allow. It leaves out sortable, since machines are parked by clicking on a map
and have no order to change. The dealer's six machines are cards of buttons, with no columns to
compare or sort, so they aren't a data_table.
