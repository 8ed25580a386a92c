# Send Another Bulldozer

A dice game about throwing good machines after bad. Your truck is stuck in a bog, and each machine in
your yard is a die. Rescuers that fail sink, and become part of a chain that one lucky pull can free.
Your score is your profit after five jobs.

It's a web page of HTML and SVG, written in Stet. Stet's pages are experimental, and this one has only
been tried in Chromium.

    stet run --watch                  # serves it on port 8080, and needs Node 22.15 or later
    stet prove --thorough
    stet test --thorough --scripts    # some page tests need Chromium
    stet release                      # writes the site to site/dist

## How to play

1. **Pick a machine** (or press 1 to 9), and park it. Each patch shows the chance that it would give
   you, or how far short even perfect rolls would be. If several stuck vehicles are in reach, pick one.
2. **Pull** (or press P). You pay for each parked machine, and hiring gets dearer with every pull.
3. If that fails, **send another**, or **abandon** the procession and pay for what's in the mud.

The page has the full rules. The game is saved in the browser after each move, so a reload can't take
a pull back.

## What we decided where the brief is silent

- A freed machine passes on its own roll and the pull that was left over from freeing it. Pull that
  the mud has used up isn't passed on, so no part of a roll is used twice.
- A machine only gets out if its line comes free all the way to the inner end. Otherwise it has
  failed, and sinks, even if it had just been freed. Whatever didn't budge goes deeper.
- Firm ground forgives one failure, and then turns soft. It's often two patches away, and a line that
  long loses 2 pull, unless it's the winch's.
- The fee is paid when the truck is out. Any machine that's left behind can still be rescued.
- Your own machines that you abandon are gone for the season. Credit is unlimited, so you can always hire.

## The rules that it keeps

These are **proved**, for every procession and every throw of the dice. A proof covers calls that
return, and doesn't rule out a panic. The claims share a few one-line helpers with the code, which
list the vehicles and read whether one is stuck and how deep, and those are only tested.

- **Tow lines never form a loop.** Each line also runs from a machine that's still there to a vehicle
  that's still stuck.
- **Each machine contributes its roll at most once per pull.** It adds its roll to its one line if
  it's free, and adds nothing if it isn't. The lines never deliver more pull than the dice show.
- **Rescues resolve from the outermost machine inward.** A stuck vehicle comes free exactly when the
  pull from all of its rescuers, including those that were just freed, reaches its depth. The order
  that's worked out for showing a pull has each vehicle once, before the one that it tows.
- When a pull is settled, a stuck vehicle that wasn't freed stays stuck, the inner end of a chain
  leaves if it was freed, and a rescuer on soft ground sinks if what it tows wasn't.
- A move that's refused changes nothing. Which moves are refused is only tested.

These are **only tested**.

- **The displayed chance includes the help of machines freed along the way.** It's counted, and not
  sampled. Tests compare it with playing out every throw of small processions, with how often pulls
  succeed over 60 seasons, and, on the page, with sums done by hand. It's rounded to a whole percent,
  but only says 0% or 100% when that's certain.
- Throwing the dice, passing a pull's result on to be settled, where machines may park, the money,
  saving, and what the page shows.

No test listens to the sound.

## The code

| In site/src | What it has |
|-|-|
| rules/ | The game, with no vars or views. Start with procession, pull and odds |
| game.stet, parking.stet | The state: the saved season, the showing of a pull, and a half-made move |
| app.stet, job.stet, ending.stet | The screens |
| scene/, panels/, art/ | The bog, the panels round it, and the drawings of vehicles and dice |

A saved game is a seed and a list of moves, which are replayed through the rules. So a change to the
rules or the jobs changes a season that's under way.

The page uses Stet's look, icons, dialog, tooltips, shortcuts and data_table. It leaves out toasts,
since the story of a pull has to stay on the screen, and sortable, since machines are parked by
clicking on a map and have no order to change.
