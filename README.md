# One Shoot, Several Cameras

A full-screen terminal program that puts a season's photographs in the order they happened. It
corrects the cameras' clocks from a few pairs of pictures, keeps companion files together, and
splits the season into events, scenes and bursts. You choose pictures, and it prints their files in
true order. It only reads the files that you name, and never touches a photograph.

    stet build
    tmp/main demo/listing.csv --pairs demo/pairs.csv > chosen.txt

```
Season › Event 1  87 pictures                                          20 chosen
A Canon R5    ▂█▁▁ ▃                        ▁▃▃▃▄               ▃█            ▁▃
B Canon R6    ▂ ▃                            ▃  ▁               ▁▁             ▆
C Fuji X-T5   ▁                              ▁                   ▆           ▃ ▁
D? iPhone        ▂                                        ▁
              ──────────────────────────────┗━━━┛───────────────────────────────
2026-05-02    11:00:00                                                  12:33:17
────────────────────────────────────────────────────────────────────────────────
                    True time    Lasts    Size               Cameras      Stars
○ Scene 1 ▸         11:00:00     6m 30s   27 pictures        A B C D?     ★★★★★
● Scene 2 ▸         11:42:32     6m 16s   20 pictures        A B C        ★★★
○ Scene 3 ▸         12:03:10     0.0s     1 picture          D?
```

| Key | What it does |
|-|-|
| ↑ ↓, Page Up, Page Down, Home, End | Move |
| Enter or →, and Esc or ← | Open a group, and go back |
| Space, `a`, `u` | Choose a row or let it go, do so for every row, and undo |
| `l`, `0` to `5`, `f` | Filter by lens, filter by least stars, and clear the filter |
| `c` | See how each clock was set, and pick the reference camera |
| `p`, `q`, `?` | Print the chosen files and quit, just quit, and list the keys |

It prints a file on each line. With `--csv`, each also has its picture's number, camera and true
time, and companions share a number, which suits a renaming script.

A pause of over 3 hours starts an event, over 5 minutes starts a scene, and over 2 seconds ends a
burst. To change those, pass `--event-pause 6h`, `--scene-pause 90s` or `--burst-pause 500ms`.

## The listing and the pairs
Both are CSV files with a header. In the listing, `lens` and `rating` (-1 to 5) are optional, and
any cell but `file` may be blank. **Give each camera body its own name,** even two of one model.

    file,camera,time,lens,rating
    r5/IMG_0001.CR3,Canon R5,2026-06-13 14:00:00.250,RF 85,
    r5/IMG_0001.xmp,,,,4
    z6/DSC_0001.NEF,Nikon Z6,2026:06:13 15:02:11,,

Each pair is two pictures of the same moment. If a name has been reused, give its folder too, or
add the columns `first_camera` and `second_camera`, or `first_time` and `second_time` with the times
that the listing gives.

    first,second
    IMG_0001.CR3,DSC_0001.NEF

One pair corrects how far off a clock is, and a second one also corrects its drift in between. A
camera with no chain of pairs to the reference is *unaligned*, and is marked with a `?`.

A time may end with its zone, as in `+02:00` or `Z`. If a picture's zone has to be guessed, as on a
journey or for a movie in UTC among stills with no zone, the Cameras box and printing warn of it.

## Clocks that were changed
If a clock was changed, for summer time, after a flat battery or afresh before a wedding, say where
with `--changes FILE`. Otherwise the change is taken for drift. That's a CSV file too, with a line
for each change, and a camera's lines in the order that they happened.

    before,after,by
    IMG_9999.CR3,IMG_0001.CR3,-1h
    ,DSC_0412.NEF,

- `after` names the first picture after the change, as a pair would, with `after_camera` and
  `after_time` if need be.
- `before`, which is optional, likewise names the last one before it. **Give it whenever the clock
  went back,** or all the pictures with later times are taken to come after the change.
- `by`, also optional, is how far the clock was moved, beyond any change of zone that its files
  give. It's a sign and a length, like `-1h` or `+90s`.

The lines cut a camera's pictures into *stretches*, which the Cameras box lists. With `by`, that
amount is taken out of the later times, and pairs and drift carry across. Without it, a stretch is a
clock of its own, and is unaligned unless a chain of pairs links it to the reference. A later
stretch of the reference is set by a chain to an earlier one, or else keeps its own time.

Stretches that would overlap or be out of order are moved just far enough, with a warning, and if no
move helps, a pair isn't used. With or without `--changes`, you're also warned where a clock seems
to have been set back, with the two pictures that the line should name.

## Starting from a list
`--chosen FILE` starts with the files on a list already chosen. So if printing warns you to add a
pair or a change, you can add it and carry on from what was printed:

    tmp/main demo/listing.csv --pairs demo/pairs.csv --chosen chosen.txt > chosen-2.txt

**Never print into the file that's being read.** With `--chosen chosen.txt > chosen.txt`, the shell
empties it before the program starts, and your choice is lost.

The list is plain text with a file on each line, in any order, as it's printed without `--csv`. A
line is a path as the listing spells it, and may leave out the first folders or all of them, so a
client's list of names will do. Any of a picture's files chooses all of it. Blank lines are ignored.
From there it's like a choice made with the keys, except that `u` doesn't go back past it.

A line is skipped if it isn't in the listing, or could be any of several pictures. For a name that
was reused, give its folder too. The first screen says how many lines were skipped, and printing
warns of each. A list that can't be read stops the program with exit code 1.

## Limits
- The reference is never marked as unaligned, even if it's in no pair, and all true times are only
  as right as its clock.
- Groups are cut by fixed pauses alone, so a burst can hold frames from several cameras.
- A lost picture's bare sidecar joins a namesake when the listing can't tell them apart, as does
  one that only gives another time, and its rating then wins, with no warning.
- Files stay apart if their times are over 2 seconds apart, their camera is spelled two ways, or
  their names differ by more than case, extensions or darktable's `_01`.
- Files with one name, camera and time are one picture, even if the clock had restarted.
- A frame with no fraction of a second goes first in its second, even if it was taken later.
- A picture whose time fits two stretches goes by the digits that end its name. It's in the later if
  counting on from that one's first picture reaches it sooner than counting back from the earlier
  one's last. That's a guess, and can be wrong with no warning if the numbers were reset, aren't a
  counter, or run for some 5,000 frames from the change. With no number, the picture is refused. One
  that fits three stretches or more, as after a second flat battery, goes to the one that wins that
  count against each of the others, and is refused if none does.
- A path that's listed for two pictures can't choose either from a list, even a printed one. Unless
  the list has another of that picture's files, choose it with the keys.
- A clock that went back by a day or more, as after a flat battery, isn't warned of.
- Deleting all the pairs that aren't used changes nothing. Deleting only some of them can, very
  rarely, change which of the rest are used.

## What's proved
The proofs start from the rows once they've been read and moved to one zone, and are about the calls
that finish. Indexes and arithmetic are checked at run time.

**Companions**
- Every listed file is in a picture, and no picture names a file twice.
- Files other than sidecars that have the same name and camera, and times within 2 seconds, are one
  picture, in any folders. If all the files with one name are in one folder, and no camera, time,
  raw format or reused path tells them apart, they're one picture, sidecars included.
- A sidecar that names a raw format is never in a picture with no raw file, unless it gives that
  picture's camera or time, names one of its files, or has only other sidecars with it. Otherwise
  the missing raw file tells them apart.
- A picture never mixes two names or two cameras, and each of its files is tied to another by its
  time or its place. Files that give a camera and a time, other than sidecars, span at most 2
  seconds for each further file in the picture.
- If a file that gives less fits just one of the pictures found so far, that one is picked for it.
  *Adding it there, and choosing among several that fit, are only tested,* as is telling a file's
  name, kind and raw format from its path, and finding how far up a sidecar may look. So is telling
  that darktable's IMG_1_01.CR3.xmp is a further edit of IMG_1.CR3. It then counts as having that
  name, and only fits the picture that has that file.

**Clocks**
- The true order has every picture once, with the undated ones last. A camera's pictures stay in
  order, stretch after stretch, whatever the pairs say and whichever camera is the reference. *Which
  stretch a picture is in, and ordering one camera's frames that have the same time, are only
  tested,* as is moving times between zones.
- A stretch whose change has no `by` is a clock of its own, so that change can't be spread as drift.
  With a `by`, it stays on the same clock, with just that much more taken out. *Matching the lines
  to their stretches is only tested.*
- The two pictures of a pair get the same time, unless the pair is set aside. It's only set aside
  if, in some try at setting the clocks, one clock couldn't meet both it and an earlier pair, or
  moves that keep the stretches in order were found for the lines above it but not with it. Putting
  it back among the pairs that are used would also have to bring back a contradiction. *That true
  pairs give the right corrections, and are never set aside, is only tested.*
- Clocks that used pairs link are moved together. Those linked to the reference's first stretch
  aren't moved, and with no changes nothing is. *That a move is found whenever one helps, which
  stretch moves, and that it goes no further than it must, are only tested.*
- For the same reference, the clocks are just what they'd be if all the pairs that are set aside had
  been deleted, and no other pair would then be set aside. *That the reference, the moves, the
  printed list and the other warnings stay the same too is only tested.*
- A clock's correction only changes course at one of its own pairs. Unless that pair is in a loop of
  clocks, the time there, before any move, is the one given by a clock that was set before.
- If a pair's pictures don't get the same time, the warnings for printing include one about it.
  *Its wording, showing it and the other warnings are only tested.*
- A stretch counts as aligned exactly when its clock is the reference's, or a chain of used pairs
  links it to one that is. With no changes, the pairs that aren't used would link nothing more.

**Groups and printing**
- A group's parts cover all of it. Events, scenes and bursts are cut at every pause that's too long
  for them, and nowhere else.
- Choosing some pictures changes no others, and the list for printing has just the chosen pictures,
  once each, in true order. The plain text for that list is a line for each of their files, and
  nothing else. *Which pictures a key chooses, writing the text out and `--csv` are only tested.*

**Starting from a list**
- A line that names just one picture chooses it, and nothing else is chosen. Every other line that
  isn't blank is recorded as skipped, with its number and text. *Showing the count, and the warnings
  with their reasons, are only tested.*
- Browsing starts with just those pictures chosen and nothing to undo, and with the times, the order
  and the pauses that it was given. *That loading the list leaves those alone is only tested.*

## What's only tested
Besides what's named above: reading the files, finding the pictures that a pair or a change
names, finding clocks that seem to have been set back, picking the reference, which file gives a
picture its camera, time, lens and rating, which zones are guesses, which rows run over several
lines, filtering, undoing and the screen. Generated listings whose pictures are known check the
companions and the zones, generated clocks that drift or are changed check the corrections, a search
of every small move checks the moves, and a plain model checks choosing, filtering and undoing.
test/season.py runs a shuffled season of 100,000 files through the built program, and checks the
order against the one that it was shot in. test/changed.py does the same with 100 changes, and
test/chosen.py starts from a list of 100,000 files. All of that data is made up.
