# One Shoot, Several Cameras

A full-screen terminal program that puts a season's photographs in the order they happened. It
corrects the cameras' clocks from a few pairs of pictures, keeps companion files together, and
splits the season into events, scenes and bursts. You choose pictures, and it prints their files in
true order. It only reads the listing and the pairs, and never touches a photograph.

    stet build
    tmp/main demo/listing.csv --pairs demo/pairs.csv > chosen.txt

```
Season › Event 1  87 pictures                                          20 chosen
A Canon R5    ▂█▁▁ ▃                        ▁▃▃▃▄               ▃█            ▁▃
B Canon R6    ▂ ▃                            ▃  ▁               ▁▁             ▆
C Fuji X-T5   ▁                              ▁                   ▆           ▃ ▁
D? iPhone        ▂                                        ▁
              ──────────────────────────────┗━━━┛───────────────────────────────
2026-05-02    11:00:00                                                  12:33:17
────────────────────────────────────────────────────────────────────────────────
                    True time    Lasts    Size               Cameras      Stars
○ Scene 1 ▸         11:00:00     6m 30s   27 pictures        A B C D?     ★★★★★
● Scene 2 ▸         11:42:32     6m 16s   20 pictures        A B C        ★★★
○ Scene 3 ▸         12:03:10     0.0s     1 picture          D?
```

| Key | What it does |
|-|-|
| ↑ ↓, Page Up, Page Down, Home, End | Move |
| Enter or →, and Esc or ← | Open a group, and go back |
| Space, `a`, `u` | Choose a row or let it go, do so for every row, and undo |
| `l`, `0` to `5`, `f` | Filter by lens, filter by least stars, and clear the filter |
| `c` | See how each clock was set, and pick the reference camera |
| `p`, `q`, `?` | Print the chosen files and quit, just quit, and list the keys |

It prints a file on each line. With `--csv`, each also has its picture's number, camera and true
time, and companions share a number, which suits a renaming script.

A pause of over 3 hours starts an event, over 5 minutes starts a scene, and over 2 seconds ends a
burst. To change those, pass `--event-pause 6h`, `--scene-pause 90s` or `--burst-pause 500ms`.

## The listing and the pairs
Both are CSV files with a header. In the listing, `lens` and `rating` (-1 to 5) are optional, and
any cell but `file` may be blank. **Give each camera body its own name,** even two of one model.

    file,camera,time,lens,rating
    r5/IMG_0001.CR3,Canon R5,2026-06-13 14:00:00.250,RF 85,
    r5/IMG_0001.xmp,,,,4
    z6/DSC_0001.NEF,Nikon Z6,2026:06:13 15:02:11,,

Each pair is two pictures of the same moment. If a name has been reused, give its folder too, or
add the columns `first_camera` and `second_camera`, or `first_time` and `second_time` with the times
that the listing gives.

    first,second
    IMG_0001.CR3,DSC_0001.NEF

One pair corrects how far off a clock is, and a second one also corrects its drift in between. A
camera with no chain of pairs to the reference is *unaligned*, and is marked with a `?`.

A time may end with its zone, as in `+02:00` or `Z`. If a picture's zone has to be guessed, as on a
journey or for a movie in UTC among stills with no zone, the Cameras box and printing warn of it.

## Limits
- The reference is never marked as unaligned, even if it's in no pair, and all true times are only
  as right as its clock.
- Groups are cut by fixed pauses alone, so a burst can hold frames from several cameras.
- A lost picture's bare sidecar joins a namesake when the listing can't tell them apart, as does
  one that only gives another time, and its rating then wins, with no warning.
- Files stay apart if their times are over 2 seconds apart, their camera is spelled two ways, or
  their names differ by more than case, extensions or darktable's `_01`.
- Files with one name, camera and time are one picture, even if the clock had restarted.
- A frame with no fraction of a second goes first in its second, even if it was taken later.
- Deleting all the pairs that aren't used changes nothing. Deleting only some of them can, very
  rarely, change which of the rest are used.

## What's proved
The proofs start from the rows once they've been read and moved to one zone, and are about the calls
that finish. Indexes and arithmetic are checked at run time.

**Companions**
- Every listed file is in a picture, and no picture names a file twice.
- Files other than sidecars that have the same name and camera, and times within 2 seconds, are one
  picture, in any folders. If all the files with one name are in one folder, and no camera, time,
  raw format or reused path tells them apart, they're one picture, sidecars included.
- A sidecar that names a raw format is never in a picture with no raw file, unless it gives that
  picture's camera or time, names one of its files, or has only other sidecars with it. Otherwise
  the missing raw file tells them apart.
- A picture never mixes two names or two cameras, and each of its files is tied to another by its
  time or its place. Files that give a camera and a time, other than sidecars, span at most 2
  seconds for each further file in the picture.
- If a file that gives less fits just one of the pictures found so far, that one is picked for it.
  *Adding it there, and choosing among several that fit, are only tested,* as is telling a file's
  name, kind and raw format from its path, and finding how far up a sidecar may look. So is telling
  that darktable's IMG_1_01.CR3.xmp is a further edit of IMG_1.CR3. It then counts as having that
  name, and only fits the picture that has that file.

**Clocks**
- The true order has every picture once, with the undated ones last. It never reorders one camera's
  own pictures, whatever the pairs say. *Ordering one camera's frames that have the same time is only
  tested,* as is moving times between zones.
- The two pictures of a pair get the same time, unless the pair is set aside. It's only set aside if,
  in some try at setting the clocks, one camera's couldn't meet both it and an earlier pair, and if
  putting it back among the pairs that are used would bring back a contradiction. *That true pairs
  give the right corrections, and are never set aside, is only tested.*
- For the same reference, the clocks are just what they'd be if the pairs that are set aside had been
  deleted, and no other pair would then be set aside. *That the reference, the printed list and the
  other warnings stay the same too is only tested.*
- A clock's correction only changes course at one of its camera's pairs. Unless that pair is in a
  loop of cameras, the time there is the one given by a camera that was set before.
- If a pair's pictures don't get the same time, the warnings for printing include one about it.
  *Its wording, showing it and the other warnings are only tested.*
- A camera counts as aligned exactly when a chain of pairs links it to the reference.

**Groups and printing**
- A group's parts cover all of it. Events, scenes and bursts are cut at every pause that's too long
  for them, and nowhere else.
- Choosing some pictures changes no others, and the list for printing has just the chosen pictures,
  once each, in true order. The plain text for that list is a line for each of their files, and
  nothing else. *Which pictures a key chooses, writing the text out and `--csv` are only tested.*

## What's only tested
Besides what's named above: reading the two files, finding the pictures that a pair names, picking
the reference, which file gives a picture its camera, time, lens and rating, which zones are
guesses, which rows run over several lines, filtering, undoing and the screen. Generated listings
whose pictures are known check the companions and the zones, generated clocks that drift check the
corrections, and a plain model checks choosing, filtering and undoing. test/season.py runs a
shuffled season of 100,000 files through the built program, and checks the order against the one
that it was shot in. All of that data is made up.
