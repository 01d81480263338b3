# One Shoot, Several Cameras

This is a full-screen terminal program for a photographer who needs a season's pictures in the order
that they happened, as before renaming them. You give it a listing of the files, and a few pairs of
pictures that show the same moment. It corrects the cameras' clocks from those, keeps each raw file
with its companions, and splits the season into events, scenes and bursts. You choose pictures, and
it prints their files in true order. It only reads the files that you name, and never touches a
photograph.

## A first run
Build the program, and open the made-up season in demo/:

    stet build
    tmp/main demo/listing.csv --pairs demo/pairs.csv > chosen.txt

Press Enter to open the first event, ↓ to move to its second scene, and Space to choose that scene.
The top of the screen then has a timeline with a lane for each camera, above the event's scenes:

```
Season › Event 1  87 pictures                                          20 chosen
A Canon R5    ▂█▁▁ ▃                        ▁▃▃▃▄               ▃█            ▁▃
B Canon R6    ▂ ▃                            ▃  ▁               ▁▁             ▆
C Fuji X-T5   ▁                              ▁                   ▆           ▃ ▁
D? iPhone        ▂                                        ▁
              ──────────────────────────────┗━━━┛───────────────────────────────
2026-05-02    11:00:00                                                  12:33:17
────────────────────────────────────────────────────────────────────────────────
                    True time    Lasts    Size               Cameras      Stars
○ Scene 1 ▸         11:00:00     6m 30s   27 pictures        A B C D?     ★★★★★
● Scene 2 ▸         11:42:32     6m 16s   20 pictures        A B C        ★★★
○ Scene 3 ▸         12:03:10     0.0s     1 picture          D?
```

Press `p` to print and quit. chosen.txt now has the scene's 39 files in true order, starting with:

    2026-05-02/R5/IMG_9999.CR3
    2026-05-02/R5/IMG_9999.JPG
    2026-05-02/X-T5/DSCF0412.RAF

With `--csv`, each file also has its picture's number, camera and true time. Companions share a
number, which suits a renaming script. Any warnings go to standard error.

| Key | What it does |
|-|-|
| ↑ ↓, Page Up, Page Down, Home, End | Move |
| Enter or →, and Esc or ← | Open a group, and go back |
| Space, `a`, `u` | Choose a row or let it go, do so for every row, and undo |
| `l`, `0` to `5`, `f` | Filter by lens, filter by least stars, and clear the filter |
| `c` | See how each clock was set, and pick the reference camera |
| `p`, `q`, `?` | Print the chosen files and quit, just quit, and list the keys |

A pause of over 3 hours starts an event, over 5 minutes starts a scene, and over 2 seconds ends a
burst. To change those, pass `--event-pause 6h`, `--scene-pause 90s` or `--burst-pause 500ms`.

## The listing and the pairs
Both are CSV files with a header. In the listing, `lens` and `rating` (-1 to 5) are optional, and
any cell but `file` may be blank. **Give each camera body its own name,** even two of one model.

    file,camera,time,lens,rating
    r5/IMG_0001.CR3,Canon R5,2026-06-13 14:00:00.250,RF 85,
    r5/IMG_0001.xmp,,,,4
    z6/DSC_0001.NEF,Nikon Z6,2026:06:13 15:02:11,,

To rate a file that's already listed with its time, you can add a row with just its path and the
rating. A rating of 0 gives way to any other, except that a sidecar's 0 clears the other files'
stars.

A file's kind goes by its last extension, in either case:

| Kind | Extensions |
|-|-|
| Raw files | 3FR ARW CR2 CR3 CRW DNG ERF FFF GPR IIQ MRW NEF NRW ORF PEF RAF RAW RW2 RWL SR2 SRF SRW X3F |
| Stills | AVIF HEIC HEIF HIF JPEG JPG JXL PNG PSD TIF TIFF WEBP |
| Movies | AVI LRF LRV M2TS M4V MOV MP4 MTS MXF |
| Sidecars | AAE ACR ARP COF COP COS COT DOP DR4 JSON NKSC ON1 OUT PP3 SRT SUPPLEMENTAL-METADATA THM TXT VRD WAV XML XMP |

With any other extension, or none, a file is a still that isn't raw, like L_1.MOS. But if that
extension follows a known one, as in IMG_1.CR3.bak, it's a sidecar. A sidecar that's named after a
listed file in its folder, like L_1.MOS.xmp, is that file's companion whatever the extension, unless
it gives another camera.

Each pair is two pictures of the same moment. If a name has been reused, give its folder too, or
add the columns `first_camera` and `second_camera`, or `first_time` and `second_time` with the times
that the listing gives.

    first,second
    IMG_0001.CR3,DSC_0001.NEF

One pair corrects how far off a clock is, and a second one also corrects its drift in between. A
camera with no chain of pairs to the *reference*, the camera that the others are set by, is
*unaligned*, and is marked with a `?`.

A time may end with its zone, as in `+02:00` or `Z`. A still that gives none has its own movie's if
it's a *Live Photo*, which means that the two are written with times within 2 seconds. If a
picture's zone has to be guessed, as on a journey or for a movie in UTC among stills with no zone,
printing warns of it. So does the Cameras box, which `c` opens.

## Clocks that were changed
If a clock was changed, for summer time, after a flat battery or afresh before a wedding, say where
with `--changes FILE`. Otherwise the change is taken for drift. That's a CSV file too, with a line
for each change, and a camera's lines in the order that they happened.

    before,after,by
    IMG_9999.CR3,IMG_0001.CR3,-1h
    ,DSC_0412.NEF,

- `after` names the first picture after the change, as a pair would, with `after_camera` and
  `after_time` if need be.
- `before`, which is optional, likewise names the last one before it. **Give it whenever the clock
  went back,** or all the pictures with later times are taken to come after the change.
  **After a flat battery, give it also on the line where the clock was put right,** or earlier
  pictures may be dated decades ahead.
- `by`, also optional, is how far the clock was moved, beyond any change of zone that its files
  give. It's a sign and a length, like `-1h` or `+90s`.

The lines cut a camera's pictures into *stretches*, which the Cameras box lists. With `by`, that
amount is taken out of the later times, and pairs and drift carry across. Without it, a stretch is a
clock of its own, and is unaligned unless a chain of pairs links it to the reference. A later
stretch of the reference is set by a chain to an earlier one, or else keeps its own time.

Stretches that would overlap or be out of order are moved just far enough, with a warning, and if no
move helps, a pair isn't used. With or without `--changes`, you're also warned where a clock seems
to have been set back, with the two pictures that the line should name.

## Starting from a list
`--chosen FILE` starts with the files on a list already chosen. So if printing warns you to add a
pair or a change, you can add it and carry on from what was printed:

    tmp/main demo/listing.csv --pairs demo/pairs.csv --chosen chosen.txt > chosen-2.txt

**Never print into the file that's being read.** With `--chosen chosen.txt > chosen.txt`, the shell
empties it before the program starts, and your choice is lost.

The list is plain text with a file on each line, in any order, as it's printed without `--csv`. A
line is a path as the listing spells it, and may leave out the first folders or all of them, so a
client's list of names will do. Any of a picture's files chooses all of it. Blank lines are ignored.
From there it's like a choice made with the keys, except that `u` doesn't go back past it.

A line is skipped if it isn't in the listing, or could be any of several pictures. For a name that
was reused, give its folder too. The first screen says how many lines were skipped, and printing
warns of each. A list that can't be read stops the program with exit code 1.

## Limits
Don't count on a warning of any of these, except where one is mentioned.

**Companions**
- Files stay apart if their times are over 2 seconds apart, their camera is spelled two ways, or
  their names differ by more than case, extensions or darktable's `_01`. An extension that isn't
  known is part of the name if another follows it. So L_1.MOS.jpg is a picture of its own, and
  L_1.MOS.xmp is left under Undated if it isn't in L_1.MOS's folder.
- Files with one name, camera and time are one picture, even if the clock had restarted.
- A lost picture's sidecar joins a namesake when the listing can't tell them apart, even if it gives
  another time, and its rating then wins.
- A file that names another format can join the wrong namesake in its own folder. IMG_1.HEIC.xmp
  joins IMG_1.CR3 there, and an undated IMG_1.CR3.jpg joins a phone's IMG_1.HEIC.
- Once darktable's second edit is exported and listed as IMG_1_01.jpg, IMG_1.CR3 is printed without
  IMG_1_01.CR3.xmp. You're only warned if you chose that JPEG too.
- A row with no time is another picture if two dated pictures have its path, or if it differs in its
  camera from the only other row, which has no time either.

**Order and groups**
- A frame with no fraction of a second goes first in its second, even if it was taken later.
- Frames with the same time go by their names from the first digit. That can be wrong where names
  start differently and a start has digits of its own, as in 5D3_0413.
- Groups are cut by fixed pauses alone, so a burst can hold frames from several cameras.

**Zones**
- A movie that's written in UTC but gives no zone is taken for local time, and can be hours out.
- A wrong zone on a Live Photo's movie moves the stills around it too, and there may be no warning.
- In the hour that comes twice, a still with no zone can go with the wrong Live Photo.
- A raw file with no zone takes its JPEG's, even if an editor wrote that when it exported the JPEG.
  If two such JPEGs give different zones, the raw file stays with the one that's listed first.

**Pairs**
- The reference is never marked as unaligned, even if it's in no pair, and all true times are only
  as right as its clock.
- A wrong pair near the top of the file can get the true ones below it set aside. You're warned of
  those, and not given the wrong one's line. In a very large season it's also slow: with 60,000
  files, 495 changes and 1,000 pairs, opening took about two minutes in place of a few seconds.
- A true pair can be set aside too, with a warning, as when a clock drifted before it was changed.
- Deleting all the pairs that aren't used changes nothing. Deleting only some of them can, very
  rarely, change which of the rest are used.

**Clocks that were changed**
- A clock that went back and isn't listed reorders its camera's pictures. That isn't noticed if a
  frame at the change was deleted, or if it went back by a day or more, as after a flat battery.
- If the reference was changed with no `by`, and no chain of pairs leads back across the change, its
  later pictures can be out by the whole change, though they count as aligned.
- An unaligned stretch whose clock is far ahead can push later stretches on, even the reference's.
  You're told that they were moved, but they still count as aligned.
- A picture whose time fits two stretches goes by the digits that end its name. It's in the later if
  counting on from that one's first picture reaches it sooner than counting back from the earlier
  one's last. Among three or more, it goes to the one that wins against each of the others.
- That count is a guess. It can be wrong if the numbers were reset, run for some 5,000 frames from
  the change, or aren't a counter, as in IMG_0413-2.jpg, or where P1010001 follows P1000999. If no
  stretch wins, or there's no number, as in IMG_0413-Edit.tif, the program stops and says so.
- An edit of the picture that's named as `before`, like IMG_0412-Edit.tif, lands after the change.

**Lists and options**
- A path that's listed for two pictures can't choose either from a list, even a printed one, and
  the line is skipped with a warning. Unless the list has another of its files, use the keys.
- A whole path is preferred to the end of another. So if IMG_1.JPG and june/IMG_1.JPG are two
  pictures, the name IMG_1.JPG alone means the first, on a list or in a pair.
- A line can choose the wrong picture if its own has left the listing. 100CANON/IMG_0001.CR3 then
  chooses card2/100CANON/IMG_0001.CR3.
- The list can't come on standard input, since the keys do, so use a file or `<(…)`.
- If an option is given twice, as in `--chosen a.txt --chosen b.txt`, only the last counts.
- An optional column that's misspelled, such as `moved by` for `by`, is ignored.

## What's proved, and what's only tested
A rule that's proved holds for every input, and one that's tested holds for the inputs that were
tried. The proofs start from the listing's rows once they've been read, and say what holds if the
program doesn't stop with an error. Indexes and arithmetic are checked as it runs. These are the
main results, and `stet prove --list-claims` gives them all exactly.

### Proved
**Companions**
- Every listed file is in a picture, and no picture names a file twice.
- Files other than sidecars that have the same name and camera, and times within 2 seconds, are one
  picture in any folders.
- If all the files with one name are in one folder, and no camera, time, raw format or reused path
  tells them apart, they're one picture, sidecars included.
- A picture never mixes two names or two cameras, and each of its files is tied to another by its
  time or its folder.
- The rating that's picked from a picture's files is one that they give, or 0. A 0 only hides stars
  if a sidecar cleared those of the other files, or if they're a further edit's.

**Zones, before any clock is corrected**
- A camera's pictures that have a zone are exactly as far apart as their instants.
- A picture with no zone keeps its listed time, or moves just as one of its camera's still pictures
  with a zone does. So a movie by itself never moves it.

**Clocks**
- The true order has every picture once, with the undated ones last.
- Whatever the pairs say, each stretch's pictures stay in the order of their own times. A camera's
  stretches stay in order too, which is checked each time that the clocks are set.
- The two pictures of a pair get the same time, or else the pair is set aside with a warning.
- A pair is only set aside if it clashed with earlier lines while the clocks were being set. For the
  same reference, deleting all such pairs gives the same clocks.
- A change that you list is never spread as drift.
- A stretch counts as aligned exactly when it's the reference's, or a chain of used pairs links its
  clock to one of the reference's.

**Groups, choosing and printing**
- A group's parts cover all of it. Events, scenes and bursts are cut at every pause that's too long
  for them, and nowhere else.
- Choosing some pictures changes no others. The plain list has a line for each file of the chosen
  pictures, with each picture once, in true order, and nothing else.
- On a list for `--chosen`, a line that names just one picture chooses it, and every other line that
  isn't blank is recorded as skipped. Browsing starts with just those pictures chosen.

### Only tested
All the rest is only tested, including these jobs, some of which the proved rules rely on.

| Subject | What the tests check |
|-|-|
| Reading | The files are read rightly. A path gives the right name and kind of file, and a sidecar's gives the file that it's named after. |
| Companions | Rows are moved between zones so that companions can be found. A sidecar or an undated file ends up in the right one of several pictures. A picture takes its camera, time, lens and rating from the right file. |
| Zones | A still picture is told from a movie by itself. Each picture gets the right zone, and guesses are noticed. |
| Clocks | A pair or a change finds the pictures that it names, and each picture is in the right stretch. The right camera is the reference, and true pairs give the right corrections. Stretches move no further than they must. Frames with the same time are in order, and clocks that were set back are noticed. |
| Browsing | The screen, the keys, filtering and undoing work as described. Starting from a list leaves the times, the order and the groups alone. |
| Printing | The list is written out, with or without `--csv`, and the warnings are worded and shown rightly. |

The tests use generated listings whose pictures are known, and generated clocks that drift or are
changed. They compare the moves with a search of every small move, and browsing with a plain model.
test/season.py runs two shuffled seasons of 100,000 files through the built program, one of them
with 100 changes, and checks the order against the one that they were shot in. test/chosen.py starts
from a list of 100,000 files. All of that data is made up.
