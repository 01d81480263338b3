# One Shoot, Several Cameras

A full-screen terminal program that puts a season's photographs in the order they happened. It
corrects the cameras' clocks from a few pairs of pictures, keeps companion files together, and
splits the season into events, scenes and bursts. You choose pictures, and it prints their files in
true order. It only reads the files that you name, and never touches a photograph.

    stet build
    tmp/main demo/listing.csv --pairs demo/pairs.csv > chosen.txt

```
Season › Event 1  87 pictures                                          20 chosen
A Canon R5    ▂█▁▁ ▃                        ▁▃▃▃▄               ▃█            ▁▃
B Canon R6    ▂ ▃                            ▃  ▁               ▁▁             ▆
C Fuji X-T5   ▁                              ▁                   ▆           ▃ ▁
D? iPhone        ▂                                        ▁
              ──────────────────────────────┗━━━┛───────────────────────────────
2026-05-02    11:00:00                                                  12:33:17
────────────────────────────────────────────────────────────────────────────────
                    True time    Lasts    Size               Cameras      Stars
○ Scene 1 ▸         11:00:00     6m 30s   27 pictures        A B C D?     ★★★★★
● Scene 2 ▸         11:42:32     6m 16s   20 pictures        A B C        ★★★
○ Scene 3 ▸         12:03:10     0.0s     1 picture          D?
```

| Key | What it does |
|-|-|
| ↑ ↓, Page Up, Page Down, Home, End | Move |
| Enter or →, and Esc or ← | Open a group, and go back |
| Space, `a`, `u` | Choose a row or let it go, do so for every row, and undo |
| `l`, `0` to `5`, `f` | Filter by lens, filter by least stars, and clear the filter |
| `c` | See how each clock was set, and pick the reference camera |
| `p`, `q`, `?` | Print the chosen files and quit, just quit, and list the keys |

It prints a file on each line. With `--csv`, each also has its picture's number, camera and true
time, and companions share a number, which suits a renaming script.

A pause of over 3 hours starts an event, over 5 minutes starts a scene, and over 2 seconds ends a
burst. To change those, pass `--event-pause 6h`, `--scene-pause 90s` or `--burst-pause 500ms`.

## The listing and the pairs
Both are CSV files with a header. In the listing, `lens` and `rating` (-1 to 5) are optional, and
any cell but `file` may be blank. **Give each camera body its own name,** even two of one model.

    file,camera,time,lens,rating
    r5/IMG_0001.CR3,Canon R5,2026-06-13 14:00:00.250,RF 85,
    r5/IMG_0001.xmp,,,,4
    z6/DSC_0001.NEF,Nikon Z6,2026:06:13 15:02:11,,

To rate a file that's already listed with its time, you can add a row with just its path and the
rating. A rating of 0 gives way to any other, except that a sidecar's 0 clears the other files'
stars.

A file's kind goes by its last extension, in either case:

| Kind | Extensions |
|-|-|
| Raw files | 3FR ARW CR2 CR3 CRW DNG ERF FFF GPR IIQ MRW NEF NRW ORF PEF RAF RAW RW2 RWL SR2 SRF SRW X3F |
| Stills | AVIF HEIC HEIF HIF JPEG JPG JXL PNG PSD TIF TIFF WEBP |
| Movies | AVI LRF LRV M2TS M4V MOV MP4 MTS MXF |
| Sidecars | AAE ACR ARP COF COP COS COT DOP DR4 JSON NKSC ON1 OUT PP3 SRT SUPPLEMENTAL-METADATA THM TXT VRD WAV XML XMP |

With any other extension, or none, a file is a still that isn't raw, like L_1.MOS. But if that
extension follows a known one, as in IMG_1.CR3.bak, it's a sidecar. A sidecar that's named after a
listed file in its folder, like L_1.MOS.xmp, is that file's companion whatever the extension, unless
it gives another camera.

Each pair is two pictures of the same moment. If a name has been reused, give its folder too, or
add the columns `first_camera` and `second_camera`, or `first_time` and `second_time` with the times
that the listing gives.

    first,second
    IMG_0001.CR3,DSC_0001.NEF

One pair corrects how far off a clock is, and a second one also corrects its drift in between. A
camera with no chain of pairs to the reference is *unaligned*, and is marked with a `?`.

A time may end with its zone, as in `+02:00` or `Z`. If a picture's zone has to be guessed, as on a
journey or for a movie in UTC among stills with no zone, the Cameras box and printing warn of it.

## Clocks that were changed
If a clock was changed, for summer time, after a flat battery or afresh before a wedding, say where
with `--changes FILE`. Otherwise the change is taken for drift. That's a CSV file too, with a line
for each change, and a camera's lines in the order that they happened.

    before,after,by
    IMG_9999.CR3,IMG_0001.CR3,-1h
    ,DSC_0412.NEF,

- `after` names the first picture after the change, as a pair would, with `after_camera` and
  `after_time` if need be.
- `before`, which is optional, likewise names the last one before it. **Give it whenever the clock
  went back,** or all the pictures with later times are taken to come after the change.
  **After a flat battery, give it also on the line where the clock was put right,** or earlier
  pictures may be dated decades ahead.
- `by`, also optional, is how far the clock was moved, beyond any change of zone that its files
  give. It's a sign and a length, like `-1h` or `+90s`.

The lines cut a camera's pictures into *stretches*, which the Cameras box lists. With `by`, that
amount is taken out of the later times, and pairs and drift carry across. Without it, a stretch is a
clock of its own, and is unaligned unless a chain of pairs links it to the reference. A later
stretch of the reference is set by a chain to an earlier one, or else keeps its own time.

Stretches that would overlap or be out of order are moved just far enough, with a warning, and if no
move helps, a pair isn't used. With or without `--changes`, you're also warned where a clock seems
to have been set back, with the two pictures that the line should name.

## Starting from a list
`--chosen FILE` starts with the files on a list already chosen. So if printing warns you to add a
pair or a change, you can add it and carry on from what was printed:

    tmp/main demo/listing.csv --pairs demo/pairs.csv --chosen chosen.txt > chosen-2.txt

**Never print into the file that's being read.** With `--chosen chosen.txt > chosen.txt`, the shell
empties it before the program starts, and your choice is lost.

The list is plain text with a file on each line, in any order, as it's printed without `--csv`. A
line is a path as the listing spells it, and may leave out the first folders or all of them, so a
client's list of names will do. Any of a picture's files chooses all of it. Blank lines are ignored.
From there it's like a choice made with the keys, except that `u` doesn't go back past it.

A line is skipped if it isn't in the listing, or could be any of several pictures. For a name that
was reused, give its folder too. The first screen says how many lines were skipped, and printing
warns of each. A list that can't be read stops the program with exit code 1.

## Limits
There's no warning of these unless it says so.

**Companions**
- Files stay apart if their times are over 2 seconds apart, their camera is spelled two ways, or
  their names differ by more than case, extensions or darktable's `_01`. An extension that isn't
  known is part of the name if another follows it. So L_1.MOS.jpg is a picture of its own, and
  L_1.MOS.xmp is left under Undated if it isn't in L_1.MOS's folder.
- Files with one name, camera and time are one picture, even if the clock had restarted.
- A lost picture's sidecar joins a namesake when the listing can't tell them apart, even if it gives
  another time, and its rating then wins.
- A file that names another format can join the wrong namesake in its own folder. IMG_1.HEIC.xmp
  joins IMG_1.CR3 there, and an undated IMG_1.CR3.jpg joins a phone's IMG_1.HEIC.
- Once darktable's second edit is exported and listed as IMG_1_01.jpg, IMG_1.CR3 is printed without
  IMG_1_01.CR3.xmp. You're only warned if you chose that JPEG too.
- A row with no time is another picture if two dated pictures have its path, or if it differs in its
  camera from the only other row, which has no time either.

**Order and groups**
- A frame with no fraction of a second goes first in its second, even if it was taken later.
- Frames with the same time go by their names from the first digit. That can be wrong where names
  start differently and a start has digits of its own, as in 5D3_0413.
- Groups are cut by fixed pauses alone, so a burst can hold frames from several cameras.

**Zones**
- A movie that's written in UTC but gives no zone is taken for local time, and can be hours out.
- A wrong zone on a Live Photo's movie moves the stills around it too, and there may be no warning.
- In the hour that comes twice, a still with no zone can go with the wrong Live Photo.
- A raw file with no zone takes its JPEG's, even if an editor wrote that when it exported the JPEG.
  If two such JPEGs give different zones, the raw file stays with the one that's listed first.

**Pairs**
- The reference is never marked as unaligned, even if it's in no pair, and all true times are only
  as right as its clock.
- A wrong pair near the top of the file can get the true ones below it set aside. You're warned of
  those, and not given the wrong one's line. In a very large season it's also slow: with 60,000
  files, 495 changes and 1,000 pairs, opening took about two minutes in place of a few seconds.
- Deleting all the pairs that aren't used changes nothing. Deleting only some of them can, very
  rarely, change which of the rest are used.

**Clocks that were changed**
- A clock that went back and isn't listed reorders its camera's pictures. That isn't noticed if a
  frame at the change was deleted, or if it went back by a day or more, as after a flat battery.
- If the reference was changed with no `by`, and no chain of pairs leads back across the change, its
  later pictures can be out by the whole change, though they count as aligned.
- An unaligned stretch whose clock is far ahead can push later stretches on, even the reference's.
  You're told that they were moved, but they still count as aligned.
- A picture whose time fits two stretches goes by the digits that end its name. It's in the later if
  counting on from that one's first picture reaches it sooner than counting back from the earlier
  one's last. Among three or more, it goes to the one that wins against each of the others.
- That count is a guess. It can be wrong if the numbers were reset, run for some 5,000 frames from
  the change, or aren't a counter, as in IMG_0413-2.jpg, or where P1010001 follows P1000999. If no
  stretch wins, or there's no number, as in IMG_0413-Edit.tif, the program stops and says so.
- An edit of the picture that's named as `before`, like IMG_0412-Edit.tif, lands after the change.

**Lists and options**
- A path that's listed for two pictures can't choose either from a list, even a printed one, and
  the line is skipped with a warning. Unless the list has another of its files, use the keys.
- A line can choose the wrong picture if its own has left the listing. 100CANON/IMG_0001.CR3 then
  chooses card2/100CANON/IMG_0001.CR3.
- The list can't come on standard input, since the keys do, so use a file or `<(…)`.
- If an option is given twice, as in `--chosen a.txt --chosen b.txt`, only the last counts.
- An optional column that's misspelled, such as `moved by` for `by`, is ignored.

## What's proved
The proofs start from the listing's rows once they've been read, and say what holds if the program
doesn't stop with an error. Indexes and arithmetic are checked as it runs. *Three jobs that many of
these rules rely on are only tested:*
- *Telling from a path what a file's name is, and whether it's a raw file, a movie or a sidecar.*
  That goes by a fixed list of extensions, and also covers darktable's further edits and which file
  a sidecar is named after.
- *Moving rows between zones so that companions can be found.*
- *Finding the pictures and times that a pair or a change names, and which stretch a picture is in.*

**Companions**
- Every listed file is in a picture, and no picture names a file twice.
- Files other than sidecars that have the same name and camera, and times within 2 seconds, are one
  picture, in any folders. If all the files with one name are in one folder, and no camera, time,
  raw format or reused path tells them apart, they're one picture, sidecars included.
- A raw file's sidecar, like IMG_1.CR3.xmp, stays out of a picture that has no raw file. It may only
  join one if it gives that picture's camera or time, or names one of its files, or if there are
  only other sidecars there.
- A picture never mixes two names or two cameras, and each of its files is tied to another by its
  time or its folder. Files that give a camera and a time, other than sidecars, are no further apart
  than 2 seconds in a picture of two files, 4 in one of three, and so on.
- A sidecar, or a file with no time or no camera, has one of the pictures found so far picked for it
  by these rules. *Adding the file there, the order in which files are placed, choosing among
  several that fit in other ways, and how many folders up a sidecar may look are only tested.*
  - If just one has the file that a sidecar is named after and no other camera, that one is picked,
    unless another already has a row of the sidecar.
  - If just one has a dated row with an undated row's path, and it has no other camera, that one is
    picked. For a sidecar, that's proved where no other picture fits it.
  - A sidecar beside a raw file of no other camera or format only gets a picture that has a file in
    that folder.
  - Otherwise, if it fits just one, that one is picked. A further edit only fits the picture that
    has its original.
- The rating that's picked from a picture's files is one that they give, or 0. It's only 0 despite a
  file's stars if a sidecar's 0 cleared those of the other files, or they're a further edit's.

**Zones,** before any clock is corrected
- A camera's pictures that have a zone, Live Photos and movies included, are exactly as far apart as
  their instants. *Which file gives a picture its zone, as a Live Photo's movie does, and which zone
  the times are moved to are only tested.*
- A picture with no zone keeps its listed time, or is moved by just as much as one of its camera's
  still pictures that has a zone. So no movie by itself moves it. *Telling a still picture from a
  movie by itself, and which still it goes with, if any, are only tested.*

**Clocks**
- The true order has every picture once, with the undated ones last.
- Whatever the pairs say and whichever camera is the reference, a camera's stretches stay in order,
  and each one's pictures stay in the order of their own times. That isn't the order taken if the
  clock went back and you didn't list it. The stretches' order is checked each time that the clocks
  are set, and a pair is set aside if it can't be kept. *Ordering frames that have the same time is
  only tested.*
- A change that you list is never spread as drift. With no `by`, the stretch is a clock of its own.
  With a `by`, it stays on the same clock, with just that much more taken out.
- The two pictures of a pair get the same time, or else the pair is set aside and there's a warning
  for it. *The warning's wording, showing it and the other warnings are only tested.*
- A pair is only set aside if it clashed with earlier lines while the clocks were being set, and
  putting it back would bring back a clash. That means that one clock can't meet them all, or that
  no moves were found to keep the stretches in order. **A pair that's set aside may still be true,**
  as when a clock drifted before it was changed. *That true pairs give the right corrections is only
  tested.*
- For the same reference, deleting all the pairs that are set aside gives the same clocks, and no
  other pair is then set aside. *That the reference, the moves, the printed list and the other
  warnings stay the same too is only tested.*
- Clocks that used pairs link are moved together. Those linked to the reference's first stretch
  aren't moved, and with no changes nothing is. *That a move is found whenever one helps, which
  stretch moves, and that it goes no further than it must, are only tested.*
- A clock's correction only changes course at one of its own pairs. There, before any move, it takes
  its time from the pair's other clock, which was set first. *If pairs link three clocks or more in
  a loop, the time that it takes there is only tested.*
- A stretch counts as aligned exactly when it's the reference's, or a chain of used pairs links its
  clock to one of the reference's. With no changes, the pairs that aren't used would link nothing
  more. **Two aligned pictures may have no chain between them,** since a later stretch of the
  reference counts even if nothing links it to the first. They can then be out by the whole change.

**Groups and printing**
- A group's parts cover all of it. Events, scenes and bursts are cut at every pause that's too long
  for them, and nowhere else.
- Choosing some pictures changes no others, and the list for printing has just the chosen pictures,
  once each, in true order. The plain text for that list is a line for each of their files, and
  nothing else. *Which pictures a key chooses, writing the text out and `--csv` are only tested.*

**Starting from a list**
- A line that names just one picture chooses it, and nothing else is chosen. A line names the
  pictures that have it as a whole path, or if none does, those that have it after some folders. So
  if IMG_1.JPG and june/IMG_1.JPG are two pictures, the line IMG_1.JPG chooses the first, with no
  warning.
- Every other line that isn't blank is recorded as skipped, with its number and text. *Showing the
  count, and the warnings with their reasons, are only tested.*
- Browsing starts with just those pictures chosen and nothing to undo. *That loading the list leaves
  the times, the order and the groups alone is only tested.*

## What's only tested
Besides what's named above: reading the files, finding clocks that seem to have been set back,
picking the reference, which file gives a picture its camera, time and lens, which of two ratings
wins, which zones are guesses, which rows run over several lines, filtering, undoing and the screen.

Generated listings whose pictures are known check the companions and the zones, generated clocks
that drift or are changed check the corrections, a search of every small move checks the moves, and
a plain model checks choosing, filtering and undoing. test/season.py runs a shuffled season of
100,000 files through the built program, and checks the order against the one that it was shot in.
It does the same with 100 changes, and test/chosen.py starts from a list of 100,000
files. All of that data is made up.
