# Notes

## Open questions
- **Is it a Live Photo if its still has no time, or another time than its movie?** For now it's only
  one if the two are written within 2 seconds, since otherwise nothing shows that the movie isn't in
  UTC. If the still has no time, the picture goes by its movie's zone, but moves no other. If the
  movie is written in UTC and the still in local time, and they're found to be one picture, it
  counts as a still with no zone.

## Rules that must always hold
1. A raw file and its companions are shown, chosen and printed together. A picture's companions stay
   with it, and never join a picture that the listing shows isn't theirs.
2. Two pictures that only share a number are never taken for one. But a lost picture's bare sidecar
   joins a namesake when the listing can't tell them apart, and a row with no time is taken for the
   one dated file that has its path.
3. A camera's pictures stay in the order taken, stretch after stretch, whatever the pairs say and
   whichever camera is the reference.
4. Two pictures that I said show the same moment get the same time, or I'm told why not.
5. A picture is marked as unaligned exactly when no chain of used pairs links its stretch to the
   reference. The reference itself is never marked, even if there are no pairs at all.
6. Every picture is in one event, one scene and one burst, and groups are split only at pauses.
7. What's printed is every file that I chose, once, in true order, and nothing else.
8. A pair that I'm told isn't used changes nothing. The times, the order and the other warnings are
   just as if all the lines that aren't used had been deleted.
9. A change of a clock that I've listed is never spread as drift.
10. Starting from a list changes only what's chosen, and never the times, the order or the groups.
11. No line of that list is skipped without my being told.
12. A still never takes its zone from a movie that isn't part of a still picture.
13. Unless I list a change of its clock, a camera's pictures that give a zone, Live Photos and
    movies included, are in the order of those instants.

## Other rules
**Companions**
- Companions have the same name apart from folder, case and extensions, so IMG_1-Edit.tif is a
  picture of its own. Before the last extension only known ones count, as in IMG_1.CR3.jpg.
  Files whose names differ in any other way stay apart, like a Pixel's PXL_1.MP.jpg, except for the
  two kinds of sidecar below. Files that name different cameras are never companions, even if it's
  one camera spelled two ways, like R5 and r5.
- A sidecar that's named after a listed file in its folder, extension and all, is that file's
  companion, whatever the extension, the picture's raw formats and the sidecar's time, unless it
  gives another camera. If several pictures have that path, the rules below pick among them.
- darktable's further edit NAME_NN.EXT.xmp, where NN is two digits, is a companion of NAME.EXT in
  its own folder, unless a file other than a sidecar, in any folder, has the name NAME_NN. It never
  joins another camera's picture. Its rating counts only if no other file of the picture gives one,
  and of several such edits, the first by path counts.
- Files with the same camera, and times within 2 seconds, are companions in any folders, even if the
  clock and the numbers had both restarted. Files other than sidecars stay apart if their times are
  further apart than that. Two times are compared as instants if both give a zone, and otherwise as
  they're written.
- A file with no time or no camera joins a picture with the same time, or else one in its own
  folder. A sidecar also joins one in a folder above it, but not above the nearest folder that has
  any dated pictures. Its own time never rules that out.
- A sidecar that's beside a raw file, and gives no other camera or raw format, never goes to a
  picture with no file in that folder, whatever time it gives. Other sidecars don't count as files
  there.
- A file doesn't join by its folder or its time alone if the picture is in another raw format than
  the one that it has or names, so IMG_1.NEF.xmp isn't IMG_1.CR3's. A DNG goes with any format.
- A sidecar that names a raw format, even DNG, joins a picture with no raw file only if it gives that
  picture's camera or time. IMG_1.CR3.jpg.xmp still joins IMG_1.CR3.jpg, which is the file that it
  names, and a lost raw file's sidecars stay together.
- A file is never matched to a sidecar's time, and a sidecar only follows another sidecar in its
  folder if no picture fits it.
- A file that fits no picture, or two equally well, stands alone. With no time, or if it's a
  sidecar, it's listed under Undated and printed last.
- A picture's time, lens and rating are its raw file's if that has them, but a sidecar's rating
  wins, even if it's 0. A still picture's time and zone are preferred to a movie's.
- A rating of 0 gives way to any other, even -1, among one file's rows, among a picture's sidecars,
  and among its other files. It doesn't give way to a further edit's.

**Clocks**
- One camera is the reference, and the others are set by it. It starts as the camera with the most
  pictures, of those that are in a pair.
- Before a camera's first pair and after its last, its correction stays as it was there.
- The camera that's set next is the one that has the most pairs with those that are already set. Of
  two with as many, it's the one with the earliest such line. That only matters in a loop.
- If pairs link cameras in a loop, a pair corrects whichever of its two clocks is less well known
  there, which is usually the one that's further from its other pairs.
- Of two pairs that contradict each other in setting one camera, the later line is set aside, and
  all the clocks are set again without it. In the end it's used after all if it agrees with the
  pairs that are left.
- A correction that changes by more than 5 seconds plus 17 a day, or by more than half an hour, is
  used, with a warning.
- Unaligned cameras are placed by their own clocks, or by each other's if pairs link them.
- Pictures with no camera count as one camera, which can't be in a pair.
- A camera's times are moved to the zone of its earliest still picture that gives one, and a Live
  Photo's movie only counts for that if no still file gives one. A sidecar's zone never counts. A
  file with no zone is moved as its companion is, a still before a movie, or else as its camera's
  still pictures around it are. Between two zones, the change is taken to fall in the longest pause.
- A Live Photo whose still gives no zone always has its own movie's. It then counts as a still that
  gives that zone, for the pictures around it that give none.
- Two kinds of guessed zone are warned of, with the camera and the number of pictures. One is a
  picture with no zone, if the nearest of its camera's stills that give one, before it and after it,
  give different zones. The other is a movie, not part of a still picture, that gives a zone when
  its camera has dated stills and no still file gives one itself. The Cameras box counts them all,
  and printing counts those that are printed or in a pair that's used.
- One camera's pictures with the same time are in order of their names from the first digit on, and
  then of their whole names, with numbers compared by value. A name with no digit goes first, and
  0001 follows 9999. Between cameras, the one with more pictures goes first. A frame with no
  fraction of a second goes first in its second, even if its number is higher.

**Clocks that were changed**
- A camera's changes cut its pictures into stretches. With none, it has one stretch. Stretches that
  a `by` joins count as one clock, and what's said above of setting a camera goes for each clock.
- By its clock, a stretch runs from its `after` to the next `before`, or else to just short of the
  next `after`. Frames with the same time count in their usual order, and a picture that a line
  names is where that line says.
- A picture that fits two stretches is in the later if counting on from that one's first picture
  reaches its number sooner than counting back from the earlier one's last, and otherwise in the
  earlier. A number is the digits that end a name. The last four are counted, and 0001 follows 9999.
- With no `before`, a stretch's last picture is the latest that fits it. If that one fits another
  stretch too, the counting back starts from the next `after`.
- A change may come before a camera's first picture. Its `by` is still taken out, and the stretch
  that it starts is the camera's first.
- A `by` is taken out of the later times as far as the next change that has none.
- A camera's zone comes from its first still that gives one, even if a later stretch has earlier
  times.
- The reference's first stretch keeps its time. A later one is set by any chain to an earlier one,
  and with no such chain it keeps its own time and counts as the reference too.
- If stretches would overlap or be out of order, one with no chain to the reference's first is moved
  until they just touch, along with all that pairs link to it. The later one moves as far as it
  can, and the earlier moves back by the rest. Each clock that's moved is warned of, even if it only
  went along.
- If no move helps, a line is set aside that the lines above it leave no room for. The reference's
  first pair counts as above them all. As with any contradiction, the line is used after all if it
  agrees with the pairs that are left.
- A clock seems to have been set back if two stills of one stretch and folder have consecutive
  numbers, no other picture there has either, and the second is earlier by over a minute but under a
  day. Pictures with no camera are left out, since no line could name them.
- A camera's letter has a `?` in a row or a lane that has any of its unaligned pictures.
- These stop the program with the line's number and exit code 1: a bad row, two cameras in one line,
  a `by` that leaves `after` earlier than the picture before it, and a picture that can't be placed.

**Browsing and printing**
- The listing, the pairs and the changes are CSV files.
- A pause is a fixed length for each kind of group, which the user can set. Groups are made by
  pauses alone, so a burst can hold frames from several cameras.
- A filter hides pictures but doesn't regroup them. Space and `a` leave hidden pictures alone, and
  chosen ones are printed even while they're hidden.
- A group's stars are its best picture's. A lone frame is listed as a picture, and not as a burst.
- With 10 rows or more, the list has room for at least three. The timeline is left out if need be,
  and then the selected picture's files are cut short.
- Printing warns on standard error of unaligned cameras, undated pictures and doubtful pairs. It
  also warns if an undated file is left out that has the name of a picture that's printed, or of a
  further edit of one. Whatever is chosen, it warns of stretches that were moved and of clocks that
  seem to have been set back, as the Cameras box does.
- Rows with the same path, camera and time are one file, with the first rating other than 0 that
  they give. A path that's listed for two pictures is printed with each.
- A row with no time is also the same file as a dated row with its path, if just one picture has
  such a row, and it gives no other camera. For a sidecar that's only so if no other picture fits
  it. Two rows with one path and no time, of which only one gives the camera, are two pictures.
- A bad row, or a pair that doesn't name two dated pictures from two cameras, stops the program with
  its line number and exit code 1. So does a line break in a cell that the program reads.
- A line break in any other cell is accepted, even in the header. Printing then warns once for each
  file, with how many rows run over several lines and where the first begins.

**Starting from a list**
- A line chooses the whole picture that has that file. Naming a picture again changes nothing, and
  doesn't count as a skipped line.
- A line that fits several pictures is skipped, with a warning. That goes even for a whole path
  that's listed for two pictures, however often the line is repeated.
- As in a pair, a file's whole path is preferred to the end of another's, and folders end at `/` or
  `\`. Case and spaces count, but a line of nothing but spaces is blank.
- The list is UTF-8, with or without a byte-order mark. Any other list counts as one that can't be
  read.
- The count of skipped lines is on the screen whenever no group is open. Only printing says which
  they are, so if all were skipped, something has to be chosen first.
