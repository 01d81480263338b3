# Notes

## Open questions
- **Is rule 8 enough if I delete only some of the unused lines?** Deleting all of them changes
  nothing. But if several wrong pairs contradict each other around a loop, deleting just one can,
  very rarely, change which of the rest are used. Trying the lines strictly from the top would rule
  that out, but it would more often blame a true pair, and another line than it does today.

## Rules that must always hold
1. A raw file and its companions are shown, chosen and printed together. A picture's companions stay
   with it, and never join a picture that the listing shows isn't theirs.
2. Two pictures that only share a number are never taken for one. But a lost picture's bare sidecar
   joins a namesake when the listing can't tell them apart.
3. Correcting the clocks never changes the order of one camera's own pictures.
4. Two pictures that I said show the same moment get the same time, or I'm told why not.
5. A camera is marked as unaligned exactly when no chain of pairs links it to the reference. The
   reference itself is never marked, even if there are no pairs at all.
6. Every picture is in one event, one scene and one burst, and groups are split only at pauses.
7. What's printed is every file that I chose, once, in true order, and nothing else.
8. A pair that I'm told isn't used changes nothing. The times, the order and the other warnings are
   just as if the lines that aren't used had been deleted.

## Other rules
**Companions**
- Companions have the same name apart from folder, case and extensions, so IMG_1-Edit.tif is a
  picture of its own. Before the last extension only known ones count, as in IMG_1.CR3.jpg.
  Files whose names differ in any other way stay apart, like a Pixel's PXL_1.MP.jpg, except for
  darktable's further edits. Files that name different cameras are never companions, even if it's
  one camera spelled two ways, like R5 and r5.
- darktable's further edit NAME_NN.EXT.xmp, where NN is two digits, is a companion of NAME.EXT in
  its own folder, unless a file other than a sidecar, in any folder, has the name NAME_NN. It never
  joins another camera's picture. Its rating counts only if no other file of the picture gives one,
  and of several such edits, the first by path counts.
- Files with the same camera, and times within 2 seconds, are companions in any folders, even if the
  clock and the numbers had both restarted. Files other than sidecars stay apart if their times are
  further apart than that. Two times are compared as instants if both give a zone, and otherwise as
  they're written.
- A file with no time or no camera joins a picture with the same time, or else one in its own
  folder. A sidecar also joins one in a folder above it, but not above the nearest folder that has
  any dated pictures. Its own time never rules that out.
- Such a file never joins a picture in another raw format than the one that it has or names, so
  IMG_1.NEF.xmp isn't IMG_1.CR3's. A DNG goes with any format.
- A sidecar that names a raw format, even DNG, joins a picture with no raw file only if it gives that
  picture's camera or time. IMG_1.CR3.jpg.xmp still joins IMG_1.CR3.jpg, which is the file that it
  names, and a lost raw file's sidecars stay together.
- A file is never matched to a sidecar's time, and a sidecar only follows another sidecar in its
  folder if no picture fits it.
- A file that fits no picture, or two equally well, stands alone. With no time, or if it's a
  sidecar, it's listed under Undated and printed last.
- A picture's time and lens are its raw file's if that has them, and a sidecar's rating wins. A
  still picture's time is preferred to a movie's.

**Clocks**
- One camera is the reference, and the others are set by it. It starts as the camera with the most
  pictures, of those that are in a pair.
- Before a camera's first pair and after its last, its correction stays as it was there.
- The camera that's set next is the one that has the most pairs with those that are already set. Of
  two with as many, it's the one with the earliest such line. That only matters in a loop.
- If pairs link cameras in a loop, a pair corrects whichever of its two clocks is less well known
  there, which is usually the one that's further from its other pairs.
- Of two pairs that contradict each other in setting one camera, the later line is set aside, and
  all the clocks are set again without it. In the end it's used after all if it agrees with the
  pairs that are left.
- A correction that changes by more than 5 seconds plus 17 a day, or by more than half an hour, is
  used, with a warning.
- Unaligned cameras are placed by their own clocks, or by each other's if pairs link them.
- Pictures with no camera count as one camera, which can't be in a pair.
- A camera's times are moved to the zone of its earliest still picture that gives one. A sidecar's
  zone never counts. A file with no zone is moved as its companion is, or else as its camera's still
  pictures around it are. Between two zones, the change is taken to fall in the longest pause.
- Two kinds of guessed zone are warned of, with the camera and the number of pictures. One is a
  picture with no zone, if the nearest of its camera's stills that give one, before it and after it,
  give different zones. The other is a movie, not part of a still picture, that gives a zone when
  its camera has dated stills and none of them does. The Cameras box counts them all, and printing
  counts those that are printed or in a pair that's used.
- One camera's pictures with the same time are in order of their numbers, and 0001 follows 9999.
  Between cameras, the one with more pictures goes first. A frame with no fraction of a second goes
  first in its second, even if its number is higher.

**Browsing and printing**
- The listing and the pairs are CSV files.
- A pause is a fixed length for each kind of group, which the user can set. Groups are made by
  pauses alone, so a burst can hold frames from several cameras.
- A filter hides pictures but doesn't regroup them. Space and `a` leave hidden pictures alone, and
  chosen ones are printed even while they're hidden.
- A group's stars are its best picture's. A lone frame is listed as a picture, and not as a burst.
- With 10 rows or more, the list has room for at least three. The timeline is left out if need be,
  and then the selected picture's files are cut short.
- Printing warns on standard error of unaligned cameras, undated pictures and doubtful pairs. It
  also warns if an undated file is left out that has the name of a picture that's printed, or of a
  further edit of one.
- Rows with the same path, camera and time are one file, with the first rating that they give. A
  path that's listed for two pictures is printed with each.
- A bad row, or a pair that doesn't name two dated pictures from two cameras, stops the program with
  its line number and exit code 1. So does a line break in a cell that the program reads.
- A line break in any other cell is accepted, even in the header. Printing then warns once for the
  listing, and once for the pairs, with how many rows run over several lines and where the first
  begins.
