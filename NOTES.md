# Notes

## Open questions
There are none.

## Rules that must always hold
1. A raw file and its companions are shown, chosen and printed together. A picture's companions stay
   with it, and never join a picture that the listing shows isn't theirs.
2. Two pictures that only share a number are never taken for one. But a lost picture's bare sidecar
   joins a namesake when the listing can't tell them apart, and a row with no time is taken for the
   one dated file that has its path.
3. A camera's pictures stay in the order taken, stretch after stretch, whatever the pairs say and
   whichever camera is the reference.
4. Two pictures that I said show the same moment get the same time, or I'm told why not.
5. A picture is marked as unaligned exactly when no chain of used pairs links its stretch to the
   reference. The reference itself is never marked, even if there are no pairs at all.
6. Every picture is in one event, one scene and one burst, and groups are split only at pauses.
7. What's printed is every file that I chose, once, in true order, and nothing else.
8. A pair that I'm told isn't used changes nothing. The times, the order and the other warnings are
   just as if all the lines that aren't used had been deleted.
9. A change of a clock that I've listed is never spread as drift.
10. Starting from a list changes only what's chosen, and never the times, the order or the groups.
11. No line of that list is skipped without my being told.
12. A still never takes its zone from a movie that isn't part of a still picture.
13. Unless I list a change of its clock, a camera's pictures that give a zone, Live Photos and
    movies included, are in the order of those instants.

## Other rules
These are the ones that neither SPEC.md nor README.md gives.

**Companions**
- Two files' times are compared as instants if both give a zone, and otherwise as they're written. A
  sidecar's time may match it to a picture, but never rules one out, and no file is matched to it.
- Files with one name and camera are companions through a third whose time is between theirs, so
  three files can span 4 seconds.
- A file with no time or no camera joins a picture with the same time, or else one in its own
  folder, unless the picture is in another raw format than the one that the file has or names. So
  IMG_1.NEF.xmp isn't IMG_1.CR3's. A DNG goes with any format.
- A sidecar never joins another camera's picture. Among the rest, these rules apply in turn:
  1. It goes to the file that it's named after in its folder, whatever the picture's raw formats. If
     several pictures have that path, their times pick among them, as for any file.
  2. Beside a raw file of no other camera or format, it only goes to a picture with a file in that
     folder, whatever time it gives. Other sidecars don't count as files there.
  3. It joins a picture as any file with no time or no camera does, or else one in a folder above
     it, but not above the nearest folder that has any dated pictures.
  4. If no picture fits it, it follows another sidecar in its folder.
- A sidecar that names a raw format, even DNG, only joins a picture with no raw file if it gives the
  picture's camera or time, or names one of its files, as IMG_1.CR3.jpg.xmp does. A lost raw file's
  sidecars stay together.
- darktable's further edit NAME_NN.EXT.xmp, where NN is two digits, is a sidecar of NAME.EXT in its
  own folder, and of no other picture, unless a file other than a sidecar, in any folder, has the
  name NAME_NN.
- Rows with the same path, camera and time are one file. So are a row with no time and a dated row
  with its path, if just one picture has such a row, and it gives no other camera. For a sidecar
  that's only so if no other picture fits it. A path that's listed for two pictures is printed with
  each.
- A file that fits no picture, or two equally well, stands alone. With no time, or if it's a
  sidecar, it's listed under Undated and printed last.
- A picture's time and lens are its raw file's if that has them. A still's time and zone are
  preferred to a movie's.
- A picture's rating is its sidecars', or else its other files', with the raw file's first. Within
  each of those, and among one file's rows, it's the first other than 0, even -1. A further edit's
  only counts if no other file gives one, even 0, and of several edits, the first by path counts.

**Zones**
- A camera's times are moved to the zone of its first still that gives one, even if a later stretch
  has earlier times. A Live Photo's movie only counts for that if no still file gives one. A
  sidecar's zone never counts.
- A file with no zone is moved as its companion is, a still before a movie, or else as its camera's
  still pictures around it are, Live Photos included. Between two zones, the change is taken to fall
  in the longest pause.
- A picture whose still has no time goes by its movie's zone, but moves no other. One whose movie is
  written in UTC and whose still in local time counts as a still with no zone.
- Two kinds of guessed zone are warned of, with the camera and the number of pictures. One is a
  picture with no zone, if the nearest of its camera's stills that give one, before it and after it,
  give different zones. The other is a movie, not part of a still picture, that gives a zone when
  its camera has dated stills and no still file gives one itself. The Cameras box counts them all,
  and printing counts those that are printed or in a pair that's used.

**Clocks**
- The reference starts as the camera with the most pictures, of those that are in a pair.
- Before a camera's first pair and after its last, its correction stays as it was there.
- The camera that's set next is the one that has the most pairs with those that are already set. Of
  two with as many, it's the one with the earliest such line. That only matters in a loop.
- If pairs link cameras in a loop, a pair corrects whichever of its two clocks is less well known
  there, which is usually the one that's further from its other pairs.
- Of two pairs that contradict each other in setting one camera, the later line is set aside, and
  all the clocks are set again without it. If no move keeps the stretches in order, a line is set
  aside that the lines above it leave no room for, and the reference's first pair counts as above
  them all. Either way, the line is used after all if it agrees with the pairs that are left.
- A correction that changes by more than 5 seconds plus 17 a day, or by more than half an hour, is
  used, with a warning.
- Unaligned cameras are placed by their own clocks, or by each other's if pairs link them.
- Pictures with no camera count as one camera, which can't be in a pair.
- One camera's pictures with the same time are in order of their names from the first digit on, and
  then of their whole names, with numbers compared by value. A name with no digit goes first. Names
  that end in 0000 to 0099 go last if another with that time ends in 9900 to 9999. Between cameras,
  the one with more pictures goes first.

**Clocks that were changed**
- A camera with no changes has one stretch. Stretches that a `by` joins count as one clock, and
  what's said above of setting a camera goes for each clock. A `by` is taken out as far as the next
  change that has none.
- By its clock, a stretch runs from its `after` to the next `before`, or else to just short of the
  next `after`. Frames with the same time count in their usual order, and a picture that a line
  names is where that line says.
- Where a picture's number picks its stretch, the last four digits are counted, 0001 follows 9999,
  and a tie goes to the earlier stretch. With no `before`, a stretch's last picture is the latest
  that fits it. If that one fits another stretch too, counting back starts from the next `after`.
- A change may come before a camera's first picture. Its `by` is still taken out, and the stretch
  that it starts is the camera's first.
- If stretches would overlap or be out of order, one with no chain to the reference's first is moved
  until they just touch, along with all that pairs link to it. The later one moves as far as it
  can, and the earlier moves back by the rest. Each clock that's moved is warned of, even if it only
  went along.
- A clock seems to have been set back if two stills of one stretch and folder have consecutive
  numbers, no other picture there has either, and the second is earlier by over a minute but under a
  day. Pictures with no camera are left out, since no line could name them.

**Reading the files**
- In a pair, a change or a list, folders end at `/` or `\`. A camera or a time that's given with a
  name rules pictures out before a whole path is preferred to the end of another.
- These stop the program with the line's number and exit code 1: a bad row, a line break in a cell
  that the program reads, a pair that doesn't name two dated pictures from two cameras, a change
  that names two cameras, a `by` that leaves `after` earlier than the picture before it, and a
  picture that can't be placed in a stretch.
- A line break in any other cell is accepted, even in the header. Printing then warns once for each
  file, with how many rows run over several lines and where the first begins.
- The list for `--chosen` is UTF-8, with or without a byte-order mark, and any other counts as one
  that can't be read. Case and spaces count in it, but a line of nothing but spaces is blank.
- Naming a picture again on that list changes nothing, and doesn't count as a skipped line. A line
  that fits several pictures is skipped however often it's repeated.

**Browsing and printing**
- A filter hides pictures but doesn't regroup them. Space and `a` leave hidden pictures alone, and
  chosen ones are printed even while they're hidden.
- A group's stars are its best picture's. A lone frame is listed as a picture, and not as a burst.
- A camera's letter has a `?` in a row or a lane that has any of its unaligned pictures.
- With 10 rows or more, the list has room for at least three. The timeline is left out if need be,
  and then the selected picture's files are cut short.
- The count of skipped lines is on the screen whenever no group is open. Only printing says which
  they are, so if all were skipped, something has to be chosen first.
- Printing warns on standard error of unaligned cameras, undated pictures and doubtful pairs. It
  also warns if an undated file is left out that has the name of a picture that's printed, or of a
  further edit of one. Whatever is chosen, it warns of stretches that were moved and of clocks that
  seem to have been set back, as the Cameras box does.
