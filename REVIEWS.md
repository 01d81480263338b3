# Reviews

## 2027-01-09, of commit fafabb8
**Tried,** all on the built program: odd names, times, separators and line endings in each input,
reused numbers, zones, changed clocks, a link, a pipe, and printing a list and starting from it.
About 48,000 random shoots with changes and wrong pairs kept each camera's order and rule 8, and
printed the same when the rows were shuffled and the choice came from a list. 9,000 random keys,
with resizing down to one cell, caused no panic. 100,000 files with 1,000 pairs, or with 495
changes, took under 5 seconds. I found no bug in `--chosen`.

Listings here have the header `file,camera,time`.

### Bugs
**1. A movie in UTC moves stills by hours, or is out of place, with no warning.** It happens if the
movie has another file, such as a drone's subtitles, or isn't an MP4 or a MOV.

    IMG_0001.JPG,A,2026-06-13 09:00:00+02:00
    IMG_0002.CR3,A,2026-06-13 14:00:00
    clip.M4V,A,2026-06-13 12:10:00Z
    IMG_0003.CR3,A,2026-06-13 14:20:00

- Run with `--csv`, and press `a` and `p`.
- Right: that order, with the last three at 14:00, 14:10 and 14:20, as it prints for clip.MP4.
  NOTES.md moves a file with no zone as the *still* pictures around it are moved, and SPEC.md says
  that a camera's own pictures are never reordered.
- Seen: clip.M4V comes before IMG_0002.CR3, and the raw files are at 16:00 and 16:20. All are
  `aligned`, and there's no warning. If a camera's earliest file is such a movie, its stills are put
  in UTC even where they give their own zone.

And with an MP4:

    DJI_0001.JPG,Drone,2026-06-13 14:00:00
    DJI_0002.MP4,Drone,2026-06-13 12:10:00Z
    DJI_0002.SRT,,
    DJI_0003.JPG,Drone,2026-06-13 14:20:00

- Right: a warning that the zone of 1 picture is a guess, as is given without the SRT's row.
  README.md promises it for "a movie in UTC among stills with no zone".
- Seen: the movie is printed first, with no warning. An undated LRF does the same. If the LRF is
  dated, or the movie is an M4V, MTS, AVI or MXF, the only warning is a false one, that the clock
  seems to have been set back.

**2. Some raw files are printed without their sidecars, with no warning.**

    L_0001.MOS,Leaf,2026-06-13 14:00:00
    L_0001.MOS.xmp,,

- Press Space on Event 1, and `p`.
- Right: both files, as for a CR3. SPEC.md says that a raw file and its companions always stay
  together, and README.md keeps files apart only if their names differ by more than extensions.
  NOTES.md says that only known extensions count, but no page says which those are.
- Seen: only L_0001.MOS is printed. The sidecar is left under Undated, and the warning about a
  missing companion isn't given, so renaming would part the picture from its edits. It's the same
  for DCR, for AVI, and for the ORI that an Olympus writes beside its ORF.

### For the owner to decide
README.md or NOTES.md allows each of these, but each could hurt. I saw them all, and there's no
warning unless I say so.

**Clocks**
1. **A flat battery after 5,000 frames.** IMG_0001 to 6000 are in May, 6001 to 6010 in the year
   2000, and the rest in June. The changes are `IMG_6000.CR3,IMG_6001.CR3,` and `,IMG_6011.CR3,`,
   which is all that README.md asks for. The first 1,000 pictures are printed after 6010, dated
   2052. The warnings only say that two stretches were moved. Giving `before` on the second line too
   puts them right. Should it be needed there?
2. **A change in the reference with no `by`, and no pair after it.** A and B are paired in March,
   and then A goes on an hour. In April, B's 14:10 is printed before A's 15:00, which was taken ten
   minutes earlier. Both are `aligned`. Should that stretch be warned of?
3. **A true pair is set aside.** B is paired in May, gains 90 seconds by July, and is put on an hour
   between two frames that are a minute apart, with no `by`. A true pair just after that
   "contradicts the others", and B's later pictures stay an hour out, marked as unaligned. She's
   warned, but is sent to look for a wrong pair where there's none.
4. **The guess by numbers, in an hour that came twice.** IMG_0413-2.jpg is put an hour before its
   own raw file, and a Panasonic's P1010001 an hour early, before the P1000999 that it followed.
   IMG_0413-Edit.tif stops the program, with a message.
5. **A movie in UTC that gives no zone,** among stills that give +02:00, is two hours early.
6. **A clock that went back and isn't listed** reorders its camera's pictures. That isn't noticed
   if one frame at the change was deleted, or after a flat battery.
7. **A frame with no fraction of a second** goes before an earlier one at .100, even if its own
   JPEG says .600.

**Names in a list or a pair**

8. **A reused name that's also a whole path.** With IMG_1.JPG and june/IMG_1.JPG, the name alone
   means the first. A client's list then chooses the wrong picture, and a pair put a camera out by
   six weeks.
9. **A deleted picture's path that ends another's.** 100CANON/IMG_0001.CR3 on a printed list then
   chooses card2/100CANON/IMG_0001.CR3, and isn't skipped.
10. **A path that's listed for two pictures** is skipped, with a warning, even on a printed list.
    That's the open question in NOTES.md.
11. **The list can't come on standard input.** Piping one run into another's `--chosen /dev/stdin`
    ends with "can't use the terminal", and the first run's choice is gone. `<(…)` works.

**Companions**

12. **A file that names another picture's format.** IMG_0001.HEIC.xmp joins a Canon's IMG_0001.CR3
    in its folder, even if the only HEIC is listed elsewhere. An undated IMG_0001.CR3.jpg likewise
    joins a phone's HEIC, and not the CR3 in another folder. A stray sidecar's rating wins, so
    with -1 a filter hides a picture that has five stars. Rule 1 could be read against both.
13. **A sidecar with a corrected time.** b/IMG_1.CR3.xmp leaves the b/IMG_1.CR3 beside it for
    another camera's a/IMG_1.CR3, if it gives that one's time. Two bodies whose counters were reset
    for one shoot could meet this.
14. **darktable's second edit, once it's exported.** If IMG_1_01.jpg is listed anywhere, then
    IMG_1.CR3 is printed without IMG_1_01.CR3.xmp. She's only warned if she chose that JPEG too.
15. **A raw file and a JPEG in one folder stay apart** if they're 3 seconds apart, or from R5 and
    r5. Printing one doesn't mention the other. Two pictures with one name and camera are one if
    the clock had restarted and gave both the same time.

## 2027-01-09, a second review, of commit e82b4b8
The code hasn't changed since the review above, so its bugs and gaps stand, and aren't repeated.

**Tried,** all on the built program with made-up data: ties, repeated rows and options, ratings that
disagree, files cut short or replaced, a full disk, signals, the mouse, escape codes in cells, and
the boxes on small screens. 3,000 random journeys through zones, with five mixes of companions, came
out exactly as shot. 3,000 shoots with true pairs in loops and drifting clocks set no pair aside,
though one was warned of a jump of 16 seconds. 50,000 warnings all reached a slow pipe and a slow
terminal. Keys keep up with 100,000 files. 50,000 thumbnails with one name take about 30 seconds.

Listings have the header `file,camera,time`, and the keys are `a` and `p`.

### Bugs
**1. One Live Photo silences the warning for all of a camera's movies in UTC.** This phone is in
London, so its winter times agree with UTC, and its summer ones don't.

    IMG_0001.JPG,Phone,2026-03-01 10:00:00
    IMG_0001.MOV,Phone,2026-03-01 10:00:00Z
    IMG_0002.JPG,Phone,2026-06-13 14:00:00
    IMG_0003.MOV,Phone,2026-06-13 13:10:00Z
    IMG_0004.JPG,Phone,2026-06-13 14:20:00

- Right: a warning that the zone of 1 picture is a guess, as is given without IMG_0001.MOV's row. No
  still gives a zone, and README.md promises it for "a movie in UTC among stills with no zone".
- Seen: IMG_0003.MOV is printed before IMG_0002.JPG, an hour early, with no warning. Unlike in bug 1
  above, it's a plain MOV with no other file.

**2. One camera's frames in the same second are out of order if their names start differently.**
An iPhone calls an edit IMG_E0411, and a Canon calls a movie MVI_0410.

    IMG_0411.HEIC,A,2026-06-13 14:00:00
    IMG_E0411.HEIC,A,2026-06-13 14:00:00
    IMG_0412.HEIC,A,2026-06-13 14:00:00

- Right: IMG_0412 last. NOTES.md says that one camera's pictures with the same time are in order of
  their numbers, and that a number is the digits that end a name.
- Seen: IMG_0411, IMG_0412, IMG_E0411, with no warning. Likewise IMG_0411.JPG is printed before
  MVI_0410.MOV, and a frame renamed kiss_0412.CR3 after IMG_0413.CR3.

**3. One wrong pair makes a large season take over two minutes to open.** Cameras A to F each take
100 frames, 200 seconds apart, at each of 100 shoots, 3 days apart. They're A_0000.CR3 to A_9999.CR3
and so on. B to F have a change with no `by` at the first frame of every shoot but the first, and a
pair with A at frames 10 and 90 of each. That's 60,000 files, 495 changes and 1,000 true pairs. The
first line of the pairs is the wrong one, `A_9950.CR3,B_0050.CR3`.

- Right: a few seconds. It takes 1.7 without that line, and 2.3 with it last.
- Seen: 138 seconds before the first screen. With four cameras it's 24 seconds, and with four
  cameras and 30 shoots it's under one, so only a very busy studio would meet this.

### For the owner to decide
No page rules these out, but each could hurt. I saw them all, and there's no warning unless I say so.

1. **An option that's given twice drops the first file.** `--chosen mine.txt --chosen client.txt`
   chooses only the client's, and doesn't say so. `--pairs` and `--changes` do the same. That's usual
   for a command, but rules 4, 9 and 11 could be read against it. Should it be refused?
2. **A file that's listed again with no time is a second picture.** Add `a/IMG_1.CR3,,,5` to give a
   dated raw file a rating, and `a` prints it twice, under two numbers. Its bare sidecar then joins
   neither. With the filter at 5 stars, the raw file is printed without its JPEG. The only warning
   is that the list ends with undated pictures.
3. **A rating of 0 hides five stars.** A raw file's 0 wins over its JPEG's 5, and IMG_1.CR3.dop's 0
   over IMG_1.xmp's 5. So `5`, `a` and `p` leave those pictures out. Cameras write 0 for unrated.
4. **An export's zone moves its raw file.** Two raw files with no zone are at 14:00 and 14:10. If an
   editor stamped their JPEGs +01:00 and +02:00, the first is printed last, at 15:00. If their
   numbers are consecutive, she's told that the clock was set back. With two such JPEGs of one raw
   file, it stays with whichever is listed first, and the other is a picture an hour away.
5. **An edit of the picture named as `before` lands after the change.** IMG_0412-Edit.tif has
   IMG_0412.CR3's time. With `IMG_0412.CR3,IMG_0413.CR3,-1h` it's an hour late. After a flat battery
   it's dated 2052, and the warning only says that a stretch was moved.
6. **A misspelled optional column is ignored.** With `moved by` for `by`, the reference's later
   pictures stay an hour out, and are `aligned`.
7. **An unaligned stretch can move the reference.** B's clock is a year fast until it's put right,
   and B is then paired with a later stretch of the reference. Both true stretches are moved on by
   322 days, and stay `aligned`, while the wrong one stays put. She's told that they were moved.
8. **A wrong pair near the top gets the true ones blamed.** In bug 3, 199 true pairs "contradict the
   others", and 99 stretches are moved. Of 299 warnings, none gives the wrong pair's line, and just
   one gives its time.
