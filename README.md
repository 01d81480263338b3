# One Shoot, Several Cameras

A full-screen terminal program that puts a season's photographs in the order they happened. It
corrects the cameras' clocks from a few pairs of pictures, keeps companion files together, and
splits the season into events, scenes and bursts. You choose pictures, and it prints their files in
true order. It only reads the listing and the pairs, and never touches a photograph.

    stet build
    tmp/main demo/listing.csv --pairs demo/pairs.csv > chosen.txt

```
Season › Event 1  87 pictures                                          20 chosen
A Canon R5    ▂█▁▁ ▃                        ▁▃▃▃▄               ▃█            ▁▃
B Canon R6    ▂ ▃                            ▃  ▁               ▁▁             ▆
C Fuji X-T5   ▁                              ▁                   ▆           ▃ ▁
D? iPhone        ▂                                        ▁
              ──────────────────────────────┗━━━┛───────────────────────────────
2026-05-02    11:00:00                                                  12:33:17
────────────────────────────────────────────────────────────────────────────────
                    True time    Lasts    Size               Cameras      Stars
○ Scene 1 ▸         11:00:00     6m 30s   27 pictures        A B C D?     ★★★★★
● Scene 2 ▸         11:42:32     6m 16s   20 pictures        A B C        ★★★
○ Scene 3 ▸         12:03:10     0.0s     1 picture          D?
```

| Key | What it does |
|-|-|
| ↑ ↓, Page Up, Page Down, Home, End | Move |
| Enter or →, and Esc or ← | Open a group, and go back |
| Space, `a`, `u` | Choose a row or let it go, do so for every row, and undo |
| `l`, `0` to `5`, `f` | Filter by lens, filter by least stars, and clear the filter |
| `c` | See how each clock was set, and pick the reference camera |
| `p`, `q`, `?` | Print the chosen files and quit, just quit, and list the keys |

It prints a file on each line. With `--csv`, each also has its picture's number, camera and true
time, and companions share a number, which suits a renaming script.

A pause of over 3 hours starts an event, over 5 minutes starts a scene, and over 2 seconds ends a
burst. To change those, pass `--event-pause 6h`, `--scene-pause 90s` or `--burst-pause 500ms`.

## The listing and the pairs
Both are CSV files with a header. In the listing, `lens` and `rating` (-1 to 5) are optional, and
any cell but `file` may be blank. **Give each camera body its own name,** even two of one model.

    file,camera,time,lens,rating
    r5/IMG_0001.CR3,Canon R5,2026-06-13 14:00:00.250,RF 85,
    r5/IMG_0001.xmp,,,,4
    z6/DSC_0001.NEF,Nikon Z6,2026:06:13 15:02:11,,

Each pair is two pictures of the same moment. If a name has been reused, give its folder too, or
add the columns `first_camera` and `second_camera`.

    first,second
    IMG_0001.CR3,DSC_0001.NEF

One pair corrects how far off a clock is, and a second one also corrects its drift in between. A
camera with no chain of pairs to the reference is *unaligned*, and is marked with a `?`.

## What's proved
- Sorting by true time keeps every dated picture, once, and never reorders one camera's own
  pictures, whatever the pairs say.
- The two pictures of a pair get the same time, unless the pair is set aside. A clock refuses a
  pair only if it contradicts one that it has taken.
- A camera keeps the reference's time exactly when a chain of pairs links them.
- Splitting a group covers all of it, and cuts it at every pause that's too long, and nowhere else.
- Choosing some pictures changes no others, and the list for printing has just the chosen
  pictures, once each, in the shoot's order.

## What's only tested
Which files are companions, and which only share a number, is tested on examples and on generated
listings. Also only tested are reading the two files, ordering frames with the same time, passing
the results from each proved step to the next, filtering, the warnings, the screen and the printed
text. test/season.py runs a shuffled season of 100,000 files through the built program, and checks
the order against the one that it was shot in. Indexes and arithmetic are checked at run time.
