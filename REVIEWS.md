# Reviews

## 2027-01-08, at 7516822
A second review of the same code, which looked where the one below didn't. One small bug was found.
It gives no wrong pixel and loses no data. The first case for the owner matters more to a viewer.

### Bugs
**1. Output to a stream can take more memory than rule 7 allows.** This makes a grainy, flickering
8-bit scan that's been widened to 16 bits. It takes a minute, and 1.3 GB of disk.

    python3 - > scan <<'END'
    import math, random, sys
    picture = bytes(int(120 + 70 * math.sin(x / 230) * math.cos(y / 220))
                    for y in range(1556) for x in range(2048))
    for _ in range(200):
        gain, frame = random.uniform(0.8, 1.2), bytearray(2 * len(picture))
        grainy = zip(picture, random.randbytes(len(picture)))
        frame[::2] = frame[1::2] = bytes(int(v * gain) + grain % 16 for v, grain in grainy)
        sys.stdout.buffer.write(frame)
    END
    env time -f %MkB taskset -c 0 \
      ./steady scan - --width 2048 --height 1556 --depth 16 -r 15 > /dev/null

- Right: at most 41.6 MB, by rule 7 of NOTES.md. That's 6.1 for a frame, 7.5 for 30 histograms, 16
  for tables and 12 for the one core. Counting the writer as a second core would allow 53.6.
- Seen: 56 to 57 MB, four times out of four. On four cores it took 79 to 80 MB, against 77.6. On one
  core, it kept within the limit to a file, and at the default radius. The excess is small, so the
  rule's numbers may be what should change.

### For the owner to decide
Each of these was seen, and may be deliberate.
1. **A subtitle that appears within a shot puts bright blotches in the frames before it.** The shot
   was 320×240 with no flicker and no level above about 137, and had text at 235 from frame 8 on. In
   frame 7, the picture's highlights became hard-edged patches of up to 181, and in frame 8 the text
   sank to about 190. No cut is found. With flicker added, the frames with blotches weren't among
   the ten listed, since the list goes by the mean. A blot of dirt on one frame likewise leaves
   faint dark spots in its neighbors. In small, at `-r 1`, the frame 40 50 60 70 becomes 40 50 60
   110 if it follows its like and comes before 40 50 60 230. This follows from blending by rank, and
   a `--cut` where the text appears cures it, but README.md doesn't warn of it.
2. **A signal during the last sync doesn't save the old OUT.** OUT is replaced, whole, and the usual
   report is printed. The run then ends by the signal, without saying that it was stopped, so a
   script would take it for one that left OUT alone. Of 300 short runs that got SIGINT at a random
   time, 24 ended so. To repeat it, put `strace -f -e inject=fdatasync:signal=TERM` before a run on
   a tiny scan. Likewise, if OUT's folder can't be synced, the run exits with 3 and "can't write the
   output", though OUT has been replaced.
3. **Mild flicker that's uneven across a plain picture is taken for cuts.** A sky whose exposure
   varied by up to 8%, and by up to 4% more toward each edge, had three false cuts in 24 frames.
   They're reported, and a picture with detail had none. README.md only warns of "very strong
   flicker".
4. **A run that can't start its threads exits with 102,** which README.md doesn't list. It says
   "Memory", and leaves its hidden file, as a crash does. `ulimit -n 16` shows it on four cores.

### What else was tried, with nothing found
- 366 random films on 1, 3, 7, 8 and 64 workers, and under valgrind, which has no AVX-512. Frames
  and reports all agreed.
- Injected failures of reading, writing, reserving, syncing and renaming, such as a full disk or a
  quota, to a file, a link and a stream. No run exited with 0 and a wrong film, and none of those
  left a hidden file. Each of those calls stalled for 40 s or more, and SIGTERM during a stall.
- A scan that isn't in the cache, a pipe that doesn't block, and named pipes for OUT and the list of
  cuts whose other ends come 70 s late.
- OUT spelled with `..`, `/.` or a linked folder so as to reach the scan. Reels appended through
  each name for standard output. OUT's mode, owner and attributes. Options before the files, and
  numbers such as `1,000` and `0x2`.
- Time on eleven kinds of odd picture at 2048×1556. Memory on a film of 150,000 frames, which levels
  off, and on a million cuts.
- Dithering at shares from 0.5% to 97%, by eye, and a picture that weaves by up to 4 pixels. A
  16-bit scan with its bytes swapped, or with no `--depth`, came out unchanged, with a cut reported
  at every frame.

## 2027-01-08, at 4c55ea5
Two small bugs were found. Neither gives a wrong pixel or loses data.

### Bugs
**1. A killed run's hidden file stays after later runs, if two runs to that OUT overlapped.**

    truncate -s 60000000 scan; printf ab > tiny; mkdir d
    ./steady scan d/out --width 25 --height 24 --depth 16 & sleep 0.3
    ./steady scan d/out --width 25 --height 24 --depth 16 & sleep 0.3
    kill -9 $!; wait
    ./steady tiny d/out --width 2 --height 1; ls -As d

- Right: `d` holds only `out`. README.md says that after a kill, the hidden file "stays until the
  next run to that OUT".
- Seen, three times out of three: `d` also holds `.out.….saving~`, which takes the whole film's room
  on the disk. It was still there after one more run, and no run mentions it. Someone who starts a
  job twice by mistake, and kills the second, would meet this.

**2. A listed correction takes about 100 bytes of memory, and not about 40.**

    head -c 1000000 /dev/urandom > scan
    ./steady scan out --width 1 --height 1 --cut-threshold 100 --top 1000000 > report

- Right: at most about 72 MB on four cores. Rule 7 of NOTES.md allows 32 MB, and about 40 bytes for
  each of the report's 995,000 lines.
- Seen: a peak of 104 MB, against no more than 13 MB with `--top 0`. It only passes the limit on a
  film of some hours with every correction listed, so the rule's number may be what should change.

### For the owner to decide
Each of these was seen. All exit with 0, and may be deliberate.
1. **A second `--cuts` silently replaces the first,** though marks add up everywhere else. Take
   one-pixel frames 10 10 60 60 at `-r 1`, with `2` in file a and `hold 0` in file b.
   `--cuts a --cuts b` gives 10 23 48 60, blended across the cut that a marks. README.md doesn't say
   that the option can be repeated, or what happens if it is. Should it add up, or be refused?
2. **A missed cut mixes two shots.** Two with the same layout and means of 80 and 140 were taken as
   one scene, and the frames beside the cut moved by 25 levels. README.md warns of that. It doesn't
   warn that too high a `--depth` hides even plain cuts: one that's found in a 10-bit scan at
   `--depth 10` was missed at `--depth 16`, and frames moved by 166 levels of 1,023.
3. **`--black` can flatten shadows,** which is the open question in NOTES.md. Between two frames of
   2 3 4 5 at `-r 1`, the frame 9 12 14 16 becomes 6 8 9 11, but 9 9 9 11 with `--black 9`.
4. **A bad frame with no picture isn't listed as not repaired.** One that's white all over comes out
   as grain of 158 levels, and is listed as an ordinary correction. One that's black all over stays
   black under `--black`, as the ticket asks, and the report says just "no frame was changed".
5. **A bad frame that begins a scene is repaired from the scene before,** as README.md warns.
   40 40 200 180 180 with `--bad 2` gives 40 40 40 180 180.
6. **A fade is flattened at a scene's ends** unless they're held, as README.md warns. One from 120
   to 0 comes out from 103 to 17, so it never reaches black.

### What else was tried, with nothing found
- About 6,000 random films, against a separate model in C that sorts. They had every depth, frames
  from 1×1 to 4096×3112 and 65,535 wide or high, and flat, clipped, two-level and grainy pictures,
  with drawn radii, marks and black levels. Every pixel and correction matched, given the reported
  cuts. Files and streams agreed on 1, 2 and 4 cores, and `--black` changed no cut.
- Two frames of 65535×65535, whose histograms came out exact in 35 s. Rule 7 on 54 films of odd
  pictures, and rule 8 at seven sizes. Cuts between dark shots, title cards and leader, and a pan.
- Odd values of `--black` and the marks, a list of cuts in UTF-16 or from a pipe, and file names
  that are very long or aren't UTF-8.
- OUT as a hard link to the scan, a dangling or looping link, a descriptor or a full device. Closed
  standard streams, a limit on file size, and pipes that stall for two minutes.
- Signals early, late, several at once and under `nohup`, and a suspended run. Two runs at once, a
  scan cut short during a run, and a hidden file deleted during one.

### What's called proved
Three slips were made in a copy, and `stet prove` still passed for each function that had one. The
committed code has none of them, but README.md called too much proved:
- `Draft.save` syncs before it fills the file, and not after.
- `Film.plan` gives `blacks.keep` the frame's own histogram as its blend, so that `--black` would
  turn off all correction.
- `Schedule.add_written` keeps an entry for every finished frame, so that memory grows with the film.
