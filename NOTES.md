# Notes

## What must always hold
1. A darker pixel never ends up brighter than one that was lighter in the same frame.
2. Each corrected frame's histogram matches its target, count for count. The target is the blend,
   except that black pixels keep their levels, and no other pixel goes below the brightest of them.
3. No frame, even a bad one, is affected by a frame on the other side of a marked or detected cut.
4. Of two pixels with the same level, the one in darker surroundings never ends up brighter.
5. Footage that doesn't flicker comes out as it went in, if its histogram holds still.
6. A run loses nothing of the user's. The scan and the lists of marks are never changed, and every
   mark in every list counts. A run that fails or is stopped by Ctrl-C, SIGTERM or SIGHUP leaves an
   output file as it was, or else says "OUT was replaced", and leaves no partly written one, even
   hidden. No run removes the hidden file of one that's still going, or any file but OUT's hidden
   ones.
7. The spec's "one frame and a few histograms" is a limit, and not a method. However long the film
   is, memory holds no more than one frame's size, two histograms for each step of the radius, and
   tables of counts: 16 MB, and 12 MB for each core that works (4 MB at up to 10 bits). Above 10
   bits, output to a file may take another 4 MB, and output to a stream another 24 MB, and 8 MB for
   each core that works. A histogram takes 4 bytes a level, and 512 more. Only the marks and the
   report grow with the film, by about 40 bytes for each cut, listed correction, or line or mark in
   a `--cuts` file, however long a range is. A mark that's given as an option may take about 800.
8. Dithering draws no pattern: pixels that tie in both level and surroundings share their levels
   with no streaks, bands or hatching. Take the darker and lighter halves of a rectangle of them, at
   least 128×128. At each offset of up to 8 pixels each way, at most 60% of the pairs are in the
   same half, and each 32×32 block has from 40% to 60% of either.
9. The same scan and options always give the same frames, on any number of cores.
10. A run that exits with 0 puts nothing but corrected frames in the film.
11. Whatever picture a bad frame holds, every other frame and every cut comes out the same.
12. A held frame comes out byte for byte as it went in.
13. A black pixel, which is one at or below the `--black` level, comes out exactly as it went in,
    and no black level changes a cut.

## Other rules
These are the ones that neither SPEC.md nor README.md gives.

### Frames
- At a frame's edge, the surroundings repeat the nearest pixel.
- A tie's grain depends on its size and its rank in the frame, and not on the frame's number. So it
  moves from frame to frame, unless those stay exactly the same.
- A pixel that isn't black may be corrected to the black level or below it, as far as rule 2 allows.

### Marks and options
- A bad frame still counts in the distance between two others. A held frame counts in detection,
  unless it's also bad.
- It does nothing to mark a cut at frame 0, or to join frame 0 or a bad frame.
- A range has only digits and a hyphen. In a list, `bad`, `hold` and `join` are in lower case, and a
  range with no such word is refused.
- Each list is read on its own, each time that it's given. Its lines end in LF, CR LF or CR, and a
  UTF-8 byte order mark is ignored.
- An option that takes one value keeps its last.

### The report
- A cut that's both marked and detected is reported as marked.
- Frames that aren't repaired are listed even with `--top 0`, with one line for each run, even
  across a cut. Keeping its black pixels doesn't list a bad frame, even if it's black all over.
- Of equal corrections, the earlier frame is listed first. Unchanged frames aren't listed.
- The report goes to standard error whenever OUT is where standard output goes, by any name. It's
  left out if standard error leads to that same socket or device, as for a file, but not on a
  terminal.
- If the report can't be printed on standard output, the run exits with 3. If its reader has gone,
  it ends by SIGPIPE instead, unless that's ignored or OUT is a file that's written in place, as
  through /dev/fd/3. On standard error, such a failure is ignored.

### Refusals
- A wrong black level's message names `--black`. A malformed or backward line in a list is reported
  by its number, and by its list's path too if `--cuts` is given more than once.
- An empty scan is refused, and so is one with a partial frame or a level too high for its depth,
  even in a bad or held frame.
- A frame that changes in any way between its readings is refused. If the output is a stream, the
  top of that frame may have been sent already.
- A scan whose size or time of modification has changed, even by `touch`, is refused once its last
  frame is corrected. A stream may have had every frame by then. If another file is renamed over the
  scan, the run goes on with the one that it opened.
- A run is refused if OUT, standard output or standard error leads to the scan, or to a list of cuts
  that's a regular file. For standard error it exits with 2 and prints nothing, unless the command
  line itself is wrong, which is reported before the scan is known.
- An input whose real name ends in `.saving~` is refused, unless OUT is `-`.

### Saving and stopping
- Dead runs' hidden files are removed as a run begins to save, whichever name or link they had for
  OUT. It goes on without a word if it can't remove them, as when it may not list the folder.
- A run that a signal stops ends by that signal. If it was saving a file, it first says so, and has
  30 seconds to clean up. It doesn't wait for a flush to end.
- After OUT is replaced, a signal still ends the run, and may cut the report short. The run then
  doesn't say that it was stopped, unless printing the report fails as well.
- "OUT was replaced" comes before any other message. It's said even if OUT is new, but never of a
  stream, or for a signal in the last instant, once the report is out and the run is exiting.
