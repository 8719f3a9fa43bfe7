# Notes

## What must always hold
1. A darker pixel never ends up brighter than one that was lighter in the same frame.
2. Each corrected frame's histogram matches its target, count for count. The target is the blend,
   except that black pixels keep their levels, and no other pixel goes below the brightest of them.
3. No frame, even a bad one, is affected by a frame on the other side of a marked or detected cut.
4. Of two pixels with the same level, the one in darker surroundings never ends up brighter.
5. Footage that doesn't flicker comes out as it went in, if its histogram holds still.
6. The scan is never changed, and a run that fails or is stopped by Ctrl-C, SIGTERM or SIGHUP leaves
   no partly written output file, even a hidden one.
7. However long the film is, memory holds no more than one frame's size, two histograms for each
   step of the radius, and tables of counts: 16 MB, and 12 MB for each core that works (4 MB at up
   to 10 bits). Above 10 bits, output to a file may take another 4 MB, and output to a stream
   another 24 MB, and 8 MB for each core that works. A histogram takes 4 bytes a level, and 512
   more. Only the marks and the report grow with the film, by about 40 bytes for each cut, listed
   correction, or line or mark in a `--cuts` file, however long a range is. A mark that's given as
   an option may take about 800.
8. Dithering draws no pattern: pixels that tie in both level and surroundings share their levels
   with no streaks, bands or hatching. Take the darker and lighter halves of a rectangle of them, at
   least 128×128. At each offset of up to 8 pixels each way, at most 60% of the pairs are in the
   same half, and each 32×32 block has from 40% to 60% of either.
9. The same scan and options always give the same frames, on any number of cores.
10. A run that exits with 0 puts nothing but corrected frames in the film.
11. Whatever picture a bad frame holds, every other frame and every cut comes out the same.
12. A held frame comes out byte for byte as it went in.
13. A black pixel, which is one at or below the `--black` level, comes out exactly as it went in.
14. The cuts are the same with any black level as with none.
15. A run that fails or is stopped by Ctrl-C, SIGTERM or SIGHUP leaves an output file as it was, or
    else says "OUT was replaced".
16. Every mark in every list counts, and no list is ever changed.
17. No run removes the hidden file of one that's still going, or any file but OUT's hidden ones.

## Other rules
- A film is one file of frames with no headers, of 8 to 16 bits a pixel. A folder of frames has to
  be joined first.
- Distributions are blended rank by rank: the k-th darkest pixel gets the weighted mean level of the
  k-th darkest pixels nearby.
- A cut is a change in the coarse layout of light and dark, or a leap in brightness alone, by
  default from a quarter of the range. A frame that so becomes a scene of its own isn't corrected.
- A bad frame weighs nothing in any target, even its own, and distances still count it. If its scene
  has only bad frames within its radius, it comes out as it went in. Unless it's held, it's then
  listed as not repaired, even with `--top 0`, with one line for each run, even across a cut.
- No cut is detected at a bad frame. Any other is compared with the latest earlier one that isn't
  bad, unless a marked cut separates them, and a cut that's found falls at the later of the two.
- A held frame counts as usual in detection and in other frames' targets, unless it's also bad.
- No cut is detected at a joined frame, but a marked one stands. Joining frame 0 or a bad frame does
  nothing.
- Marks from options and from all lists add up, in any order, and may overlap. A range includes both
  ends, and has only digits and a hyphen. In a list, `bad`, `hold` and `join` are in lower case,
  and a range with no such word is refused.
- Black pixels count as usual in the ranking and in every blend. A pixel that isn't black may be
  corrected to the black level or below it, as far as rule 2 allows.
- A bad frame keeps its black pixels too. That doesn't list it as not repaired, even if it's black
  all over.
- A black level that isn't a whole number from 0 to the depth's highest exits with 2 before a frame
  is written, with a message that names `--black`.
- A correction's size is the mean change that was really made, over all of a frame's pixels, black
  ones included.
- The spec's "one frame and a few histograms" is a limit, with rule 7's numbers, and not a method.
- A radius of up to 65,535 is allowed. Histograms are held for the whole radius, even across cuts.
- A tie's grain depends on its size and its rank in the frame, and not on the frame's number. So it
  moves from frame to frame, unless those stay exactly the same.
- At a frame's edge, the surroundings repeat the nearest pixel.
- A blended level is rounded to the nearest, with halves going up.
- Near a cut or an end of the film, the blend uses the frames that are left, with their usual
  weights. So a fade is flattened at a scene's ends, unless they're held. A scene of one frame isn't
  changed.
- A cut that's marked at frame 0 does nothing. A cut that's both marked and detected is reported as
  marked.
- A malformed or backward range, or any mark that reaches past the last frame, exits with 2 before a
  frame is written. In a list, the first two are reported by their line's number, and by its path
  too if `--cuts` is given more than once.
- Each list is read on its own, each time that it's given. Any other option that takes one value
  keeps its last.
- Lines in a list of cuts end in LF, CR LF or CR, and a UTF-8 byte order mark is ignored.
- Of equal corrections, the earlier frame is listed first. Unchanged frames aren't listed.
- An empty scan is refused, and so is one with a partial frame or a level too high for its depth,
  even in a bad or held frame.
- A frame that changes in any way between its readings is refused. If the output is a stream, the
  top of that frame may have been sent already.
- A scan whose size or time of modification has changed, even by `touch`, is refused once its last
  frame is corrected. A stream may have had every frame by then. If another file is renamed over the
  scan, the run goes on with the one that it opened.
- A run is refused if OUT, standard output or standard error leads to the scan, or to a list of cuts
  that's a regular file. For standard error it exits with 2 and prints nothing, unless the command
  line itself is wrong, which is reported before the scan is known. Any other OUT is replaced.
- As a run begins to save, it removes the hidden files of all dead runs to the same file, by any
  name or link. It goes on without a word if it can't, as when it may not list the folder.
- An input whose real name ends in `.saving~` is refused, unless OUT is `-`.
- The report goes to standard error whenever OUT is where standard output goes, by any name. If
  standard error goes there too, it's left out, unless that's a terminal. A socket or another device
  counts as a file or a pipe. A run that fails prints its message wherever standard error goes.
- If the report can't be printed on standard output, the run exits with 3, or ends by SIGPIPE if its
  reader has gone. On standard error, such a failure is ignored.
- A run that a signal stops ends by that signal. If it was saving a file, it first says so, and has
  30 seconds to clean up. It doesn't wait for a flush to end.
- After OUT is replaced, a signal still ends the run, and may cut the report short. The run then
  doesn't say that it was stopped.
- "OUT was replaced" comes before any other message. It's said even if OUT is new, but never of a
  stream, or for a signal in the last instant, once the report is out and the run is exiting.
