# Reviews

## 2027-01-08, at d05b5cb
**No bug found.**

### What was tried
- 3,000 random jobs, with up to seven faces and seven inputs, most with currents. All 2,929 plans passed test/audit.py's checks, which include the fewest fuses. A separate search of every way found no plan for any of the 71 that were refused.
- About 600 roofs built from a known plan, with up to twelve inputs and none to spare. None was refused, and the slowest took 22 s. 10,000 panels on one face took 87 s.
- Figures on and just past their limits, nulls, quotes, repeated fields, a job cut short or doubled, odd shade weights, and names with markup or control characters.
- A diagram path that's the job by a link or another spelling, or is a folder or a pipe. Eight runs saving one diagram at once, the program piped into itself, and a full standard output.
- Not tried: looking at the diagram, since there was nothing to render it with. It was only read by position.

### For the owner to decide
README.md or NOTES.md names each of these gaps, but each could hurt a user.

1. **A slip in a current gives an unsafe sheet, with no warning.** With `isc` 1.39 for 13.9, four strings go on a 20 A input, shown as 6.95 A with no fuses. They really count as 69.5 A. With `max_fuse` 250 for 25, three 13.9 A strings on one input are shown with no fuses, and need 25 A ones. `isc` 13.9 with `max_fuse` 10 is accepted too. The sheet does repeat both figures. Should a `max_fuse` that's below `isc`, or many times it, be rejected?
2. **The search can lay 13% to 27% too much cable on one plain face.**
   - The job has examples/shed.json's panel and temperatures, and an inverter of 160 to 1,049.75 V (strings of 5 to 19), with two inputs of five strings. Its one face has 120 unshaded panels of 1 by 2 m, in six rows of 20, with the first center at (0.5, 1).
   - With the junction box at (0, -1), it gets five strings of 19 and five of 5, and 350 m of cable. Four of 18 and three of 16 fit too, and take 309 m. The program finds those itself if `min_volts` is raised to 448.
   - With the box at (0, -20), it's 730 m against 575 m. The old plan, which can't be built, takes 621 m.
   - This job was chosen to be hard. Of 300 random roofs with a known good plan, just two came out worse than it, by 1% and 10%. Is that good enough?
3. **Saving fuses can mix more inputs than it has to.** This is NOTES.md's open question.
   - The job has strings of just 11 panels, `isc` 13.9, `max_fuse` 25, and three 60 A inputs of three strings. One face has three rows of 11, shaded 0, 15 and 30%. Three more have one row each, shaded 25, 5 and 35%.
   - The strings go two, two and two, with no fuses, and all three inputs mix faces. Keeping S1 and S2 together would also need no fuses, and mix only two. The ticket's order by shade asks for what the program does. Should faces count before shade?

## 2027-01-08, at 1eb3b13
**No bug found.** This review looked where the one above didn't.

### What was tried
- 1,200 random jobs with currents, through both this build and the one from before the ticket (f4f94ca). None got more fuses, or other strings or another comparison. The 877 that saved no fuse got the same tables and diagram byte for byte, and the same 73 were refused. In the other 250, each pool that was divided afresh was in the ticket's order of shade.
- 320 roofs built from a known plan, with up to 30 faces and 12 inputs, and few or none to spare. None was refused. The search for lengths never gave up, on these or on 220 nearly full random roofs. The slowest took 40 s, with three running at once.
- 268 shaded roofs, planned again with other shade weights, a higher `min_volts` and one input fewer. That found a plan over 2% better for seven, and the worst miss was 5%.
- Strings of 1 to 990 panels, a million inputs, and a panel of 0.02 V.
- Looking at two diagrams, drawn by a throwaway renderer in DejaVu Sans. Wires, ends, labels, fuses and tables were all legible, and only the title in 3 below was cut off. No browser was at hand.
- 48 runs stopped by a signal, and a save that hit a limit on file size. Each left the earlier diagram whole, and no stray file or process.
- A job with a byte order mark or exponents, or from a pipe. Options before the files, swapped files, a hard link to the job, an empty environment, and other Python modules in the folder and on PYTHONPATH.

### For the owner to decide
README.md or NOTES.md names each of these gaps. The three above are still open too.

1. **A lost minus sign gives strings that overload the inverter, with no warning.** Take examples/house.json's equipment with `voc` 48, and one face of 24 unshaded panels in two rows. With `coldest` 12 for -12, it gets two strings of 12, shown at 596.22 V. At -12 °C they give 633.55 V, on a 600 V inverter. The column's heading does say "12.0 °C". Should a `coldest` well above freezing get a line of warning?
2. **Two small faces can make every input mix faces, where one input would do.**
   - The job has examples/shed.json's panel and temperatures, and an inverter of 195.8 to 664 V (strings of 6 to 12), with three inputs of two strings. Its faces have 20, 20, 7 and 7 panels of 1 by 2 m, in rows of four, with the first center at (0.5, 1) and the junction box at (0, -1). The large faces' left columns are shaded 30%.
   - Each large face gets a string of 8 and one of 12, so all three inputs mix faces, and the sheet says so. Strings of 10, as in the old plan, would mix only the small faces' input.
   - The comparison shows just the gain: 130 m and a penalty of 180, against 138 m and 900. Nothing counts the loss from mixing the two main faces, which may point opposite ways. Should the faces that can be kept apart stay apart?
3. **A long title in capitals can run off the sheet.** Give examples/shed.json the title `MOHAMMED & WANDA HOWARD, 1400 NORTH MEADOWOOD COMMONS, WOODMONT`. In DejaVu Sans, a usual stand-in where there's no Helvetica or Arial, it ends at 1,414 pixels on a sheet of 1,328, and loses "MONT". The title was chosen for its wide letters, and those two narrower fonts weren't tried.
