# Reviews

The owner has since settled the questions in the first two reviews. README.md and NOTES.md say what
holds today.

## 2027-01-08, of commit 96125ec

**No bug found.**

What I tried, on the built program:

- 6,000 random scripts against a separate model of the protocol, positions, loops, audits and `near`,
  with every fault, crashes, 32-bit lengths, and names such as `a:1`, `sync`, `-` and `قاعة`. Every line
  matched. 87 runs were only compared in part, since `--messages` prints two retractions of one link alike.
- Empty scripts, byte-order marks, stray line breaks, bad UTF-8, every control and format character in a
  name, the edges of numbers and ids, a linked file, pipes, and output to a full disk.
- A chain of 1,000,000 links (7 s, 1.2 GB), 200,000 groups, 200,000 links between two scans, 100,000
  retractions at 90% loss, and 200 laptops. The slowest was an audit of two corridors of 5,000 scans with
  one wrong link, which took 11 s and printed 348 MB of loops.

### For the owner to decide

Each of these could hurt a user, but is documented or could be wanted. In the inputs, `;` separates
lines, and each script starts with `laptops a b`.

1. **A link that's entered twice clears itself.** With
   `link a x y 5930 0 0 0; link a x y 5930 0 0 0; link a x z 2000 0 0 0; link a z y 3390 0 0 0`, where
   5930 should be 5390, the audit clears both copies, and says to measure only the two good links.
   README.md warns of several wrong links, but here one mistake was pasted twice. Should an exact copy
   count as a check?
2. **A refused retraction is never tried again.** After `link a x y 1000 0 0 0; retract b a:1; sync`,
   both laptops still join x and y. The refusal is one line among the events, and the final report
   doesn't mention it. Should it?
3. **A contact that leaves entries behind doesn't say so.** With 20 links on a, and then
   `faults loss 25; meet a b`, b gave up without them all for 10 of 1,000 seeds. The line that's printed
   has the same form as after a full swap.
4. **A few characters that show nothing are allowed in names.** With
   `link a door hall 1000 0 0 0; link a door hall? 9000 0 0 0`, where `?` is U+2800 (the blank braille
   cell), U+FFF9 or U+13430 (format controls), there are two halls and no loop. NOTES.md rules out
   invisible characters, but Unicode doesn't list these as ignorable. Arabic's stretching mark, U+0640,
   is likelier to be typed, and also makes a second scan. Should they be refused?
5. **`near` is silent about other groups.** This is already NOTES.md's open question.

I also tried these gaps, which NOTES.md has as settled. They behave as it says.

- After `link a x y 1000 0 0 0; retract a a:1; meet a b for 5 lose 3`, b joins x and y by the retracted link.
- Links from x to y of 1000, 1008 and 992 mm are all cleared at a tolerance of 10 mm, though two are 16 mm
  apart.

## 2027-01-08, of commit 397a250

**No bug found.** This review looked where the one above didn't, and that one's questions still stand.

What I tried, on the built program:

- 600 surveys built from known positions, with a fifth of their links wrong, worked through audit by
  audit as README.md says. Each one that got rid of its wrong links ended with exactly the known
  positions, but see question 1. Names mixed both encodings of accents, hieroglyphs and text that looks
  like the output.
- 1,500 scripts from `invent`. Their ids, remarks and retractions match. After their last `sync`, the
  radio's seed doesn't change the report, and `--messages` only adds lines.
- About 40 odd command lines, and README.md's examples of a report, a first audit and `near`.
- examples/tomb.survey cut at every byte, given twice, in UTF-16, and its output piped back in. Also a
  script that's sent a byte at a time, and a file that's replaced during a run.
- 100,000 links with every message delayed or repeated, 50,000 `lose` options, 10,000 laptops, a `near`
  for each of 2,000 scans, tasks of 499 sizes, a noisy grid of 40,000 scans, and names of 100,000
  characters. Each took about 6 s or less. `invent --scans 30000 --laptops 5` took 25 s to play, which is
  the cost of links times contacts that README.md gives.

### For the owner to decide

The inputs are written as above.

1. **An audit can ask for the same good link every day.** In
   `link a door hall 1000 0 0 0; link a door hall 1500 0 0 0; link a hall well 1000 0 0 0; link a door well 7000 0 0 0; audit a`,
   a:2 and a:4 are wrong, but the only task lists just a:1. The surveyor finds it right, has nothing to
   retract, and gets the same audit again. 108 of my 600 surveys stuck in this way. The tasks follow the
   ticket's rule, and README.md names the gap, but its advice to audit again doesn't help. When each
   measurement that confirmed a link was recorded as a new link too, all 600 ended right. Should
   README.md's step 1 say to do that?
2. **Ordinary noise can keep a single large mistake out of every task.** In 1,000 grids of 6 by 6 scans,
   each link was off by up to 2 mm along each axis, and one by 500 mm. A loop of about 500 mm was always
   reported, but in 66 no task listed the wrong link. With `--tolerance 30`, all 1,000 listed it.
   README.md warns of "a miss near the tolerance", but a reader may not expect that to hide a large one.
   Should loops with very different misses share a task?
3. **An Arabic name can reverse its row's numbers on screen.** `link a door قاعة 4000 250 -500 1` prints
   the right bytes. But laid out by Unicode's rules for mixed directions, as browsers and some terminals
   do, the row reads `1  500-  250  4000  NAME` from the left, under the headings `scan  x  y  z  turns`.
   I saw this through the FriBidi library, and not on a screen. Should the columns be kept in order?
4. **A script that's cut short can retract another link.** If a has 12 links, and a last line of
   `retract a a:12` loses its end, the run prints `a retracts a:1`, splits the group there and exits
   with 0. Should a last line with no line break get a warning?
5. **`near` doesn't say when a position is in doubt.** After
   `link a x y 1000 0 0 0; link a x y 9000 0 0 0`, `near a x 5000` lists y as 1000 mm away, with no sign
   of the loop that misses by 8 m. README.md says that a wrong link can make a distance wrong.
6. **Two teams that choose one name for different scans are joined by it.**
   `link a door s1 1000 0 0 0; link b crypt s1 0 2000 0 0; sync` puts door and crypt in one frame, with no
   loop. NOTES.md says that a name means the same scan on every laptop, but README.md doesn't tell teams
   to agree on their names before they go underground. Should it?
