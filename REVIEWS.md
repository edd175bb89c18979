# Reviews

## 2027-01-08, of commit 96125ec

**No bug found.**

What I tried, on the built program:

- 6,000 random scripts against a separate model of the protocol, positions, loops, audits and `near`,
  with every fault, crashes, 32-bit lengths, and names such as `a:1`, `sync`, `-` and `قاعة`. Every line
  matched. 87 runs were only compared in part, since `--messages` prints two retractions of one link alike.
- Empty scripts, byte-order marks, stray line breaks, bad UTF-8, every control and format character in a
  name, the edges of numbers and ids, a linked file, pipes, and output to a full disk.
- A chain of 1,000,000 links (7 s, 1.2 GB), 200,000 groups, 200,000 links between two scans, 100,000
  retractions at 90% loss, and 200 laptops. The slowest was an audit of two corridors of 5,000 scans with
  one wrong link, which took 11 s and printed 348 MB of loops.

### For the owner to decide

Each of these could hurt a user, but is documented or could be wanted. In the inputs, `;` separates
lines, and each script starts with `laptops a b`.

1. **A link that's entered twice clears itself.** With
   `link a x y 5930 0 0 0; link a x y 5930 0 0 0; link a x z 2000 0 0 0; link a z y 3390 0 0 0`, where
   5930 should be 5390, the audit clears both copies, and says to measure only the two good links.
   README.md warns of several wrong links, but here one mistake was pasted twice. Should an exact copy
   count as a check?
2. **A refused retraction is never tried again.** After `link a x y 1000 0 0 0; retract b a:1; sync`,
   both laptops still join x and y. The refusal is one line among the events, and the final report
   doesn't mention it. Should it?
3. **A contact that leaves entries behind doesn't say so.** With 20 links on a, and then
   `faults loss 25; meet a b`, b gave up without them all for 10 of 1,000 seeds. The line that's printed
   has the same form as after a full swap.
4. **A few characters that show nothing are allowed in names.** With
   `link a door hall 1000 0 0 0; link a door hall? 9000 0 0 0`, where `?` is U+2800 (the blank braille
   cell), U+FFF9 or U+13430 (format controls), there are two halls and no loop. NOTES.md rules out
   invisible characters, but Unicode doesn't list these as ignorable. Arabic's stretching mark, U+0640,
   is likelier to be typed, and also makes a second scan. Should they be refused?
5. **`near` is silent about other groups.** This is already NOTES.md's open question.

I also tried these gaps, which NOTES.md has as settled. They behave as it says.

- After `link a x y 1000 0 0 0; retract a a:1; meet a b for 5 lose 3`, b joins x and y by the retracted link.
- Links from x to y of 1000, 1008 and 992 mm are all cleared at a tolerance of 10 mm, though two are 16 mm
  apart.
