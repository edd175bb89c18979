# scans

Teams scanning a tomb work underground with no connection. Each laptop records *links*, which say how
one scan sits relative to another, and can retract them. Laptops swap these when they meet. Each one
joins the scans into shared coordinate frames, and reports the loops of links that don't close.

This program has the rules that each laptop follows, a simulated radio with brief contacts, lost
messages and crashes, and a command that drives them.

## Running it

    stet build
    tmp/main run examples/tomb.survey
    tmp/main run examples/tomb.survey --tolerance 4 --seed 2 --messages
    tmp/main run examples/tomb.survey --audit
    tmp/main invent --seed 7 --scans 30 | tmp/main run

`run` plays a script, and `invent` writes a random one. The tolerance is 10 mm by default, the seed
decides the radio's faults, and `--messages` shows every message. At the end, `run` prints what each
laptop has, and lists together the laptops that agree. This script:

    laptops amal badr
    link amal door hall 4000 0 -500 1
    link amal hall well 1000 0 0 0
    link badr door well 4030 1040 -500 1
    link badr well crypt 0 0 -3000 0
    meet amal badr
    retract amal badr:2
    meet amal badr lose 3

ends with:

    == amal, badr: 4 scans in 2 unconnected groups, 1 loop over 10 mm
    frame of crypt
      scan   x  y  z  turns  placed from
      crypt  0  0  0      0  -
    frame of door
      scan     x     y     z  turns  placed from
      door     0     0     0      0  -
      hall  4000     0  -500      1  door (amal:1)
      well  4030  1040  -500      1  door (badr:1)
    loop closed by amal:2 misses by 50 mm
      hall (amal:2) well (badr:1) door (amal:1) hall

A frame's origin is its first scan by name, and each other scan is placed by the shortest chain of
links from there. Those are the trusted links. Any link of a reported loop may be the wrong one.

A laptop refuses to retract a link that it doesn't have, and never tries again by itself. So the last
lines, after any audits, list those refusals, once for each laptop and id, in order of first refusal:

    == badr never retracted amal:1: it had no such link when it tried

One is left out if that laptop ends with a saved retraction of that id, by any author.

It exits with 0 even if loops disagree or a retraction was refused, with 1 for a mistake in the script,
with 2 for a wrong option or a file that it can't read, and with 101 if it can't write its output.

## Scripts

| Line | What happens |
|-|-|
| `laptops NAME...` | These laptops join the survey. |
| `link LAPTOP FROM TO X Y Z TURNS` | The laptop records that scan TO is at X, Y, Z millimeters along FROM's own axes, and is turned by TURNS quarter turns, from -3 to 3. Z is up, and one turn takes the x axis to the y axis. |
| `retract LAPTOP LINK` | The laptop withdraws a link, whoever recorded it. A link's id is like `amal:3`, which is amal's third `link` or `retract` line, counting any retraction that was refused. |
| `meet A B` | Two laptops swap entries by radio. Add `for N` to part them after N messages, `lose N` to lose the Nth, and `crash A` to crash A as they part, before it saves what has just come. For each laptop that parts without some of the other's saved entries, the line that's printed adds how many, as in `B still lacks 3`. |
| `faults loss P delay P repeat P` | Sets the radio's chance of each fault, in percent. Those left out are 0. They're tried in this order, and a message suffers one at most, so `loss 50 delay 50` delays a quarter of them. |
| `sync` | All the laptops meet by cable, with no faults. |
| `show LAPTOP` | Prints that laptop's positions, groups and loops now. |
| `audit LAPTOP` | Prints an audit of that laptop's remaining links now. |
| `near LAPTOP SCAN MM` | Lists the other scans of SCAN's group that are within MM millimeters of it in a straight line, by that laptop's positions now. MM is from 0 to 2147483647. |

A `#` starts a comment. Lines end with LF or CR LF, and any other line break inside one is refused. A last
line with no line break is played like any other, even if it was cut short.

A name is one word. Control and invisible characters are refused, including U+2800, the blank braille
cell, and every format character (Unicode's category Cf). **Names that merely look alike are different
scans,** such as `hall` with a Latin or a Cyrillic `a`, or an Arabic name with and without the
stretching mark, U+0640. A slip like that can hide a loop.

In a table's `scan` column, a name with a right-to-left character, such as an Arabic letter, has U+200E
just before and after it. These marks take no width, and stop the name from reversing its row's numbers
on screen. They're dropped from either end of a script's word, so you can copy such a name into a
script. Inside a word, or alone, U+200E is refused. No other name gets marks, so some viewers still
reverse the row of a name with no letters, such as `12`, if it's placed from an Arabic name.

## Working from an audit

An audit is the next day's work list. The script line `audit LAPTOP` prints one, and `run --audit`
prints one after each block of the final report. In the script above, `audit amal` after the first
`meet` prints:

    == audit of amal: 4 links, 0 cleared, 3 in doubt, 1 unchecked
    measure again, for 1 loop closed by amal:1
      amal:1, from door to hall
      amal:2, from hall to well
      badr:1, from door to well
    unchecked badr:2, from well to crypt, holds 1 scan

Each unused link closes one loop with trusted links, and that loop passes unless it's reported. A link
is *cleared* if it's on a loop that passes, *in doubt* if it's only on reported loops, and *unchecked*
if it's on no loop.

1. **Do each `measure again` task.** Measure its links until you find one that's wrong, and retract
   that one. **Record every fresh measurement as a new link, even one that confirms the old link,** or
   the next audit may ask for it again. Each task takes the link in doubt that's on the most reported
   loops with no task yet, or the first by id in a tie, and lists all the links in doubt that are on
   every one of those loops.
2. **Check the unchecked links, from the top.** A mistake in one moves scans with no loop reported.
   Retracting it would split its group, and it *holds* the scans of the smaller part. Keep the link,
   and record another between those parts, even between the same two scans. That puts it on a loop.
3. **Audit again.** With several wrong links, or a miss near the tolerance, a wrong link may be cleared
   or left out of the tasks. If a task comes back with only links that you've confirmed and recorded,
   measure the other links of its loops, which `show` prints. Loops with very different misses can
   share a task, so noise can keep even one large mistake out of every task.

**Never paste a copy of a link in place of measuring it.** A copy agrees with its original, so it can
clear that link even if it's wrong.

Here amal measures badr:1 first, and it turns out to be wrong, so these lines:

    retract amal badr:1
    link amal door well 4002 1001 -500 1
    link amal well crypt 0 0 -3004 0
    audit amal

give:

    == audit of amal: 5 links, 5 cleared, 0 in doubt, 0 unchecked

### When a measurement confirms a link

In this survey, a:2 and a:4 are wrong:

    laptops a
    link a door hall 1000 0 0 0
    link a door hall 1500 0 0 0
    link a hall well 1000 0 0 0
    link a door well 7000 0 0 0
    audit a

But the only task lists a:1:

    == audit of a: 4 links, 0 cleared, 4 in doubt, 0 unchecked
    measure again, for 2 loops closed by a:2, a:3
      a:1, from door to hall

Measuring it gives 1002 mm, which confirms it. Keep a:1, and record the new measurement too:

    link a door hall 1002 0 0 0
    audit a

That clears a:1, and the tasks now have the wrong links:

    == audit of a: 5 links, 2 cleared, 3 in doubt, 0 unchecked
    measure again, for 1 loop closed by a:2
      a:2, from door to hall
    measure again, for 1 loop closed by a:3
      a:3, from hall to well
      a:4, from door to well

### Finding a scan to measure to

`near` shows where the second link of step 2 could go. Say that amal has only replaced badr:1, so the
audit still lists badr:2, from well to crypt, as unchecked. Then `near amal crypt 5000` prints:

    == near crypt, for amal: 2 scans within 5000 mm
      well, 3000 mm away, at 0 0 3000 0
      hall, 3163 mm away, at -1000 0 3000 0

Choose a scan on the other side of the unchecked link, and measure to it. Here either will do, and
`link amal crypt hall -1003 2 2998 0` clears badr:2.

After "at" come the X, Y, Z and TURNS that a `link` line from crypt to that scan would have, if the
positions are right. **Record what you measure, and don't copy these numbers.** They were worked out
through the unchecked link, so a copy would clear it even if it's wrong.

Distances are rounded up, and a scan at exactly MM is listed. The nearest come first, by the printed
distance, and ties go by name. Scans in other groups are never listed, since no chain of links says
how far away they are. If the laptop hasn't heard of the scan, the run says so and carries on. It
doesn't say when a position is in doubt.

## What's proved

These hold unless the program stops with an error or never finishes. They're about what it works out,
and not the text that it prints. A laptop's *entries* are the links and retractions that it has, and a
*blank* in place of each retraction that was refused. Its *remaining* links are those for which it has
no retraction.

Positions and loops:

- Laptops with the same remaining links, and the same tolerance, compute the same positions and report
  the same links with the same misses. It doesn't matter what order the entries arrived in, who
  retracted a link, or whether a retracted link ever arrived. A scan that only one of them has heard
  of is alone in its own frame.
- Every scan in a frame has a chain of remaining links to that frame's origin, and no remaining link
  joins two frames.
- A frame's origin is its first scan by name, and sits at 0, 0, 0 with no turn. Each other scan sits
  exactly where its trusted link says, and no chain from the origin is shorter than its trusted one.
- A remaining link is reported, once, if and only if it misses the positions by more than the
  tolerance or by a turn. Its miss is the straight-line distance, rounded up, and the fewest quarter
  turns.
- The loop that's traced for a reported link starts with that link, and returns to its start by
  trusted links.

Audits:

- Each remaining link is counted once, as cleared, in doubt or unchecked, by the rules above.
- A link is listed as unchecked if, and only if, retracting it would split its group. It holds the
  scans of the smaller part. Those that hold most come first, and then they go by id.
- Every reported loop is in exactly one task, and every task lists a link. A task lists all the links
  in doubt that are on every one of its loops, and no other.
- If all the remaining links but one agree exactly, there's at most one task, and it lists the odd link
  out. That holds at every tolerance, but isn't promised if the other links are even slightly off.
  There's no task if the odd link is on no loop, or its loops pass.
- Laptops with the same remaining links, and the same tolerance, work out the same audit.
- An `audit` line changes no laptop, nor the radio.

Nearby scans:

- `near` finds each other scan of SCAN's frame that's within MM, once, and no other scan. It refuses
  to look if, and only if, the laptop hasn't heard of SCAN.
- Each distance is the straight line between the two scans' positions, rounded up, so a wrong link can
  make it wrong. The nearest come first, and ties go by name.
- Going from SCAN by a listed scan's four numbers gives exactly that scan's position and turns.
- If A lists B, then B lists A at the same distance, for the same laptop, moment and MM.
- A `near` line changes no laptop, nor the radio.

Laptops and contacts:

- Nothing changes or loses an entry that a laptop has saved, not even a crash.
- Once a laptop has saved a retraction, it never uses that link for positions or loops again. It does
  still pass the link on, so a peer that misses the retraction may use it.
- No two entries have one id. Each entry that any laptop has is saved on its author's laptop too.
- The summary that a laptop sends in a contact says exactly which entries it has saved. It answers a
  peer's summary with all of its saved entries that the peer lacks, and never sends an unsaved one.
- A laptop keeps each entry that it receives from another author. Unless it crashes first, it saves
  that entry as it was sent, when the radio is next quiet or the contact ends.
- In any contact, the two laptops gain only each other's entries, and no other laptop changes.
- A contact that ends by itself and loses no message leaves both laptops with all the entries that
  either had. That holds after any earlier events, with late and repeated messages, and if a laptop
  crashes as they part. After a `sync`, all the laptops have the same entries.
- Once two laptops have parted, and any crash has happened, the count for each one's "still lacks" is
  exactly how many of the other's saved entries it doesn't have. Neither is found to lack any if, and
  only if, they have the same entries.

Scripts, once they've been read:

- Every line is played once, in order, and then comes the final report.
- A `link` saves its measurement under an id that follows from the script alone, whatever the radio does.
- A `retract` saves a retraction of the link that it names if the laptop has that link, and otherwise
  a blank.
- A `meet` runs the contact that it describes, in which only the laptops that it says to crash can
  crash. That the laptops then carry on with just what that contact left them is only tested.
- A `faults` sets the radio's chances, and no other line changes them.

What's handed over for printing:

- `show`, `audit`, `near` and the final report use each laptop's own links and positions, so laptops
  that are listed together agree.
- The final report has every laptop. It audits them all if it's asked to, and otherwise none.
- A report has every scan, under its own frame and no other, and every reported link and no other.
- An audit has every task and every unchecked link, and no other.
- `near` has each scan that it found, once and in order, and no other.
- For every `retract` line, its laptop ends with a retraction of that id, or there's a "never retracted"
  line for it after the final report, never both.

## What's only tested

- The printed text, headings and counts included. One test reads back the reports of generated surveys,
  and checks each position, frame, "placed from", loop and count against each laptop's entries. The
  lines that tell of each event, and the text of audits, are checked on examples.
- The text and order of "still lacks" and "never retracted", and that there's no extra or repeated one.
  On generated scripts, they're compared with each laptop's entries.
- That just the right-to-left names are marked in a table, that a name copied from one means the same
  scan, and that no name holds a format character.
- That the steps for working from an audit get rid of every wrong link. That's tried on generated
  surveys in which the other measurements are exact, and mistakes don't cancel out.
- The text that `near` prints. On generated surveys, it's compared with lines that are worked out from
  the positions that `show` prints.
- That tasks are chosen by most loops and then by id, and the order of a task's loops and links. Whole
  audits of generated surveys are compared with a slow model's.
- Which of several equally short chains is trusted, and that a loop visits no scan twice.
- That contacts end, and that laptops come to hold the same entries despite lost messages and contacts
  that are cut short. Also that retractions are sent first.
- Which messages the radio loses, delays or repeats, that `for` cuts a contact short at the right
  message, and that `crash` does crash its laptop.
- Reading scripts and options, that a run uses the options it was given, such as the tolerance, and
  `invent`. Names are tried with each of Unicode's letters, marks, numbers, punctuation marks, symbols,
  spaces, and control, format and ignorable characters.

The program checks as it runs that no number overflows, and that each laptop joins once, before it's
used. The disk is simulated in memory, and a save is taken to be all or nothing.

## The code

Start with src/laptop.stet, which has the protocol, and src/layout.stet, which has the main claims.
src/audit.stet has the audit and its claims, and src/worklist.stet chooses the tasks. src/proofs/ has
the longer arguments, such as why a contact leaves two laptops with the same entries.

A laptop reads its whole journal for each summary, and one is read again to count what's still lacking
after a contact, so a run's time grows with links times contacts.
10,000 scans and 5,000 contacts among five laptops take about 4 seconds.
An audit of them adds a few hundredths of a second. It keeps the reported loops in memory, though, so
if thousands of loops miss and each has thousands of links, it needs more memory than their printed
text would fill, and takes about twice as long as printing them.
Like `show`, each `near` line works out the positions afresh, which for 10,000 scans takes about a
hundredth of a second.
