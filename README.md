# scans

Teams scanning a tomb work underground with no connection. Each team's laptop records *links*, which say
how one scan sits relative to another, and it can *retract* a link that turns out to be wrong. Laptops
swap their links and retractions when they meet. Each one then joins the scans into shared coordinate
frames, and reports the loops of links that don't close.

This program has the rules that each laptop follows, and a simulated radio with brief contacts, lost
messages and crashes. You give it a script of what the teams do, and it prints where each laptop places
the scans.

## Running a survey

Build the program with `stet build`, which writes tmp/main. Every example here can then be pasted into
a shell in this folder. In this one, Amal and Badr each record two links, and meet. Amal then retracts
Badr's second link, and they meet again. A `link` line gives a laptop, two scans, the second scan's X,
Y and Z from the first in millimeters, and its quarter turns.

```sh
tmp/main run <<'END'
laptops amal badr
link amal door hall 4000 0 -500 1
link amal hall well 1000 0 0 0
link badr door well 4030 1040 -500 1
link badr well crypt 0 0 -3000 0
meet amal badr
retract amal badr:2
meet amal badr lose 3
END
```

The run tells of each event, and ends with a final report of what each laptop has. Laptops that agree
are listed together.

```text
amal records amal:1, from door to hall
amal records amal:2, from hall to well
badr records badr:1, from door to well
badr records badr:2, from well to crypt
amal meets badr: 10 sent, 0 lost, amal gains 2, badr gains 2
amal retracts badr:2
amal meets badr: 8 sent, 1 lost, amal gains 0, badr gains 1
end of script
== amal, badr: 4 scans in 2 unconnected groups, 1 loop over 10 mm
frame of crypt
  scan   x  y  z  turns  placed from
  crypt  0  0  0      0  -
frame of door
  scan     x     y     z  turns  placed from
  door     0     0     0      0  -
  hall  4000     0  -500      1  door (amal:1)
  well  4030  1040  -500      1  door (badr:1)
loop closed by amal:2 misses by 50 mm
  hall (amal:2) well (badr:1) door (amal:1) hall
```

Scans that are joined by links form a *group*, and share a *frame*. A frame's origin is its first scan
by name, and each other scan is placed by the shortest chain of links from there. Those are the
*trusted* links. Each other link closes one loop with them, and that loop is reported if it misses by
more than the tolerance, or ends up facing the wrong way. Any link of a reported loop may be the wrong
one.

**Agree on the scans' names before you go underground.** One name is one scan on every laptop. If two
teams each call a different scan `s1`, that name joins their groups, and no loop is reported to warn
you.

`run` also reads a script from a file, and `invent` writes a random one:

```sh
tmp/main run examples/tomb.survey
tmp/main run examples/tomb.survey --tolerance 4 --seed 2 --messages
tmp/main invent --seed 7 --scans 30 | tmp/main run
```

| Option of `run` | What it does |
|-|-|
| `--tolerance MM` | Sets how far a loop may miss without being reported. The default is 10 mm. |
| `--seed N` | Decides which messages the radio loses, delays or repeats. |
| `--messages` | Prints every message that's sent by radio. |
| `--audit` | Prints an audit after each block of the final report. |

The program exits with 0 even if loops disagree or a retraction was refused. It exits with 1 for a
mistake in the script, with 2 for a wrong option or a file that it can't read, and with 101 if it can't
write its output.

## Writing a script

| Line | What happens |
|-|-|
| `laptops NAME...` | These laptops join the survey. |
| `link LAPTOP FROM TO X Y Z TURNS` | The laptop records that scan TO is at X, Y, Z millimeters along FROM's own axes, and is turned by TURNS quarter turns, from -3 to 3. Z is up, and one turn takes the x axis to the y axis. |
| `retract LAPTOP LINK` | The laptop withdraws a link, whoever recorded it. A link's id is like `amal:3`, which is amal's third `link` or `retract` line, counting any retraction that was refused. |
| `meet A B` | Two laptops swap entries by radio. Add `for N` to part them after N messages, `lose N` to lose the Nth, and `crash A` to crash A as they part, before it saves what has just come. For each laptop that parts without some of the other's saved entries, the line that's printed adds how many, as in `B still lacks 3`. |
| `faults loss P delay P repeat P` | Sets the radio's chance of each fault, in percent. Those left out are 0. They're tried in this order, and a message suffers one at most, so `loss 50 delay 50` delays a quarter of them. |
| `sync` | All the laptops meet by cable, with no faults. |
| `show LAPTOP` | Prints that laptop's positions, groups and loops now. |
| `audit LAPTOP` | Prints an audit of that laptop's remaining links now. |
| `near LAPTOP SCAN MM` | Lists the other scans of SCAN's group that are within MM millimeters of it in a straight line, by that laptop's positions now. MM is from 0 to 2147483647. |

A laptop's *entries* are the links and retractions that it has, and a *blank* in place of each
retraction that was refused. Its *remaining* links are those for which it has no retraction.

A `#` starts a comment. Lines end with LF or CR LF, and any other line break inside one is refused. A
last line with no line break is played like any other, even if it was cut short.

A laptop refuses to retract a link that it doesn't have, and never tries again by itself:

```sh
tmp/main run <<'END'
laptops amal badr
link amal door hall 4000 0 -500 1
retract badr amal:1
sync
END
```

So the run's last lines, after any audits, list those refusals:

```text
== badr never retracted amal:1: it had no such link when it tried
```

There's one line for each laptop and id, in order of first refusal. It's left out if that laptop ends
with a saved retraction of that id, by any author.

## Working from an audit

An audit is the next day's work list. The script line `audit LAPTOP` prints one, and so does `--audit`:

```sh
tmp/main run --audit <<'END'
laptops amal badr
link amal door hall 4000 0 -500 1
link amal hall well 1000 0 0 0
link badr door well 4030 1040 -500 1
link badr well crypt 0 0 -3000 0
meet amal badr
END
```

That run ends with:

```text
== audit of amal, badr: 4 links, 0 cleared, 3 in doubt, 1 unchecked
measure again, for 1 loop closed by amal:1
  amal:1, from door to hall
  amal:2, from hall to well
  badr:1, from door to well
unchecked badr:2, from well to crypt, holds 1 scan
```

A loop *passes* unless it's reported. A link is *cleared* if it's on a loop that passes, *in doubt* if
it's only on reported loops, and *unchecked* if it's on no loop.

1. **Do each `measure again` task.** Measure its links until you find one that's wrong, and retract
   that one. **Record every fresh measurement as a new link, even one that confirms the old link,** or
   the next audit may ask for it again. Each task takes the link in doubt that's on the most reported
   loops with no task yet, or the first by id in a tie, and lists all the links in doubt that are on
   every one of those loops.
2. **Check the unchecked links, from the top.** A mistake in one moves scans with no loop reported.
   Retracting it would split its group, and it *holds* the scans of the smaller part. Keep the link,
   and record another between those parts, even between the same two scans. That puts it on a loop.
3. **Audit again.** With several wrong links, or a miss near the tolerance, a wrong link may be cleared
   or left out of the tasks. If a task comes back with only links that you've confirmed and recorded,
   measure the other links of its loops, which `show` prints. Loops with very different misses can
   share a task, so noise can keep even one large mistake out of every task.

**Never paste a copy of a link in place of measuring it.** A copy agrees with its original, so it can
clear that link even if it's wrong.

Here Amal measures badr:1 first, finds that it's wrong, and replaces it. She also measures from the well
to the crypt again.

```sh
tmp/main run --audit <<'END'
laptops amal badr
link amal door hall 4000 0 -500 1
link amal hall well 1000 0 0 0
link badr door well 4030 1040 -500 1
link badr well crypt 0 0 -3000 0
meet amal badr
retract amal badr:1
link amal door well 4002 1001 -500 1
link amal well crypt 0 0 -3004 0
sync
END
```

Now every link is cleared:

```text
== audit of amal, badr: 5 links, 5 cleared, 0 in doubt, 0 unchecked
```

### When a measurement confirms a link

In this survey, a:2 and a:4 are wrong, but the first audit only lists a:1. Measuring that gives 1002 mm,
which confirms it, so the team keeps a:1 and records the new measurement too.

```sh
tmp/main run <<'END'
laptops a
link a door hall 1000 0 0 0
link a door hall 1500 0 0 0
link a hall well 1000 0 0 0
link a door well 7000 0 0 0
audit a
link a door hall 1002 0 0 0
audit a
END
```

That clears a:1, and the second audit's tasks have the wrong links:

```text
== audit of a: 4 links, 0 cleared, 4 in doubt, 0 unchecked
measure again, for 2 loops closed by a:2, a:3
  a:1, from door to hall
a records a:5, from door to hall
== audit of a: 5 links, 2 cleared, 3 in doubt, 0 unchecked
measure again, for 1 loop closed by a:2
  a:2, from door to hall
measure again, for 1 loop closed by a:3
  a:3, from hall to well
  a:4, from door to well
```

### Finding a scan to measure to

`near` shows where the second link of step 2 could go. In this survey, nothing checks amal:4, from the
well to the crypt. So Amal looks near the crypt, chooses a scan on the other side of that link, and
measures to it.

```sh
tmp/main run <<'END'
laptops amal
link amal door hall 4000 0 -500 1
link amal hall well 1000 0 0 0
link amal door well 4002 1001 -500 1
link amal well crypt 0 0 -3000 0
audit amal
near amal crypt 5000
link amal crypt hall -1003 2 2998 0
audit amal
END
```

Either of the listed scans would do. She chooses the hall, and that clears amal:4:

```text
== audit of amal: 4 links, 3 cleared, 0 in doubt, 1 unchecked
unchecked amal:4, from well to crypt, holds 1 scan
== near crypt, for amal: 2 scans within 5000 mm
  well, 3000 mm away, at 0 0 3000 0
  hall, 3163 mm away, at -1000 0 3000 0
amal records amal:5, from crypt to hall
== audit of amal: 5 links, 5 cleared, 0 in doubt, 0 unchecked
```

After "at" come the X, Y, Z and TURNS that a `link` line from the crypt to that scan would have, if the
positions are right. **Record what you measure, and don't copy these numbers.** They were worked out
through the unchecked link, so a copy would clear it even if it's wrong.

Distances are rounded up, and a scan at exactly MM is listed. The nearest come first, by the printed
distance, and ties go by name. `near` doesn't say when a position is in doubt. It never lists scans in
other groups, since no chain of links says how far away they are. If SCAN isn't one that `show` prints
for that laptop, the run says so and carries on.

## What's proved, and what's only tested

In short, it's proved that laptops with the same remaining links work out the same positions, that every
link that misses is reported, and that scans with no chain between them never share a frame. Reading a
script, the printed text, and catching up after lost messages are only tested.

Every proof has these limits:

- It holds unless the program stops with an error or never finishes. The program checks as it runs that
  no number overflows, and that each laptop joins once, before it's used.
- It's about what the program works out, and not the text that it prints.
- The disk is simulated in memory, and a save is taken to be all or nothing.

### Positions and loops

These are proved:

- **Laptops agree.** Those with the same remaining links and tolerance compute the same positions, and
  report the same links with the same misses. It doesn't matter what order the entries arrived in, who
  retracted a link, or whether a retracted link ever arrived. A scan that only one of them has heard of
  is alone in its own frame.
- **Frames follow the links.** Every scan in a frame has a chain of remaining links to that frame's
  origin, and no remaining link joins two frames.
- **Positions are exact.** A frame's origin is its first scan by name, and sits at 0, 0, 0 with no turn.
  Each other scan sits exactly where its trusted link says, and no chain from the origin is shorter than
  its trusted one.
- **Every miss is found.** A remaining link is reported, once, if and only if it misses the positions by
  more than the tolerance or by a turn. Its miss is the straight-line distance, rounded up, and the
  fewest quarter turns.
- **Loops close.** The loop that's traced for a reported link starts with that link, and returns to its
  start by trusted links.

It's only tested which of several equally short chains is trusted, and that a loop visits no scan twice.

### Laptops and contacts

These are proved:

- **Saved entries are safe.** Nothing changes or loses an entry that a laptop has saved, not even a
  crash.
- **A retraction is final.** Once a laptop has saved one, it never uses that link for positions or loops
  again. It does still pass the link on, so a peer that misses the retraction may use it.
- **No two entries have one id.** Each entry that any laptop has is saved on its author's laptop too.
- **A laptop sends what's missing.** The summary that it sends in a contact says exactly which entries
  it has saved. It answers a peer's summary with all of its saved entries that the peer lacks, and
  never sends an unsaved one.
- **A laptop keeps what it receives from other authors.** Unless it crashes first, it saves each such
  entry as it was sent, when the radio is next quiet or the contact ends.
- **A contact only concerns two laptops.** They gain only each other's entries, and no other laptop
  changes.
- **A full contact swaps everything.** One that ends by itself and loses no message leaves both laptops
  with all the entries that either had. That holds after any earlier events, with late and repeated
  messages, and if a laptop crashes as they part. After a `sync`, all the laptops have the same entries.
- **"Still lacks" is counted exactly.** It's how many of the other's saved entries a laptop doesn't
  have, once they've parted and any crash has happened. Neither is found to lack any if, and only if,
  they have the same entries.

These are only tested:

- Contacts end, and laptops come to hold the same entries despite lost messages and contacts that are
  cut short. Retractions are sent first.
- The radio loses, delays and repeats the messages that it should. `for` cuts a contact short at the
  right message, and `crash` does crash its laptop.

### Audits

These are proved:

- **Each remaining link is counted once,** as cleared, in doubt or unchecked, by the rules above.
- **A link is unchecked if, and only if, retracting it would split its group.** It holds the scans of
  the smaller part. Those that hold most come first, and then they go by id.
- **Every reported loop is in exactly one task.** Every task lists a link, and it lists all the links in
  doubt that are on every one of its loops, and no other.
- **A task lists a lone wrong link.** If all the remaining links but one agree exactly, there's at most
  one task, and it lists the odd link out. That holds at every tolerance, but isn't promised if the
  other links are even slightly off. There's no task if the odd link is on no loop, or its loops pass.
- **Laptops agree.** Those with the same remaining links and tolerance work out the same audit.

These are only tested:

- Tasks are chosen by most loops and then by id, and a task's loops and links are in order. Whole audits
  of generated surveys are compared with a slow model's.
- The steps for working from an audit get rid of every wrong link. That's tried on generated surveys in
  which the other measurements are exact, and mistakes don't cancel out.

### Nearby scans

These are proved:

- **`near` finds the right scans.** It finds each other scan of SCAN's frame that's within MM, once, and
  no other. It refuses to look if, and only if, the laptop hasn't heard of SCAN.
- **Distances follow the positions.** Each is the straight line between two scans' positions, rounded
  up, so a wrong link can make it wrong. The nearest come first, and ties go by name.
- **The four numbers are exact.** Going from SCAN by them gives that scan's position and turns.
- **If A lists B, then B lists A** at the same distance, for the same laptop, moment and MM.

### Scripts

These are proved of a script once it has been read:

- Every line is played once, in order, and then comes the final report.
- A `link` saves its measurement under an id that follows from the script alone, whatever the radio
  does.
- A `retract` saves a retraction of the link that it names if the laptop has that link, and otherwise a
  blank.
- A `meet` runs the contact that it describes, in which only the laptops that it says to crash can
  crash.
- A `faults` sets the radio's chances, and no other line changes them.
- An `audit` or a `near` changes no laptop, nor the radio.

These are only tested:

- Scripts and options are read correctly, a run uses the options that it was given, such as the
  tolerance, and `invent` writes surveys that can be played.
- After a `meet`, the laptops carry on with just what that contact left them.
- No name holds a format character, and one that's copied from a table means the same scan. Names are
  tried with each of Unicode's letters, marks, numbers, punctuation marks, symbols, spaces, and control,
  format and ignorable characters.

### What's printed

These are proved of what's handed over for printing:

- `show`, `audit`, `near` and the final report use each laptop's own links and positions, so laptops
  that are listed together agree.
- The final report has every laptop. It audits them all if it's asked to, and otherwise none.
- A report has every scan, under its own frame and no other, and every reported link and no other.
- An audit has every task and every unchecked link, and no other.
- `near` has each scan that it found, once and in order, and no other.
- For every `retract` line, its laptop ends with a retraction of that id, or there's a "never retracted"
  line for it after the final report, never both.

The text itself is only tested, headings and counts included:

- The reports of generated surveys are read back, and each position, frame, "placed from", loop and
  count is checked against each laptop's entries. Other tests check that just the right-to-left names
  are marked.
- On generated scripts, the text and order of "still lacks" and "never retracted" are compared with each
  laptop's entries, which also shows an extra or repeated one.
- On generated surveys, `near`'s lines are compared with ones that are worked out from what `show`
  prints.
- The lines that tell of each event, and the text of audits, are checked on examples.

## More about names

A name is one word. Control and invisible characters are refused, including U+2800, the blank braille
cell, and every format character (Unicode's category Cf). **Names that merely look alike are different
scans,** such as `hall` with a Latin or a Cyrillic `a`, or an Arabic name with and without the
stretching mark, U+0640. A slip like that can hide a loop.

In a table's `scan` column, a name with a right-to-left character, such as an Arabic letter, has U+200E
just before and after it. These marks take no width, and stop the name from reversing its row's numbers
on screen. They're dropped from either end of a script's word, so you can copy such a name into a
script. Inside a word, or alone, U+200E is refused. No other name gets marks, so some viewers still
reverse the row of a name with no letters, such as `12`, if it's placed from an Arabic name.

## Speed

A survey of 10,000 scans, with 5,000 contacts among five laptops, takes about 4 seconds. A run's time
grows with links times contacts, because a laptop reads all of its entries for each summary, and one
laptop's are read again to count what's still lacking.

An audit of that survey adds a few hundredths of a second. It keeps the reported loops in memory,
though. So if thousands of loops miss and each has thousands of links, it needs more memory than their
printed text would fill, and takes about twice as long as printing them.

Like `show`, each `near` line works out the positions afresh, which for 10,000 scans takes about a
hundredth of a second.

## The code

Start with src/laptop.stet, which has the protocol, and src/layout.stet, which has the main claims.

| To read about | Look in src/ at |
|-|-|
| What a laptop keeps and sends | laptop.stet, journal.stet and summary.stet |
| Positions and loops | layout.stet, frames.stet and geometry.stet |
| Audits, their tasks, and `near` | audit.stet, worklist.stet and nearby.stet |
| Reading and inventing scripts | script.stet, cleaning.stet and invent.stet |
| Playing a script, with its contacts and syncs | simulation.stet, radio.stet, meeting.stet and cable.stet |
| What's printed | report.stet, final_report.stet and direction.stet |

Each module states its own claims. The lemmas behind them are in src/proofs/, where each file starts by
saying what it shows, such as why a contact leaves two laptops with the same entries. `stet prove`
checks them all.

A module's tests are beside it, and src/samples.tests has the helpers that they share. src/main.tests
and src/end_to_end/ run whole commands, and test/large.sh runs very large surveys.
`stet test --scripts` runs them all. NOTES.md lists the rules that must always hold, and smaller ones
that this page leaves out.
