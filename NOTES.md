# Notes

## Open questions about the spec
- Should a name with no letters get U+200E in a table too? After `link a 1 قاعة 4000 250 -500 1` and
  `link a قاعة 12 7 8 9 0`, the first letter in scan 12's row is Arabic, under "placed from". A viewer
  that takes each line's direction from its first letter still reverses that row. For now only names
  with a right-to-left character are marked, and only in the `scan` column, as the owner asked.

## Rules that must always hold
1. Laptops with the same remaining links show exactly the same positions, whatever order those
   arrived in, and whichever retractions removed the others.
2. Every link that isn't used to place a scan is checked against the positions, and is reported if,
   and only if, it misses by more than the tolerance.
3. Scans with no remaining chain of links between them are never shown in one frame, and scans with
   such a chain always are.
4. Each scan sits exactly where its trusted link says.
5. Once a laptop has saved a retraction, it never uses that link again, even if the link arrives later.
6. No crash or lost message destroys what a laptop has recorded or saved, or gives two entries one id.
7. Two laptops that finish a contact with nothing lost hold the same links and retractions.
8. A link's id follows from the script alone, so a `retract` line means the same link on every run.
9. An audit lists a link as unchecked if, and only if, retracting it would split its group.
10. Every reported loop is in exactly one of an audit's tasks, and every task lists a link. If all the
    remaining links but one agree exactly, there's at most one task, and it lists the odd link out.
11. Laptops with the same remaining links give the same audit, but for their names.
12. An audit changes nothing, and nor does `near`.
13. Going from a scan by the four numbers that `near` lists for another gives exactly the position and
    turns that `show` prints for that other scan.
14. If `near` lists B for A, then it lists A for B at the same distance, for the same laptop, moment
    and MM.
15. A name that's copied from a table into a script means the same scan, and no name holds a format
    character (Unicode's category Cf).
16. For every `retract` line, its laptop ends with a retraction of that id, or the run's last lines say
    that it doesn't, never both.
17. A `meet` line has no "still lacks" if, and only if, the two laptops part with the same entries.

## Other rules that a user would notice
The owner has settled these:

- A laptop passes on a link that it knows is retracted, after the retraction. If the retraction is lost
  or delayed and the contact ends, the peer joins scans by that link until a later contact.
- Scans aren't declared. `Hall` and `hall` are two scans, and so are names with look-alike letters from
  different alphabets, or Arabic names with and without vowel marks. Like any misspelling, that can
  hide a loop.
- Each link adds error, so a scan is placed by the shortest chain from its frame's origin, even if that
  trusts a wrong link. A report names the whole loop, and people decide what to retract.
- "The same links" don't include retracted ones. A laptop that never received a retracted link places
  every scan as the others do, but doesn't list a scan that only that link names. The others show that
  scan alone in its own frame, so the two are printed apart.
- Scanners are level, so quarter turns are about the vertical axis alone.
- The tolerance limits the straight-line distance by which a loop fails to close, however long the loop
  is. A loop that ends up facing the wrong way exceeds every tolerance.
- The only loops that are checked are those that one unused link closes with trusted links. Two unused
  links that miss by 8 mm in opposite directions both pass a tolerance of 10 mm.
- A crash destroys memory, but not the disk. A laptop that lost its disk would have to come back under
  a new name, or it would use its entries' ids again.
- `near` leaves out other groups without a word, and doesn't say when a position is in doubt.
- Loops with very different misses can share a task, so noise can keep a large mistake out of every task.
- A last line with no line break is played like any other, even if it was cut short.

The rest:

- An audit's heading is always printed, and counts every link in doubt, even one that no task lists.
- A task's closing links, and its links, are each in order of id. So are unchecked links that hold
  equally many scans. "From" and "to" are as they were recorded.
- `--audit` doesn't affect `show`. Laptops that are printed apart get an audit each, even if those are
  the same.
- `near` lists scans whichever way they face, and whether or not a link already joins them to SCAN.
- A laptop has heard of each scan that `show` prints. So `near` gives `0 scans`, and not "no such scan",
  for one whose links are all retracted.
- MM is read like a script's other numbers, so `+5` and `005` are both 5, and are printed as 5.
- Of equally short chains, the one whose ids come first is trusted, reading from the origin. Ids are
  ordered by author, and then by number.
- Origins and trusted links are chosen afresh each time, so a new link can move a whole frame.
- A scan whose links are all retracted is still shown, alone in its own frame.
- Names are put in Unicode's form NFC and then compared byte by byte, so `s10` comes before `s2`. A
  scan's name means the same scan on every laptop. A name is one word, with no `#`, and no control or
  invisible character. That rules out the zero-width joiners of some Persian words and emoji too, and
  the format characters that arrange hieroglyphs or span Arabic numbers.
- Only U+200E is dropped from a word's ends, and that goes for every word, even a keyword or a number.
  Where a direction mark is refused, the message calls it a control character.
- A link joins two different scans, and each of its lengths fits in 32 bits (about 2,147 km).
- If a line repeats `for`, `loss`, `delay` or `repeat`, the last one counts.
- A delayed message is dropped if its contact is cut short before it arrives, but isn't counted as lost.
- A miss is shown rounded up to a whole millimeter. One of exactly the tolerance isn't reported.
- A retraction can't be undone, but the measurement can be recorded again as a new link.
- A laptop refuses to retract a link that it doesn't have. The run says so and carries on, since that
  can depend on which messages were lost. It saves a blank entry in its place, which is sent and
  counted like any other. Retracting a link twice is harmless.
- A "never retracted" line is printed even for an id that never names a link.
- "Still lacks" counts retractions and blanks as well as links, with no commas, as "gains" does.
- Retractions are sent before links, and the two laptops in a contact take turns.
- A laptop saves its own entries at once, and those that it receives whenever the radio is quiet or
  the contact ends. So a crash only loses something in a contact that's cut short.
- A laptop that crashes is running again by the script's next line.
- A laptop stops asking after five summaries in a row go unanswered, so on a poor radio even a contact
  with no time limit can leave entries behind.
