# Notes

## Rules that must always hold
1. Laptops with the same remaining links show exactly the same positions, and give the same audit but
   for their own names, whatever order those links arrived in, and whichever retractions removed the
   others.
2. Each scan sits exactly where its trusted link says. Every other remaining link is checked against
   the positions, and is reported if, and only if, it misses by more than the tolerance.
3. Scans with no remaining chain of links between them are never shown in one frame, and scans with
   such a chain always are.
4. Once a laptop has saved a retraction, it never uses that link again, even if the link arrives later.
5. No crash or lost message destroys what a laptop has recorded or saved, or gives two entries one id.
6. Two laptops that finish a contact with nothing lost hold the same entries. A `meet` line has no
   "still lacks" if, and only if, the two part with the same entries.
7. A link's id follows from the script alone, so a `retract` line means the same link on every run.
8. For every `retract` line, its laptop ends with a retraction of that id, or the run's last lines say
   that it doesn't, never both.
9. An audit lists a link as unchecked if, and only if, retracting it would split its group.
10. Every reported loop is in exactly one of an audit's tasks, and every task lists a link. If all the
    remaining links but one agree exactly, there's at most one task, and it lists the odd link out.
11. An audit changes nothing, and nor does `near`.
12. Going from a scan by the four numbers that `near` lists for another gives exactly the position and
    turns that `show` prints for that other scan. If `near` lists B for A, then it lists A for B at the
    same distance, for the same laptop, moment and MM.
13. A name that's copied from a table into a script means the same scan, and no name holds a format
    character (Unicode's category Cf).

## Other rules that a user would notice
Scripts:

- Scans aren't declared, so any misspelling makes another scan. `Hall` and `hall` are two scans, and so
  are Arabic names with and without vowel marks.
- Names are put in Unicode's form NFC and then compared byte by byte, so `s10` comes before `s2`.
- A name can't hold a `#`. Nor can it hold the zero-width joiners of some Persian words and emoji, or
  the format characters that arrange hieroglyphs or span Arabic numbers.
- U+200E is dropped from the ends of a keyword or a number too. Where a direction mark is refused, the
  message calls it a control character.
- A link joins two different scans, and each of its lengths fits in 32 bits (about 2,147 km).
- A number can have a plus sign or leading zeros, so `+5` and `005` are both 5, and are printed as 5.
- If a line repeats `for`, `loss`, `delay` or `repeat`, the last one counts.

Positions and loops:

- Of equally short chains, the one whose ids come first is trusted, reading from the origin. Ids are
  ordered by author, and then by number.
- Origins and trusted links are chosen afresh each time, so a new link can move a whole frame.
- A scan whose links are all retracted is still shown, alone in its own frame, and `near` gives
  `0 scans` for it. A laptop that never received those links doesn't list that scan, so it's printed
  apart from one that did.
- The tolerance is the same however long a loop is.
- The only loops that are checked are those that one unused link closes with trusted links. Two unused
  links that miss by 8 mm in opposite directions both pass a tolerance of 10 mm.

Retractions:

- A retraction can't be undone, but the measurement can be recorded again as a new link. Retracting a
  link twice is harmless.
- A refused retraction doesn't stop the run, since it can depend on which messages were lost. Its blank
  is sent and counted like any other entry, and it gets a "never retracted" line even if its id never
  names a link.

Contacts:

- The two laptops take turns, and each sends retractions before links. If a retraction is lost or
  delayed and the contact ends, the peer joins scans by that link until a later contact.
- A delayed message is dropped if its contact is cut short before it arrives, but isn't counted as lost.
- A laptop stops asking after five summaries in a row go unanswered, so on a poor radio even a contact
  with no time limit can leave entries behind.
- "Gains" and "still lacks" count entries of every kind, and their numbers have no commas.
- A laptop saves its own entries at once, and a crash destroys memory but not the disk. So a crash only
  loses something in a contact that's cut short, and the laptop is running again by the next line.
- A laptop that lost its disk would have to come back under a new name, or it would use its ids again.

Audits and `near`:

- An audit's heading is always printed, and counts every link in doubt, even one that no task lists.
- A task's closing links, and its links, are each in order of id. "From" and "to" are as they were
  recorded.
- With `--audit`, laptops that are printed apart get an audit each, even if those are the same.
- `near` lists scans whichever way they face, and whether or not a link already joins them to SCAN.
