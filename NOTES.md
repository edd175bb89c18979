# Notes

## Open questions about the spec
- **Which links are trusted?** The spec only asks that all laptops choose the same ones. Each link
  adds error, so a scan is placed by the shortest chain from its frame's origin. A wrong link can
  therefore be trusted. So a report names the whole loop, and people decide what to retract.
- **Which way can a scan turn?** Scanners are taken to be level, so quarter turns are about the
  vertical axis alone.
- **What does the tolerance measure?** The straight-line distance by which a loop fails to close,
  however long the loop is. A loop that ends up facing the wrong way exceeds every tolerance.
- **Which loops are checked?** The one that each unused link closes with trusted links. Two unused
  links that miss by 8 mm in opposite directions both pass a tolerance of 10 mm.
- **What does a crash destroy?** Memory, but not the disk. A laptop that lost its disk would have to
  come back under a new name, or it would use its entries' ids again.

## Rules that must always hold
1. Laptops with the same links and retractions show exactly the same positions, whatever order those
   arrived in.
2. Every link that isn't used to place a scan is checked against the positions, and is reported if,
   and only if, it misses by more than the tolerance.
3. Scans with no remaining chain of links between them are never shown in one frame, and scans with
   such a chain always are.
4. Each scan sits exactly where its trusted link says.
5. Once a laptop has saved a retraction, it never uses that link again, even if the link arrives later.
6. No crash or lost message destroys what a laptop has recorded or saved, or gives two entries one id.
7. Two laptops that finish a contact with nothing lost hold the same links and retractions.
