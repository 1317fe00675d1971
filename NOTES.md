# Notes

## Open questions
- The spec doesn't say what to do when no field is sorted. The labels are then read across, with a
  warning, since a wrong order loses no address.
- The spec doesn't name the print file's encoding or printer. Only UTF-8 without printer codes is
  read. Anything else is refused with its line number, since a guess could move the columns.

## Rules that must always hold
1. No line of my address is joined to a neighbor's. If it's doubtful whose text it is, both labels
   are set aside for review.
2. Every occupied label gives exactly one record or one review item.
3. An address that's too large for the new stock is reported, and never clipped.
4. Nothing is printed where a label has already been peeled off, and no two addresses share a label.
5. The print file, which is the only copy, is never overwritten.
