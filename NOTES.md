# Notes

## Open questions about the spec
- **Should a grip have to hold by some margin?** Today any margin counts, so rounding can be all
  that holds a part. Take a 60 by 20 plate that's turned 10° and rounded to (0, 0),
  (59.088, 10.419), (55.616, 30.115), (-3.473, 19.696), with candidates at the quarters of each
  edge. `choose` puts no pin on one end, since the long sides now form a very slight wedge, and
  `check` agrees that it's held. A real plate would slide out. The alternative is a tolerance that
  the caller gives. Rule 6 would have to follow it too, since the pin that closes that end counts as
  spare today.
- **Should the forces be shared out evenly?** Today they're any balance. Where there's a choice, it
  depends on how the points are written: with 1.1 as a float among whole numbers, a well-placed pin
  can get 10^-16 of the largest force. So they can't be used to size pins, or to judge a grip.
- **Do real parts have thousands of long edges stacked above each other?** We assume not. The time
  grows with the square of their number (see README.md), and curing that means a new sweep and proof.
- **Should the extra pins be the fewest possible?** The spec only asks for pins that hold. We pick
  a set in which none is spare, though a different set may be smaller. Finding the fewest means
  searching the subsets of the candidates, which is slow on a long list.
- **Is a corner with a straight angle a corner?** We say yes: a contact on any point that the
  caller listed as a corner is refused.
- **Does friction count when nothing squeezes the shape?** We assume that the pins can press as hard
  as they need to, as a gripper's fingers do.

## Rules that must always hold
1. An escape motion really moves the shape, and presses into no contact at its first instant.
2. If I'm told that my shape is held, no slide or turn gets past the contacts.
3. A holding verdict has a force for every contact. Each pushes into the shape and asks for no more
   friction than the contact has, and together they balance exactly.
4. Adding a contact never frees a held shape.
5. A contact that's off the boundary or exactly on a corner is refused, and one that's inside an
   edge isn't.
6. The pins that are picked for me hold the shape, and none of them is spare. I'm only told that
   the candidates can't hold it if all of them together can't.
7. An outline that crosses or touches itself is refused, and on any other, contacts push toward the
   inside.
8. A motion's center, velocities and text all describe the motion that escapes.
9. `check` and `choose` always come to an answer or a refusal.
10. I'm never shown a turn that grazes a pin when a slide or a clear escape exists. A clear escape
    moves away from every contact, and a slide comes before a clear turn. When choosing, the
    candidates count as contacts here.

## Other rules that a user would notice
- An outline may end by repeating its first corner. Any other repeated corner is refused.
- Two contacts may be at the same point.
- `choose` blocks each escape with the candidate that the shape would move into fastest, or the
  earliest of those that tie, and then drops any picks that later ones made spare. Friction only
  decides which candidates can block it. These escapes needn't be the ones that `check` would show.
- A refusal names the first bad contact, and contacts come before candidates. A bad candidate is
  refused even if it wouldn't have been needed.
- Forces are scaled so that the largest x or y among them is 1 or -1. A motion is scaled so that its
  turn is 1 or -1, or if it's a plain slide, so that the larger of its x and y is.
- Of the escapes that rule 10 allows, any one may be returned. So a slide may run along some pins
  while another gets clear. The same input always gets the same answer.
