# Notes
README.md defines the terms that these rules use.

## Rules that must always hold
1. An escape motion really moves the shape, and presses into no contact at its first instant. A
   motion that's shown as loose really slips, and is never called an escape. A load only gives way
   by an escape that it drives, so never on a held shape.
2. If I'm told that my shape is held, no slide or turn gets past the contacts, and if I gave a
   margin, nothing slips. The verdict has a force for every contact. Each pushes into the shape and
   asks for no more friction than the contact has, and together they balance exactly.
3. If a load is borne, the forces balance it exactly, and no pin pulls, drags beyond its friction or
   exceeds its strength. No balance has a lower usage than I'm told, and of those with that usage,
   none has less total effort than the one that I'm shown.
4. Adding a contact never loses a hold or raises a usage, and lowering the margin never loses a hold.
5. The pins that are picked for me do all that I asked, whether that's to hold the shape, to hold it
   by a margin or to bear every load, and none of them is spare. I'm only told that no picks would
   do if my contacts and all the candidates together won't. When choosing for loads, a candidate
   that's at the same point as a contact or an earlier candidate is passed over, whatever its
   friction or strength. It isn't counted, so no pick shares a point with a contact or another pick.
6. I'm never shown a turn that grazes a pin when a slide or a clear escape exists. A clear escape
   moves away from every contact, and a slide comes before a clear turn. When choosing, the
   candidates that aren't passed over count as contacts here. Under a load, only the escapes that it
   drives count.
7. A motion's center, velocities and text all describe the motion that escapes or slips.
8. An outline that crosses or touches itself is refused, and on any other, contacts push toward the
   inside.
9. A contact that's off the boundary or exactly on a corner is refused, and one that's inside an
   edge isn't refused for where it is.
10. A strength of 0 or less is refused, after every other refusal. The general one comes first, even
    if every contact has its own, then the contacts' and then the candidates'.
11. Checking and choosing always come to an answer or a refusal.
12. A snapped contact is exactly on the outline and within the tolerance of where I measured it, and
    no point of the outline is nearer. Of equally near points, it's on the lowest-numbered edge.
    Snapped contacts keep their order, friction and strength, and checking and choosing never refuse
    them for where they are. One that checking already accepts comes back unchanged.
13. A negative tolerance is refused first. Otherwise snapping only refuses the first contact that's
    farther from the outline than the tolerance, or whose nearest point is a corner.

## Other rules that a user would notice
- `choose` blocks each escape with the candidate that the shape would move into fastest. Friction
  only decides which candidates can block it. These escapes needn't be the ones that `check` shows.
- `choose_with_margin` starts from the picks of `choose`. It blocks each slip with the candidate
  that has the greatest press, friction included.
- `choose_for_loads` starts from the picks of `choose_with_margin`, if there's a margin. For each
  load in turn, it adds the candidate that could resist hardest, strength included. From 16 picks
  on, it adds several at once. A load that fails by less than about one part in ten million may only
  get its picks after the spare ones are dropped, and then they're dropped again.
- All three take the earliest of the candidates that tie, and end by dropping the picks that later
  ones made spare, earliest in my list first.
- In a tie for the nearest point, a corner counts as being on both of its edges. If it wins, the
  contact is refused, even though a point inside a later edge is just as near.
- With an exponent, a number is written out as briefly as it can be, to count its digits, but with a
  0 before the point if it's below 1. So "1e4999" and "1e-4999" are just within the usual limit, and
  0 is read with any exponent. The part before the exponent has to be within the limit too.
- Of the balances that rule 3 allows, any one may be returned, so like pins may bear unlike shares.
- Of the escapes that rule 6 allows, any one may be returned. So a slide may run along some pins
  while another gets clear. A loose motion may be any that slips, even a turn where a slide would.
- The same input always gets the same answer.
