# Notes

## Open questions about the spec
There are none.

## Rules that must always hold
1. An escape motion really moves the shape, and presses into no contact at its first instant.
2. If I'm told that my shape is held, no slide or turn gets past the contacts.
3. A holding verdict has a force for every contact. Each pushes into the shape and asks for no more
   friction than the contact has, and together they balance exactly.
4. Adding a contact never frees a held shape.
5. A contact that's off the boundary or exactly on a corner is refused, and one that's inside an
   edge isn't.
6. The pins that are picked for me hold the shape, by the margin if I gave one, and none of them is
   spare. I'm only told that the candidates can't hold it if all of them together can't. Picks for
   loads follow rule 16 instead.
7. An outline that crosses or touches itself is refused, and on any other, contacts push toward the
   inside.
8. A motion's center, velocities and text all describe the motion that escapes or slips.
9. Checking and choosing always come to an answer or a refusal, with or without a margin or loads.
10. I'm never shown a turn that grazes a pin when a slide or a clear escape exists. A clear escape
    moves away from every contact, and a slide comes before a clear turn. When choosing, the
    candidates that aren't passed over count as contacts here. Under a load, only the escapes that
    it drives count.
11. If I'm told that my shape is held by a margin, nothing slips. A motion that's shown as loose
    really slips, and is never called an escape. README.md defines slipping.
12. Adding a contact or lowering the margin never loses a hold.
13. If a load is borne, the forces balance it exactly, and no pin pulls, drags beyond its friction
    or exceeds its strength.
14. No balance has a lower usage than I'm told, so adding a contact never raises it. Of the balances
    with that usage, none has less total effort than the one that I'm shown.
15. A load only gives way by an escape that it drives, so never on a held shape.
16. The pins that are picked for my loads bear every one, and hold the shape by the margin if I gave
    one. None of them is spare. I'm only told that no picks would do if my contacts and all the
    candidates that aren't passed over won't do together.
17. A strength of 0 or less is refused, after every other refusal. The general one comes first, then
    the contacts' and then the candidates'.
18. A snapped contact is exactly on the outline and within the tolerance of where I measured it, and
    no point of the outline is nearer. Of equally near points, it's on the lowest-numbered edge.
19. Snapped contacts keep their order, friction and strength, and checking and choosing never refuse
    them for where they are.
20. A contact that checking accepts is snapped unchanged, at any tolerance of 0 or more.
21. A negative tolerance is refused first. Otherwise snapping only refuses the first contact that's
    farther from the outline than the tolerance, or whose nearest point is a corner.
22. A pick for my loads is never at the same point as a contact or another pick. A candidate that's
    at the same point as a contact or an earlier candidate is passed over, whatever its friction or
    strength. Choosing without loads passes over none.

## Other rules that a user would notice
- An outline may end by repeating its first corner. Any other repeated corner is refused.
- `choose` blocks each escape with the candidate that the shape would move into fastest, or the
  earliest of those that tie, and then drops any picks that later ones made spare. Friction only
  decides which candidates can block it. These escapes needn't be the ones that `check` would show.
- `choose_with_margin` starts from the picks of `choose`. It blocks each slip with the candidate
  that has the greatest press, friction included, or the earliest of those that tie. Then it drops
  the spare picks, earliest first.
- `choose_for_loads` starts from the picks of `choose_with_margin`, if there's a margin. For each
  load in turn, it adds the candidate that could resist hardest, strength included, or the earliest
  of those that tie. From 16 picks on, it adds several at once. Then it drops the spare ones,
  earliest first. A load that fails by less than about one part in ten million may only get its
  picks after that, and then the spare ones are dropped again.
- A refusal names the first bad contact, and contacts come before candidates. A bad candidate is
  refused even if it wouldn't have been needed, or would have been passed over.
- A contact that's beyond the tolerance is refused as too far, even if it's nearest to a corner.
- In a tie for the nearest point, a corner counts as being on both of its edges. If it wins, the
  contact is refused, even though a point inside a later edge is just as near.
- With an exponent, a number is written out as briefly as it can be, to count its digits, but with a
  0 before the point if it's below 1. So "1e4999" and "1e-4999" are just within the usual limit, and
  0 is read with any exponent. The part before the exponent has to be within the limit too.
- A general strength of 0 or less is refused even if every contact has its own.
- When choosing for loads, a margin of 0 asks for the shape to be held, and no margin doesn't.
- Without a load, forces are scaled so that the largest x or y among them is 1 or -1. A motion is
  scaled so that its turn is 1 or -1, or if it's a plain slide, so that the larger of its x and y
  is.
- Of the balances that rule 14 allows, any one may be returned, so like pins may bear unlike shares.
- Of the escapes that rule 10 allows, any one may be returned. So a slide may run along some pins
  while another gets clear. A loose motion may be any that slips, even a turn where a slide would.
  The same input always gets the same answer.
