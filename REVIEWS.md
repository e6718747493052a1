# Reviews

Bugs 1, 2, 3, 5 and 6 have since been fixed. README.md's limits have what still happens.

## 2027-01-09, at 313af6f

I ran about 15,000 generated plans through the rules (pens, funnels, mazes, mirror images and
scattered fences), and checked the answers with separate geometry. On 150 more, Chromium gave the
same totals and verdict. In Chromium I also tried drawing things twice, dragging while zoomed or
right after typing, odd names, files that were cut short, replacing plans and getting them back, two
tabs, the largest pen, and printing to PDF in dark mode and with 300 fences. I saw no panic, no skis
through a fence or on someone else's, no wrong count of anchors, and no flow beyond the lift's.

Positions are meters across / down. The site is 32 by 20 m, the lift carries 2,400 an hour, the rush
lasts 30 minutes, and entrances face the station. Each bug was seen in Chromium, and none of them
brings a warning.

### Bugs, worst first

**1. A lane of 6 m that slants a little holds 7, where 35 fit.**
- Input: fences 10/0 to 10/9 and 16/0 to 16/9, a gate from 10 to 16, and A from 10/9 to 16/9, with
  3,000 an hour. It holds 40. Drag the post at 10/9 to 10.5/9, and it holds 35. Then drag the one at
  16/9 to 16.5/9.
- Right: about 35. It's fenced in and 5.99 m wide, so five rows of seven fit. The same shape 6.5 m
  wide holds 40. README.md lets a plain lane keep the rows along its way, but not lose four in five.
- Seen: it holds 7, in one row halfway down, and the rest is empty. The spill starts after 48 s,
  where the straight lane's starts after 4 min 06 s. Fences 10/0 to 16/14 and 16.5/0 to 22.5/14,
  with a gate and A across their ends, also hold 7, where 49 fit. Narrower lanes lose less: the first
  shape holds 20 of 25 at 4.5 m wide, and 12 of 15 at 3 m.

**2. A gate that's drawn over another gives one opening two turns.**
- Input: fences from 0 to 12 down at 10, 12, 16 and 18 across, and gates from 10 to 11.5 and from 16
  to 18. A is from 10/12 to 12/12, and B from 16/12 to 18/12, with 1,500 an hour each. Widen the first
  gate with the Gate tool, by a drag from 10/0 to 12/0 or a click at 11/0.
- Right: each still gets 1 seat in 2, and waits about 7 min 30 s, or else the gate is refused. The
  plan shows two equal lanes with one gate each, and two turnstiles can't stand in one place.
- Seen: "B waits up to 12 min 02 s, and A only 1 s. Taking turns gives B 1 seat in 3, and A 2 in 3."
  The old gate is hidden under the new one. The setup plan lists three gates, with two from 10/0.

**3. In a plan that's its own mirror image, one side waits 9 minutes and the other 1 second.**
- Input: fences 10/0 to 10/14, 16/0 to 16/14, 13/0 to 13/5, 12/11 to 12/14, and 14/11 to 14/14. Gates
  run from 10 to 13 and from 13 to 16. A, B and C are 14 down, from 10 to 12, 12 to 14 and 14 to 16,
  with 1,000 an hour each.
- Right: A and C get the same share and about the same wait, since nothing on the snow tells them
  apart. B can reach both gates equally well.
- Seen: "C waits up to 9 min 03 s, and A only 1 s. Taking turns gives C 1 seat in 4, and A 1 in 2."
  The left turnstile lane stays empty while 272 stand on the slope. With other gates, it's A that
  loses. Of 630 such plans, with three to five entrances, 133 had lopsided shares.

**4. Some small pens and funnels hold under nine tenths of straight rows,** which README.md promises.
- Input: fences 14/0 to 14/2.5 to 16/6, and 22/0 to 22/2.5 to 18.5/6, a gate from 19.5 to 22, and A
  from 16/6 to 18.5/6.
- Right: at least 20, since rows of 10, 8 and 4 fit, facing the station.
- Seen: 19. Fences 9.5/0 to 9.5/3.5 and 18.5/0 to 17.5/3.5, with a gate from 12.5 to 15 and A across
  their ends, hold 9, where one row has 11. Each case that I found, other than bug 1, was one person
  short.

### For the owner to decide

These are named in README.md, or follow from its rules, but could mislead someone.

- **A wide dead end adds capacity.** A lane of 2 m by 16 m holds 16. With a dead end off it that's 6 m
  wide and 9 m deep, it holds 49, and if that's 9.5 m deep, 21. You accepted this rule, but the brief
  says that a lane which never reaches a gate adds nothing.
- **A gate that a fence splits gives flows that disagree with the waits.** Fences run from 0 to 12
  down at 6, 10, 12, 16 and 18 across, with gates from 6 to 8, 8 to 12 and 16 to 18. A, B and C close
  the three lanes, with 1,000, 3,000 and 3,000 an hour. B is shown with 534 an hour and C with 866,
  while the rush's spills of 1,188 and 1,088 mean about 600 and 800.
- **A kept plan can go by being looked at.** With five kept, bring back the oldest over a new plan,
  press Undo, and reload. That oldest plan is no longer offered.
- **A lane that only just fits its files loses one at any slant.** One of 1.5 m by 14 m holds 14, and
  7 once its far end is moved 50 cm across, which makes it 1 mm narrower.
- **A T on a slanting fence can take an extra post and net.** With a fence from 4/4 to 14/7.5, one from
  7/12 to 7/5 overshoots by 5 cm. The crew gets an anchor and a light post 5 cm apart, with a net
  between them.
- **Someone just outside an entrance can be counted.** With fences 9/0 to 11/4.5 and 13.5/0 to 17/4.5,
  and a gate and A across their ends, one of the 12 has their middle 21 cm outside A.

## 2027-01-09, second review, at e5ae481

I looked where the review above didn't: at fences that nearly touch the station, dead ends with
something in them, one plan drawn in different ways, touch, and the printed pages themselves. Its four
bugs are still open, since no code has changed.

I ran 1,200 generated mazes shifted, mirrored, in another order and with their fences joined up, and
2,016 pens with their entrances in both orders. A separate model of the rush gave the same waits and
spills on all 1,200, from the page's own lanes. Exact arithmetic gave the same posts and nets on those,
and on 2,984 of 3,000 sets of scattered fences. The other 16 were within 1.5 cm of needing another
post. All 752 slanting pinches of 80 to 99 cm were closed, and nothing panicked. In Chromium I also
tried dragging the merges of three examples, keys while the sheet is open, going Back after another
tab had saved, and A4 prints with long names and of the largest site.

Positions and settings are as above. Each bug was seen in Chromium, and none brings a warning.

### Bugs, worst first

**5. Skiers get through a slot of 50 cm in front of the gates, which changes who waits.**
- Input: fences from 0 to 14.5 down at 10, 14 and 15.5 across. Four gates of 1 m lie from 10 to 14, and
  a fifth from 14 to 15.5. A is from 10/14.5 to 14/14.5, with 3,000 an hour, and B from 14/14.5 to
  15.5/14.5, with 900. A gets 4 seats in 5, and B waits 21 min 53 s, with 194 on the slope. Now start
  the middle fence at 14/0.5.
- Right: the same shares and waits. Skiers need 1 m, so the lanes are still two areas.
- Seen: the lanes merge, and each gets 1 seat in 2. B waits 1 s and never spills, and A's spill goes
  from 500 to 710. In Four turnstiles, erasing from 18/0.5 to 18/0 also gives each 1 seat in 2.
- It goes wrong the other way too. In the first plan, shut three of A's gates with a fence from 11/0.5
  to 14/0.5. They should be unused, as they are with that fence from 11/0 to 14/0, where A gets 1 seat
  in 2 and B waits 1 s. But they keep their turns, so A has 4 in 5, and B waits 21 min 53 s.

**6. Two lanes that never reach a gate add 29 people, if they join at their dead end.**
- Input: fences 10/0 to 10/18, 12/0 to 12/12, and 16/0 to 16/18, a gate from 10 to 12, and A from 10/18
  to 16/18, with 3,000 an hour. It holds 34, and the dead end on the right is empty. Now divide that
  dead end with a fence from 14/2 to 14/12.
- Right: no more than about 34. The brief says that a lane which never reaches a gate adds no
  capacity. The dead end is still 12 m deep behind a mouth of 4 m, so it's blind by README.md's rule.
- Seen: 63. People go up one lane, turn at the wall, and come back down the other, facing away from
  the lift. The spill starts after 6 min 24 s, in place of 3 min 30 s. If the divider ends at 14/11.5,
  it holds 31, and if at 14/14, 61. A fence of just 1 m, from 14/11.5 to 14/12.5, gives 64.

**7. A pen holds 19 or 27, depending on which entrance was drawn first.**
- Input: fences 10/0 to 10/7, 15.5/0 to 15.5/1, and 15.5/3 to 15.5/7, and a gate from 10 to 12. Draw
  one entrance from 10/7 to 15.5/7, and one from 15.5/3 to 15.5/1, which faces left into the pen.
- Right: the same number in either order, since the crew sets out the same things.
- Seen: 19 in that order, and 27 in the other. Of the 2,016 pens, 281 changed with the order, and none
  by more than this one's three tenths.

**8. A crowd's slider shows a number that isn't saved, if the touch is interrupted.**
- Input: case 1 of TICKET.md, with 900 an hour, on a phone's screen. Slide A's crowd to the right, and
  cancel the touch, as a phone does when a call comes in. I sent the cancel through DevTools.
- Right: it goes back to 900, as an interrupted drag on the plan does, or else the new number is saved.
- Seen: the field stays at 3,150, and the setup plan says "Waits up to 9 min 23 s, with 365 on the
  slope". After a reload it's 900 again, and "Waits up to 1 s".

**9. The sheet's fence numbers can run together, or stand on the wrong fence.**
- Input: draw fences from 10/0 to 10/9, 11/9 to 11/0, 18/2 to 24/8, and 18/8 to 24/2, in that order, and
  open the setup plan.
- Right: each number can be read, and is by its own fence, since the Fences table goes by them.
- Seen: the first two read as a single "12" in the middle of their lane. The 3 is on fence 4, and the
  4 on fence 3. If the lane's fences are numbers 11 and 12, their digits overlap.

### For the owner to decide

- **Widening a lane can swap who waits.** A lane from 10 across is 19 m long, with a gate all across
  its front, and C across its back. Side lanes of 1.5 m join it from the left, A's at 4 down and B's at
  10.5, and each entrance has 1,000 an hour. At 6 m wide, A waits 21 s and C 9 min. At 8 m, A waits
  9 min and C 2 s, since C's way passes the others without touching them.
- **A gap takes an area's turns away, and the warning doesn't say so.** In bug 5's first plan, erase
  from 10/10 to 10/11.5. B's wait falls from 21 min 53 s to 1 s. The warning only says that pens and
  branches aren't counted, and all four of A's gates stay green.
- **A lane along the wall fills past its gate, once it's over 3 m wide.** Fences run 2/0 to 2/3 to
  28/3, with a gate from 18 to 20, and A from 28/3 to 28/0. It holds 20. At 3.5 m wide it holds 53, with
  31 of them in the 16 m beyond the gate. That follows from the rule for mouths that you accepted.
- **An entrance that's fenced off from the slope is still open.** Shut the back of a lane with a fence,
  50 cm behind its entrance. Nobody could get in, but 2,400 an hour board, with no warning.
- **Pinching to zoom can edit the plan.** With Fence, Merge, Gate or Entrance in hand, the first finger
  draws one. With Move or Erase, it moves or cuts a fence that it lands on. Undo takes that back.
