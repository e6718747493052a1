# Reviews

## 2027-01-09, at 313af6f

I ran about 15,000 generated plans through the rules (pens, funnels, mazes, mirror images and
scattered fences), and checked the answers with separate geometry. On 150 more, Chromium gave the
same totals and verdict. In Chromium I also tried drawing things twice, dragging while zoomed or
right after typing, odd names, files that were cut short, replacing plans and getting them back, two
tabs, the largest pen, and printing to PDF in dark mode and with 300 fences. I saw no panic, no skis
through a fence or on someone else's, no wrong count of anchors, and no flow beyond the lift's.

Positions are meters across / down. The site is 32 by 20 m, the lift carries 2,400 an hour, the rush
lasts 30 minutes, and entrances face the station. Each bug was seen in Chromium, and none of them
brings a warning.

### Bugs, worst first

**1. A lane of 6 m that slants a little holds 7, where 35 fit.**
- Input: fences 10/0 to 10/9 and 16/0 to 16/9, a gate from 10 to 16, and A from 10/9 to 16/9, with
  3,000 an hour. It holds 40. Drag the post at 10/9 to 10.5/9, and it holds 35. Then drag the one at
  16/9 to 16.5/9.
- Right: about 35. It's fenced in and 5.99 m wide, so five rows of seven fit. The same shape 6.5 m
  wide holds 40. README.md lets a plain lane keep the rows along its way, but not lose four in five.
- Seen: it holds 7, in one row halfway down, and the rest is empty. The spill starts after 48 s,
  where the straight lane's starts after 4 min 06 s. Fences 10/0 to 16/14 and 16.5/0 to 22.5/14,
  with a gate and A across their ends, also hold 7, where 49 fit. Narrower lanes lose less: the first
  shape holds 20 of 25 at 4.5 m wide, and 12 of 15 at 3 m.

**2. A gate that's drawn over another gives one opening two turns.**
- Input: fences from 0 to 12 down at 10, 12, 16 and 18 across, and gates from 10 to 11.5 and from 16
  to 18. A is from 10/12 to 12/12, and B from 16/12 to 18/12, with 1,500 an hour each. Widen the first
  gate with the Gate tool, by a drag from 10/0 to 12/0 or a click at 11/0.
- Right: each still gets 1 seat in 2, and waits about 7 min 30 s, or else the gate is refused. The
  plan shows two equal lanes with one gate each, and two turnstiles can't stand in one place.
- Seen: "B waits up to 12 min 02 s, and A only 1 s. Taking turns gives B 1 seat in 3, and A 2 in 3."
  The old gate is hidden under the new one. The setup plan lists three gates, with two from 10/0.

**3. In a plan that's its own mirror image, one side waits 9 minutes and the other 1 second.**
- Input: fences 10/0 to 10/14, 16/0 to 16/14, 13/0 to 13/5, 12/11 to 12/14, and 14/11 to 14/14. Gates
  run from 10 to 13 and from 13 to 16. A, B and C are 14 down, from 10 to 12, 12 to 14 and 14 to 16,
  with 1,000 an hour each.
- Right: A and C get the same share and about the same wait, since nothing on the snow tells them
  apart. B can reach both gates equally well.
- Seen: "C waits up to 9 min 03 s, and A only 1 s. Taking turns gives C 1 seat in 4, and A 1 in 2."
  The left turnstile lane stays empty while 272 stand on the slope. With other gates, it's A that
  loses. Of 630 such plans, with three to five entrances, 133 had lopsided shares.

**4. Some small pens and funnels hold under nine tenths of straight rows,** which README.md promises.
- Input: fences 14/0 to 14/2.5 to 16/6, and 22/0 to 22/2.5 to 18.5/6, a gate from 19.5 to 22, and A
  from 16/6 to 18.5/6.
- Right: at least 20, since rows of 10, 8 and 4 fit, facing the station.
- Seen: 19. Fences 9.5/0 to 9.5/3.5 and 18.5/0 to 17.5/3.5, with a gate from 12.5 to 15 and A across
  their ends, hold 9, where one row has 11. Each case that I found, other than bug 1, was one person
  short.

### For the owner to decide

These are named in README.md, or follow from its rules, but could mislead someone.

- **A wide dead end adds capacity.** A lane of 2 m by 16 m holds 16. With a dead end off it that's 6 m
  wide and 9 m deep, it holds 49, and if that's 9.5 m deep, 21. You accepted this rule, but the brief
  says that a lane which never reaches a gate adds nothing.
- **A gate that a fence splits gives flows that disagree with the waits.** Fences run from 0 to 12
  down at 6, 10, 12, 16 and 18 across, with gates from 6 to 8, 8 to 12 and 16 to 18. A, B and C close
  the three lanes, with 1,000, 3,000 and 3,000 an hour. B is shown with 534 an hour and C with 866,
  while the rush's spills of 1,188 and 1,088 mean about 600 and 800.
- **A kept plan can go by being looked at.** With five kept, bring back the oldest over a new plan,
  press Undo, and reload. That oldest plan is no longer offered.
- **A lane that only just fits its files loses one at any slant.** One of 1.5 m by 14 m holds 14, and
  7 once its far end is moved 50 cm across, which makes it 1 mm narrower.
- **A T on a slanting fence can take an extra post and net.** With a fence from 4/4 to 14/7.5, one from
  7/12 to 7/5 overshoots by 5 cm. The crew gets an anchor and a light post 5 cm apart, with a net
  between them.
- **Someone just outside an entrance can be counted.** With fences 9/0 to 11/4.5 and 13.5/0 to 17/4.5,
  and a gate and A across their ends, one of the 12 has their middle 21 cm outside A.
