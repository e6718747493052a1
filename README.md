# Ski Lift Queue Maze

A planner for the fences in front of a ski lift. You set out fences on a measured plan, and the
page finds the lanes between them, stands people on skis in each one, and plays a rush through. It
shows who waits longest and why, and where the line spills onto the slope. Then it prints a setup
plan with the anchor posts, light posts and nets that the crew needs.

It's one web page with no server, written in Stet. **Stet's pages are experimental,** and this one
has only been tried in Chromium.

    stet run --watch    # serves it at http://127.0.0.1:8080 (needs Node 22.15 or later)
    stet test           # runs the tests
    stet prove          # proves the claims
    stet release        # writes the site to site/dist

## Limits

- **An area with a gap holds too few,** so its spills look larger and earlier than they'd be. Only
  the easier branch of a fork holds people there, the middle of a pen over 6 m wide holds nobody, and
  rows narrow toward a narrow gate or in a step of over 3 m. Close the gap, and it fills.
- **The largest pen is slow.** One of 46 m by 45 m takes about a second for each step of a drag, and
  up to 8 s with 300 short fences scattered in it. A frame of a drag takes about 35 ms in Side entry,
  and 50 ms in Four turnstiles.
- **A blind branch that's 4 m wide or more may have a few people past its first meter.** A way swings
  into so wide a mouth, and its rows were always counted. They stay if the plan would otherwise hold
  fewer than it did. For example, two stand in a branch of 5 m off a lane of 2 m.
- **In a pen or a lane that slants,** the straight rows that it's held to face the station or the
  entrance. Files along its slant may fit one more person each, if they only just fit.
- **A narrow wing of a pen can count as blind,** and a wide, shallow dead end as a corner. Areas has
  the rule.
- **A loop round a free-standing fence is judged by the bay that it's in,** as if that fence weren't
  there. So a detour that's meant to fill stays empty if its bay is blind, as one 6 m wide and 10 m
  deep is. A divider that skiers can't get right round, such as one that comes up to an entrance,
  can still turn a dead end into one long lane, which fills.
- **Only an exact tie gives equal turns.** A stub that's 2 m from a lane's way can tip it, and
  change a wait by minutes. In a pen over 6 m wide, ties are common even if it's lopsided. Any merge
  that the undecided lane may or may not go through becomes part of its one merge, so more than
  three lanes can end up with equal turns. That lane is drawn along just one of its ways, so lanes
  that mirror each other get the same share, but may not hold the same number.
- **A gate that a fence splits** between two areas takes one turn, which they share. If one of them
  has other gates and seats to spare, and there's a third area, the hourly flows can differ from
  those of the rush.
- **A gate of 1 m is unused** if the fence at its post leans over it by more than about 30°.
- **A pen can hold up to three tenths fewer** if its entrances are drawn in another order.
- **A lane that only just fits its files loses one on a slant.** One of 1.5 m by 14 m holds 14, and 7
  once its far end is 2 m across.
- **Someone just outside an entrance can be counted** in a lane that slants.
- **A lane along the wall fills past its gate** once it's over 3 m wide.
- **Widening a lane can swap who waits,** since its way may then pass the side lanes without joining.
- **A gap leaves an area only the gates that its ways end in.** The warning doesn't say so, and the
  other gates stay green.
- **An entrance that's fenced off from the slope is still open,** with no warning.
- **A T on a slanting fence can take an extra post and net,** if it overshoots by a few centimeters.
- **The sheet's fence numbers can run together,** or stand on the wrong fence at a crossing.
- **An earlier plan can go by being looked at.** With five kept, bringing back the oldest over a new
  plan pushes it off the list, and Undo doesn't put it back there.
- **A crowd's slider can show a number that isn't saved,** if a touch on it is interrupted.
- **Pinching to zoom can edit the plan,** since the first finger uses the tool. Undo takes that back.

## Using it

- **Drag** a fence, a post, an entrance or a yellow merge. Every figure follows as you drag.
- **Nudge** what's selected with the arrow keys. A run of them leaves things where one drag of that
  distance would, and each press can be undone. The run ends when you select or change anything, and
  posts that are together then are tied. Shift unties a fence from that press to the end of the run.
  A press that the site's edge stops doesn't count.
- **Draw** fences, merges, entrances and gates with the tools. A lane along the station needs only
  one fence, since the wall can be its other side. A new entrance faces into its lane where the page
  can tell which way that is, and Turn round reverses it.
- **Gates that overlap** are one gate between their outer ends, whether you draw, drag or nudge them
  there, or open a plan that was saved so. Gates that only touch stay separate, and one that passes
  over another in a drag or a run of arrow keys leaves it as it was.
- **Erase** cuts a gap between the grid points nearest to where the stroke starts and ends on a
  fence. What's left of a slanting one may bend for that, but keeps its outer ends, and stays tied
  to whatever ended on it.
- **Set** each entrance's crowd under Waits, and the lift and the site under Lift and site. A
  field that refuses a number says which ones it takes, and the plan stays as it was.
- **Play** the rush, or slide to any moment of it.
- **Setup plan** is the sheet to print.

Under Examples, compare Side entry with Three abreast, which have the same crowds. The plan is kept
in your browser, and can be downloaded and opened again. `?` shows the help and the keys.

When an example or a file replaces your plan, it's kept under **Earlier plans**, unless it's an
unchanged example. That menu offers the latest five, also after a reload. Bringing one back replaces
the present plan in the same way, and can be undone. A plan that's kept already moves to the top. If
the browser can't keep your plan, it's replaced only if you choose to download it first.

If the saved plan can't be read, the page opens on Side entry and says so. It offers that text to
download, through any edits and reloads, until you discard it.

## Posts

Each end of a fence has an *anchor post,* which is drawn as a square. Every other post is a *light
post,* and is a dot. Gates, entrances and the station's wall take neither.

A post that fences share is still one post. It's an anchor if any of them ends there, as at a corner
or in a T, and it's light where they only cross. The Fences table lists it with the first fence that
needs it, so a row can have more or fewer than two anchors, and each column adds up to its total.

The panel has both counts under Posts. On the sheet, posts are drawn over signs and tags, so that
they can all be counted, and they print in black.

## Areas

An *area* is the snow that skiers can reach from the middle of an open entrance, with 1 m of room,
without crossing an entrance. Entrances whose snow joins share an area. It's *fenced in* if it has
no gap. The station's wall helps to close it, and the site's edge doesn't. Skiers need 1 m between a
fence and the station's front, at a gate just as at the wall, so a narrower slot joins no areas and
leads to no gate. In an area that's fenced in:

- **Every branch fills** that's wide enough for skis and leads on to a gate, and so do pens, funnels
  and steps of any width, and plain lanes that slant. Those hold at least nine tenths of what
  straight rows would, or one person fewer, and no area holds more than one person to 1.35 m². A
  *plain lane* is two parallel fences up to 6 m apart, with gates all across its front. One that
  doesn't slant keeps the rows along its way. So do other lanes that are nowhere over 3 m wide, if
  they add up to 18 m or would gain very little.
- **People face the way that the line moves,** to within 60°, and it moves forward round even a long
  branch. Where turning toward a narrow gate would cost over a tenth, they may be up to 90° off.
- **A blind or pinched branch stays empty** beyond its first meter. *A dead end is blind if it's
  deeper than the square of half its mouth:* 1 m behind a mouth of 2 m, 4 m behind one of 4 m, or
  9 m behind one of 6 m. Anything shallower is a pen's corner. A mouth is a straight line from a
  post to a side, which cuts the dead end off from every entrance and gate. One that's over 3 m wide
  has to start at a post that juts into the snow, so a four-sided pen that's larger than that fills
  to its corners. A blind branch adds nothing to the depth of a wider dead end that it's off.
  *A fence that skiers can get right round never makes a dead end less blind,* even across its mouth.
- **Everyone is counted in just one lane.** A branch counts toward the lane that it forks from, and
  the plan also shows what it holds, on a dark tag. Lanes that share a pen each get the part that's
  nearest to them. A fork that rejoins isn't a merge, and earns no extra turn.
- **Each gate takes a turn at the lift,** if it's at least 1 m wide and skiers can get to it. An
  area has the turns of all its gates, and always at least one. Its lanes merge where their ways
  join, or at the gates at the latest, and share those turns. An unneeded turn passes on.
- **Where a lane could join either of two others equally well,** all three take equal turns at one
  merge. Where one way is easier, however slightly, it decides. This holds in an area with a gap too.
- **The rush fills branches side by side,** from the front, and spills only once they're all full.

In an area with a gap, people stand only along each entrance's easiest way, and only the gate at the
end of that way takes a turn. Lanes whose easiest ways could end in the same gate share their turns,
at the gates that one of them is sure to use, or at just one if there are none. If any entrance is
open, a gate that's in no area is marked as unused.

## The rules that it keeps

Each rule says which part of it is proved, and which is only tested. These gaps apply to them all:

- **How many people a lane holds is only tested.** Lanes that held nobody would meet every proof.
  It's also only tested which areas are fenced in, that filling one never leaves it with fewer, which
  way people face, and that they stand between their lane's sides.
- **Where lanes merge, and which gates they take turns at, is only tested.** The proofs about turns
  take both as given. They don't rule out a merge in the wrong place.
- **Editing, and all that the page draws and prints, are only tested.**
- No proof rules out a crash, or a calculation that never ends.

Limits, above, has cases where the first two go wrong, and REVIEWS.md has their plans.

**The flows from all lanes add up to no more than the lift carries.** That's proved of the hourly
flows, and so are these:

- They add up to what the lift carries, or to what comes to the open entrances if that's less.
- No entrance sends more people than come to it, and a closed one sends nobody.
- Each open entrance has just one chain of lanes to the lift.
- At a merge, a lane with people waiting is at most one turn behind another. The same holds for
  gates at the lift.

The waits come from the rush, below, and not from these flows. Shares such as "1 seat in 4", the
reason that's given for a long wait, and which gates are unused are only tested.

**No stretch of the station's front belongs to two gates that each take a turn.** It's proved that
turns are only ever worked out for gates that don't overlap. It's also proved that joining gates
opens just the same stretches, and keeps the post between two that only touch. That the plan and the
sheet show those same gates is only tested.

**In a plan that's its own mirror image, entrances that mirror each other get the same share.**
That's only tested, on pens with dividers, loose fences and gaps, drawn in any order.

**A lane that's too narrow for skis, or never reaches a gate, adds no capacity.** It's proved that
every lane that's counted lies along a *way*, and that an entrance is open whenever it has one. A way
runs from the middle of an entrance to a gate, over a lattice of points 25 cm apart. Each of its
points is at least 50 cm from every fence and from the station's wall. It goes straight in until it's
18 cm from its own entrance, and after its first point it stays that far from every other. It comes
within 50 cm of a gate only where someone could be heading straight or slantwise into it.

It's also proved that no way or trail gets between the station's front and a fence that ends 50 cm
from it. That the gates behind such a fence are unused is only tested.

That blind or pinched branches off an open lane stay empty is only tested. So are whether a closed
lane is called too narrow or shut, whether a gap in the fences is reported, and that the easiest way
is chosen. The lattice can miss a tight opening on a slant. Tests show that a straight lane of 1.25 m
is open at a range of slants, that one of 1 m is open with its entrance at up to 76°, and that a gate
has to be 1 m wide.

**Everyone who's counted stands on the site, and can ski on from there to a gate.** It's proved that
their middle is on the site. It's also proved that a straight line of up to 3 m, which touches no
fence, takes them to their lane's way or to a skiable trail that joins it. That line isn't proved to
be wide enough for skis, or to cross no entrance.

**Nobody is counted with their skis through a fence, through the wall, over the site's edge, or on
someone else's.** It's proved that everyone has passed a check against each of those, and against
people in other lanes too. That the checks measure rightly, and leave room for the skis that are
drawn, is only tested.

**A post that two fences share is counted once.** These are proved:

- No post is listed twice, and the list of fences adds up to the totals of posts and nets.
- Fences that cross, or meet at a corner or in a T, share one post there. A crossing is rounded to
  the nearest centimeter.
- Fences that overlap along one line have the same posts all through the overlap.

It's only tested that there are just enough posts between one joint and the next, and that each piece
of fence gets just one net.

**Both ends of every fence have an anchor post.** It's proved that the anchors are just the fences'
ends, that no post is of both kinds, and that the list of fences adds up to the total of each kind.
That a shared post is listed with its first fence is only tested.

**In the rush, nobody is lost or boards twice, and no lane has more people in it than it holds.**
That's proved after every seat, for both the waits and the playback, and so are these:

- Everyone who's due at an open entrance has come, and is in just one line or has had just one seat.
- No seat goes empty while anyone waits, and the rush is over only when everyone has boarded.
- A line spills onto the slope only when every lane from its entrance to the gate is full. Another
  lane's part of the same pen may still be empty.
- At any moment that's shown, no more people have boarded than the lift had seats for.
- The turn passes over a gate only if nobody is left waiting for it.

**The waits and spills themselves are only tested,** against answers worked out by hand and a simple
model of one lane. It's also only tested that each seat goes to the gate and the lane whose turn it
is, that nobody boards early or jumps their line, that branches fill side by side, and that a long
rush settles to the hourly flows.

**Choosing an example or opening a file never loses the plan that you were working on.** It's proved
that a plan which is kept goes to the top of Earlier plans, is there once, and pushes out at most the
oldest of five. That every replacement keeps the plan first, and that the list outlasts a reload,
are only tested.

**The number fields take just the numbers that a plan can hold.** The limits are proved to match.
That each field uses and names its own is only tested. That a plan's pieces are on its grid and its
site is checked whenever a plan is made or opened.

## What it assumes

The brief leaves these open, so they're this page's choices. None has been checked at a real lift.
The owner has accepted the skier's size, the 1 m lane, gates that take turns, and one net to a bay.
They've also accepted the site's edge as open snow, both whole skis being on the site, a shared net
for fences under 1 cm apart, and lanes that merge in their gate. And they've accepted what Using
it says of a plan that the browser can't keep, one that's kept already, and a run of arrow keys.
Keeping skis out of the wall outranks keeping an old count. They've also accepted the few people in
the wide mouth of a blind branch, since a real line bulges there too, and five more choices: which
dead ends are blind, how far people may face from the line, one turn for a gate that a fence splits,
starting from an entrance's middle, and how lanes divide a pen that they share. They've accepted
three choices on anchor posts: a shared post is an anchor if any fence ends there, it's listed with
its first fence, and a bend or a joint in a straight line gets one.

- A person on skis takes 1.8 m by 75 cm, and a lane has to be 1 m wide. On a slant it may need about
  25 cm more, since ways are searched on a lattice. A straight lane that runs across or down is as
  open with a slanting entrance as with a square one, so there's no limit to that slant.
- The rows along a way, which are all that an area with a gap holds, need a side within 3 m to their
  left and their right. A side may have an opening in it, but a fence that's all ahead of their skis,
  or all behind, isn't one. So open snow holds nobody.
- A side is a fence, or the station's wall, which takes no posts or nets. The wall is a side where
  skiers run along it, at up to 45°, with a fence across from it, and for 3 m beyond each end of
  that stretch. It's never both sides, and isn't one for a lane that only comes up to it.
- Where a lane steps aside to its gate, round a fence that's within 3 m in front of that gate, up to
  3 m of wall between the gate and the lane's outer fence counts just as a fence there would.
- Nobody stands in the station or has a ski in its wall, though their tips may reach into a gate.
- Nobody is counted with a ski over the left, right or bottom edge of the site. An edge isn't a
  fence, though: it's no side of a lane, and a way needs no room from it.
- Skiers start from the middle of their entrance, and their lane follows the easiest way to a gate,
  which is short and roomy. They never cross another entrance. So a divider that comes right up to
  an entrance shuts off the lane on its far side.
- A gap is reported when someone can ski to a gate without crossing any entrance, from the edge of
  the site or from just outside an open entrance.
- Lanes take turns one person at a time, however wide they are, and gates take turns at the lift.
  Lanes that come to the same gates merge there at the latest, and share their turns. To give a lane
  a turn of its own, fence it off with its own gate. Joins under about 2 m apart are one merge.
- People come at an even pace for the whole rush, and then stop coming. They don't change lanes or
  give up, every seat can be filled, and walking takes no time. Those who'd come to a closed
  entrance are left out, and the page says so.
- The wait that's shown is the longest of the rush, from joining the line to getting a seat. An
  hourly flow is the one that the lanes settle to once they've filled.
- A net closes one bay between two posts, and bays are evenly spaced between a fence's joints.
  Fences that run between the same two posts share that net, even if they aren't quite in line.
  Gates and entrances take no posts of their own.
- Things stand on a 50 cm grid, on a site of up to 48 m each way, with up to 300 fences, 12 gates
  and 6 entrances. On the slope, only the nearest part of a large crowd is drawn, but all are counted.

## The code

It's all in site/src, with each file's tests beside it, and the longer lemmas in site/src/proofs.

| For | Files |
|-|-|
| The plan | geometry, vector, layout, plan, examples, kept |
| Posts and nets | materials |
| Lanes and capacity | ways, terrain, frontier, routes, ties, merges, center_line, sides, spots, maze |
| Filling an area | snow, areas, current, dead_ends, rows, pens, stands, branches |
| Flows and waits | turns, flows, queues, rush, forecast, crowd, report, wording |
| Editing | targets, tools, frame, limits |
| State | desk, hand, playback, commands, plan_files, earlier_plans |
| Views | app, top_bar, unread_plan, tool_bar, board, drawing, skiers, timeline, panel, waits_panel, number_field, sheet, help |

The first six rows have no vars or views. The page uses Stet's look, data_table, zoomable, undo,
uploads, icons, dialog, menus, tabs, toasts, tooltips and shortcuts. It leaves out extra/panes,
because the side panel needs only one width and goes below the plan on a phone, and it uses
extra/gestures only through zoomable, because the plan has edges.
