# Ski Lift Queue Maze

This page helps a lift's supervisor to plan the fences in front of a ski lift. You set out fences on
a measured plan, and the page finds the lanes between them, stands people on skis in each one, and
plays a rush through. It shows who waits longest and why, and where the line spills onto the slope.
Then it prints a setup plan with the posts and nets that the crew needs.

## Using it

It's one web page with no server, written in Stet. Stet's pages are experimental, and this one has
only been tried in Chromium. To start it, run this with Node 22.15 or later, and open
http://127.0.0.1:8080.

    stet run --watch

### From fences to a setup plan

Positions are in meters across / down from the top left, and the lift's station runs along the top.

1. Under **Examples,** choose **Empty site.** It has one gate, from 15 to 17 across, and a lift that
   carries 2,400 people an hour. Its rush lasts 30 minutes.
2. With the **Fence** tool, drag from 15/0 down to 15/10, and then from 17/0 to 17/10.
3. With the **Entrance** tool, drag across the lane's open end, from 15/10 to 17/10. The panel now
   says that the lanes hold 10.
4. Under **Waits,** type 3000 for the number who arrive an hour at A, and press Enter. The flow is
   2,400 an hour, and A waits up to 7 min 30 s. Up to 290 people stand on the slope, starting after
   1 min 06 s.
5. Press **Setup plan.** The sheet lists 10 posts, of which 4 are anchor posts and 6 are light, and
   8 nets of 2.5 m. Press **Print** to take it out onto the snow.

To see what merges do, compare the examples Side entry and Three abreast, which have the same
crowds. Read [Limits](#limits) before you rely on a plan of your own.

### Doing more

- **Move** drags a fence, a post, a gate, an entrance or a yellow merge, and every figure follows as
  you drag. The arrow keys nudge what's selected.
- **Merge** and **Gate** draw those, and **Erase** removes a piece or cuts a gap in a fence.
- **Turn round** reverses an entrance. A new one faces into its lane if the page can tell which way
  that is.
- **Lift and site** has the settings for the lift, the rush, the site and the nets.
- **Play** runs the rush, and the slider beside it goes to any moment.
- Your plan is kept in your browser, and you can download it and open it again. Press `?` for the
  help and the keys.

## What's proved, and what's only tested

A proof covers every plan, while a test tries only some. No proof here rules out a crash, or a
calculation that never ends.

**Most of the figures rest on things that are only tested.**

- Only tests check how many people a lane holds, so lanes that held nobody would meet every proof.
  The same goes for which areas are fenced in, that they hold no fewer for it, that blind or pinched
  branches stay empty, which way people face, and that they stand between their lane's sides.
- Only tests check where lanes merge, which gates they take turns at, and which gates are unused.
  The proofs about turns take those as given. Tests also show that in a plan that's its own mirror
  image, entrances that mirror each other get the same share.
- The waits and spills are only tested, against answers worked out by hand and a simple model of one
  lane. So are shares such as "1 seat in 4", and the reason that's given for a long wait.
- Editing, and all that the page draws and prints, are only tested.

**The flows from all lanes add up to no more than the lift carries.** It's proved that the hourly
flows add up to what the lift carries, or to what comes to the open entrances if that's less. It's
also proved that no entrance sends more people than come to it, that a closed one sends nobody, and
that an open one has just one chain of lanes to the lift. So is that a lane with people waiting is
at most one turn behind another at a merge, and that the same holds for gates at the lift. The waits
come from the rush, and not from these flows.

**In the rush, nobody is lost or boards twice, and no lane has more people in it than it holds.**
That's proved after every seat, for both the waits and the playback, and so are these:

- Everyone who's due at an open entrance has come, and is in just one line or has had just one seat.
- No seat goes empty while anyone waits, and the rush is over only when everyone has boarded.
- A line spills onto the slope only when every lane from its entrance to the gate is full. Another
  lane's part of the same pen may still be empty.
- At any moment that's shown, no more people have boarded than the lift had seats for.
- The turn passes over a gate only if nobody is left waiting for it.

It's only tested that each seat goes to the gate and the lane whose turn it is, that nobody boards
early or jumps their line, that branches fill side by side, and that a long rush settles to the
hourly flows.

**A lane that's too narrow for skis, or never reaches a gate, adds no capacity.** It's proved that
every lane that's counted lies along a *way,* as [Lanes](#lanes) defines it, and that an entrance is
open whenever it has one. It's also proved that no way or trail gets between the station's front and
a fence that ends 50 cm from it. It's only tested that the easiest way is chosen, whether a closed
lane is called too narrow or shut, and whether a gap in the fences is reported.

**Everyone who's counted stands on the site, and can ski on from there to a gate.** It's proved that
their middle is on the site, and that a straight line of up to 3 m, which touches no fence, takes
them to their lane's way or to a skiable trail that joins it. That line isn't proved to be wide
enough for skis, or to cross no entrance.

**Nobody is counted with their skis through a fence or the wall, over the site's edge, or on someone
else's.** It's proved that everyone has passed a check against each of those, and against people in
other lanes too. That the checks measure rightly, and leave room for the skis that are drawn, is
only tested.

**No opening gets two turns for being in two gates.** It's proved that no plan has gates that
overlap, however it was made or opened, and that turns are only worked out for gates that don't.
It's also proved that joining gates opens just the same stretches, and keeps the post between two
that only touch.

**A post that two fences share is counted once.** These are proved:

- No post is listed twice, the anchor posts are just the fences' ends, and no post is of both kinds.
- The list of fences adds up to the totals of nets and of each kind of post.
- Fences that cross, or meet at a corner or in a T, share one post there. A crossing is rounded to
  the nearest centimeter.
- Fences that overlap along one line have the same posts all through the overlap.

It's only tested that there are just enough posts between one joint and the next, that each piece of
fence gets just one net, and that a shared post is listed with its first fence.

**Choosing an example or opening a file never loses the plan that you were working on.** It's proved
that a plan which is kept goes to the top of Earlier plans, is there once, and pushes out at most
the oldest of five. That every replacement keeps the plan first, and that the list outlasts a
reload, are only tested.

**The number fields take just the numbers that a plan can hold.** The limits are proved to match,
but that each field uses and names its own is only tested. That a plan's pieces are on its grid and
its site is checked whenever a plan is made or opened.

## The rules

### Lanes

- **A way** runs from the middle of an entrance to a gate, over a lattice of points 25 cm apart.
  Each point is at least 50 cm from every fence and from the station's wall, so a lane or a gate has
  to be 1 m wide. A way goes straight in until it's 18 cm from its own entrance, and after its first
  point it stays that far from every other. It needs no room from the site's edge.
- **Skiers need 1 m between a fence and the station's front,** at a gate just as at the wall. A way
  comes within 50 cm of a gate only where someone could be heading straight or slantwise into it, so
  a narrower slot leads nowhere.
- **A lane follows the easiest way,** which is short and roomy. Skiers never cross another entrance,
  and a divider that comes right up to an entrance shuts off the lane on its far side. An entrance's
  slant doesn't close a straight lane that runs across or down.
- **Rows of people stand along each way** where they have a *side* within 3 m to their left and
  their right, so open snow holds nobody. A side is a fence, and may have an opening in it. The
  site's edge isn't one, and nor is a fence that's all ahead of their skis or all behind.
- **The station's wall can be one of the sides,** but never both. It's a side where skiers run along
  it, at up to 45°, with a fence across from it, and for 3 m beyond each end of that stretch. It
  isn't one for a lane that only comes up to it. Where a lane steps aside to its gate, round a fence
  that's within 3 m in front of that gate, up to 3 m of wall between the gate and the lane's outer
  fence counts as a fence would.
- **Both of someone's skis have to be on the site,** and out of the station and its wall, though
  their tips may reach into a gate.

### Areas

An *area* is the snow that skiers can reach from the middle of an open entrance, with 1 m of room,
without crossing an entrance. Entrances whose snow joins share an area. It has a *gap,* which the
page reports, if someone can ski to a gate without crossing any entrance, from the site's edge or
from just outside an open entrance. Otherwise it's *fenced in.* The station's wall helps to close an
area, and the site's edge doesn't.

An area with a gap holds only the rows along its ways. One that's fenced in never holds fewer than
those, and follows these rules:

- **Every branch fills** that's wide enough for skis and leads on to a gate, and so do pens, funnels
  and steps of any width. They hold at least nine tenths of what straight rows would, or one person
  fewer, and never more than one person to 1.35 m².
- **Some lanes hold just the rows along their ways.** A *plain lane* does, unless it slants, when it
  fills as a pen does. That's two parallel fences up to 6 m apart, with gates all across its front.
  Other lanes do if they're nowhere over 3 m wide, and add up to 18 m or would gain very little.
- **People face the way that the line moves,** to within 60°, and it moves forward round even a long
  branch. Where turning toward a narrow gate would cost over a tenth, they may be up to 90° off.
- **A blind or pinched branch stays empty** beyond its first meter. A dead end is *blind* if it's
  deeper than the square of half its mouth, which is 1 m behind a mouth of 2 m, or 9 m behind one of
  6 m. Anything shallower is a pen's corner. A blind branch adds nothing to the depth of a wider
  dead end that it's off.
- **A mouth** is a straight line from a post to a side, which cuts a dead end off from every
  entrance and gate. One that's over 3 m wide has to start at a post that juts into the snow, so a
  four-sided pen that's larger than that fills to its corners. A fence that skiers can get right
  round never makes a dead end less blind, even across its mouth.
- **Everyone is counted in just one lane.** A branch counts toward the lane that it forks from, and
  a dark tag shows what it holds. Lanes that share a pen each get the part that's nearest to them.
- **The rush fills branches side by side,** from the front, and spills only once they're all full.

### Turns

- **Gates take turns at the lift.** An area that's fenced in has a turn for each of its gates that's
  at least 1 m wide, and always has at least one. A gate that a fence splits between two areas has
  one turn, which they share. If any entrance is open, a gate that's in no area is marked as unused.
- **In an area with a gap, only the gates that its ways end in take turns.** Lanes whose easiest
  ways could end in the same gate share their turns, at the gates that one of them is sure to use,
  or at just one if there are none.
- **Lanes merge where their ways join,** or at the gates that they share at the latest. So to give a
  lane a turn of its own, fence it off with its own gate. Joins under about 2 m apart are one merge.
  A fork that rejoins isn't a merge, and earns no extra turn.
- **Lanes take turns one person at a time,** however wide they are, and an unneeded turn passes on.
- **Where a lane could join either of two others equally well,** all three take equal turns at one
  merge, in any area. A merge that this lane may or may not go through becomes part of that one, so
  more than three lanes can have equal turns.
- **The wait that's shown is the longest of the rush,** from joining the line to getting a seat. An
  hourly flow is the one that the lanes settle to once they've filled.

### Posts and nets

- **Each end of a fence has an anchor post,** which is drawn as a square, even at a bend or at a
  joint in a straight line. Every other post is a light post, and is a dot. A shared post is an
  anchor if any fence ends there. The panel counts both kinds. Gates, entrances and the station's
  wall take no posts or nets.
- **A net closes one bay between two posts,** and bays are evenly spaced between a fence's joints.
  Fences that run between the same two posts share that net, even if they aren't quite in line.
- **The Fences table lists a shared post with its first fence,** so a row can have more or fewer
  than two anchors. On the sheet, posts are black and are drawn over signs and tags, so all can be
  counted.

### Editing and saving

- **Things stand on a 50 cm grid,** on a site of up to 48 m each way, with up to 300 fences, 12
  gates and 6 entrances. A field that refuses a number says which ones it takes, and changes
  nothing.
- **Gates that overlap become one** between their outer ends, whether you draw, drag or nudge them
  there, or open a plan that was saved so. Gates that only touch stay separate, and one that passes
  over another in a drag or a run of arrow keys leaves it as it was.
- **A run of arrow keys leaves things where one drag of that distance would,** and each press can be
  undone. The run ends when you select or change anything, and posts that are together then are
  tied. Shift unties a fence from that press to the end of the run. A press that the site's edge
  stops doesn't count.
- **Erase cuts between the grid points** nearest to where the stroke starts and ends on a fence.
  What's left of a slanting fence may bend for that, but keeps its outer ends, and stays tied to
  whatever ended on it.
- **A plan that's replaced is kept under Earlier plans,** unless it's an unchanged example. That
  menu offers the latest five. Bringing one back replaces the present plan just as an example or a
  file does, and can be undone. If the browser can't keep your plan, it's replaced only if you
  choose to download it first.
- **If the saved plan can't be read,** the page opens on Side entry and says so. It offers that text
  to download, through any edits and reloads, until you discard it.

## What it assumes

Neither these assumptions nor the rules above have been checked at a real lift.

- A person on skis takes 1.8 m by 75 cm.
- People come at an even pace for the whole rush, and then stop coming. Those who'd come to a closed
  entrance are left out, and the page says so.
- Nobody changes lanes or gives up, every seat can be filled, and walking takes no time.

## Limits

Those that could most mislead you come first.

### The waits can mislead

- **A gap changes both the room and the turns.** An area with a gap holds too few, so its spills
  look larger and earlier than they'd be. Only the easier branch of a fork holds people, the middle
  of a pen over 6 m wide holds nobody, and rows narrow toward a narrow gate or in a step of over
  3 m. The warning doesn't say that the area has lost turns too, and all its gates stay green. For
  example, a gap in a pen with four gates cuts the wait in a lane beside it from 22 minutes to 1 s.
- **A small change can swap who waits,** since the easiest way decides, however slightly. A stub
  that's 2 m from a way can tip a tie, and change a wait by minutes. Ties are common in a pen over
  6 m wide, even a lopsided one. Widening a lane can do the same: one with two side lanes waits 9
  minutes when it's 6 m wide, and 2 s at 8 m, where its way passes theirs without joining.
- **An entrance that's fenced off from the slope is still open,** with no warning.
- **A split gate can make the hourly flows disagree with the rush.** That happens if one of its two
  areas has other gates and seats to spare, and there's a third area. A lane may then be shown with
  534 an hour, while about 600 get on.

### The lanes can hold too many

- **A wide dead end fills, if it isn't deep enough to be blind.** A lane of 2 m by 16 m holds 49
  with a dead end off it that's 6 m wide and 9 m deep, and 21 if that's 9.5 m deep. In the same way,
  a lane along the wall fills past its gate once it's over 3 m wide.
- **A divider can turn a dead end into one long lane,** which fills, if skiers can't get right round
  it. One that comes up to an entrance does that.
- **A few people can stand where they shouldn't.** A way swings into a blind branch that's 4 m wide
  or more, and its rows may stay there, as two people do in a branch of 5 m off a lane of 2 m. In a
  lane that slants, someone just outside the entrance can be counted.

### The lanes can hold too few

- **Snow that's meant to fill can count as blind.** That goes for a narrow wing of a pen, and for a
  detour round a free-standing fence in a bay that's blind, such as one 6 m wide and 10 m deep.
- **A pen can hold up to three tenths fewer if its entrances are drawn in another order.** One of
  5.5 m by 7 m, with a narrow gate and entrances at its back and side, holds 19 or 27.
- **A slant can cost a file, or close a lane.** A lane of 1.5 m by 14 m holds 14, and 7 once its far
  end is 2 m across. Files along a slant may each have room for one more, since the straight rows
  that a pen is held to face the station or the entrance. The lattice can miss a tight opening, so a
  lane that slants may need about 1.25 m, and a gate of 1 m is unused if the fence at its post leans
  over it by more than about 30°.
- **Lanes that mirror each other may not hold the same number,** since a lane that could go either
  way is drawn along just one of its ways.

### The drawing and the sheet can be unclear

- **A T on a slanting fence can take an extra post and net,** if it overshoots by a few centimeters,
  as a fence from 7/12 to 7/5 does on one from 4/4 to 14/7.5.
- **The sheet's fence numbers can run together** in a narrow lane, or stand on the wrong fence at a
  crossing.
- **Only the nearest part of a large crowd on the slope is drawn,** though all are counted.

### Editing can surprise you

- **An earlier plan can be lost by being looked at.** With five kept, bringing back the oldest over
  a new plan pushes it off the list, and Undo doesn't put it back there.
- **Touch has two faults.** A crowd's slider can show a number that isn't saved, if a touch on it is
  interrupted. Pinching to zoom can edit the plan, since the first finger uses the tool, though Undo
  takes that back.
- **The largest pen is slow.** One of 46 m by 45 m takes about a second for each step of a drag, and
  two or more with 300 short fences scattered in it. The examples take up to about 50 ms.

## The code

    stet test       # runs the tests
    stet prove      # proves the claims
    stet release    # writes the site to site/dist

The code is all in site/src, and the longer lemmas are in site/src/proofs. The tests are in the
.tests files beside it. They share the plans in helpers.tests and the browser's steps in
pages.tests, and readme.tests runs the example above.

| For | Files |
|-|-|
| The plan | geometry, vector, layout, plan, examples, kept |
| Posts and nets | materials |
| Lanes and capacity | ways, terrain, frontier, routes, gates, merges, center_line, sides, spots, maze |
| Filling an area | snow, areas, current, dead_ends, rows, pens, stands, branches |
| Flows and waits | turns, flows, queues, rush, forecast, crowd, report, wording |
| Editing | targets, tools, frame, limits |
| State | desk, hand, playback, commands, plan_files, earlier_plans |
| Views | app, top_bar, unread_plan, tool_bar, board, drawing, skiers, timeline, panel, waits_panel, number_field, sheet, help |

The first six rows have no vars or views. The page uses Stet's look, data_table, zoomable, undo,
uploads, icons, dialog, menus, tabs, toasts, tooltips and shortcuts. It leaves out extra/panes,
because the side panel needs only one width and goes below the plan on a phone, and it uses
extra/gestures only through zoomable, because the plan has edges.
