# Ski Lift Queue Maze

A planner for the fences in front of a ski lift. You set out fences on a measured plan, and the
page finds the lanes between them, stands people on skis in each one, and plays a rush through. It
shows who waits longest and why, and where the line spills onto the slope. Then it prints a setup
plan with the posts and nets that the crew needs.

It's one web page with no server, written in Stet. **Stet's pages are experimental,** and this one
has only been tried in Chromium.

    stet run --watch    # serves it at http://127.0.0.1:8080 (needs Node 22.15 or later)
    stet test           # runs the tests
    stet prove          # proves the claims
    stet release        # writes the site to site/dist

## Using it

- **Drag** a fence, a post, an entrance or a yellow merge. Every figure follows as you drag.
- **Draw** fences, merges, entrances and gates with the tools. Erase cuts a gap in a fence. A lane
  along the station needs only one fence, since the wall can be its other side.
- **Set** each entrance's crowd under Waits, and the lift and the site under Lift and site. A
  field that refuses a number says which ones it takes, and the plan stays as it was.
- **Play** the rush, or slide to any moment of it.
- **Setup plan** is the sheet to print.

Under Examples, compare Side entry with Three abreast, which have the same crowds. The plan is kept
in your browser, and can be downloaded and opened again. `?` shows the help and the keys.

## The rules that it keeps

**The flows from all lanes add up to no more than the lift carries.** That's proved, and so are
these:

- No entrance sends more people than come to it, and a closed one sends nobody.
- When one merge's places are shared out, none goes empty while a lane wants it, and a lane that's
  held back is at most one turn behind another.
- At any moment of the rush that's shown, no more people have boarded than the lift had seats for.

It's only tested that the right lanes are fed to each merge, and so that each entrance gets its
right share.

**A lane that's too narrow for skis, or never reaches a gate, adds no capacity.** It's proved that
every lane that's counted lies along an unbroken way from an entrance to a gate, whose points are at
most 25 cm apart across and down, and each at least 50 cm from every fence and from the station's
wall. A search proposes the ways, and the proved check refuses any that fail.

**Nobody is counted with their skis through a fence, through the wall, or on someone else's.** It's
proved that every spot in a lane has been checked against every fence, the wall and every other
spot, even in other lanes. The geometry of those checks is only tested, and so is finding the wall
between the gates. So is that a good lane is found, that its spots lie in it, and that there are as
many as there should be. For a lane along the wall, tests compare that with the same lane fenced on
both sides, and allow one person either way.

**A post that two fences share is counted once.** It's proved that no post or net is listed twice,
that both ends of every fence have a post, and that the list of fences adds up to the totals. It's
only tested that fences which cross, overlap or meet in a T get a post in the same place, and that
no net has to stretch too far.

It's proved that the limits which the number fields name are those of a plan. That each field names
its own is only tested.

The waits, the spills, the editing and all that the page draws and prints are only tested. The tests
compare them with answers worked out by hand, check on generated layouts that nobody is lost or
jumps their line, and check that a long rush settles to the hourly flows. The proofs are about calls
that return, and don't rule out a panic.

## What it assumes

The brief leaves these open, so they're this page's choices. None has been checked at a real lift.
The owner has accepted the skier's size, the 1 m lane, gates that take turns, and one net to a bay.

- A person on skis takes 1.8 m by 75 cm, and a lane has to be 1 m wide. On a slant it may need about
  25 cm more, since ways are searched on a lattice.
- People only count as in a lane where it has a side within 3 m to their left and their right. So
  open snow holds nobody, and nor does a pen that's over 6 m wide.
- A side is a fence, or the station's wall, which takes no posts or nets. The wall is a side where
  skiers run along it, at up to 45°, with a fence across from it, and for 3 m beyond each end of
  that stretch. It's never both sides, and isn't one for a lane that only comes up to it.
- Nobody stands in the station or has a ski in its wall, though their tips may reach into a gate.
- Skiers start from the middle of their entrance, and all take the one easiest way to a gate, which
  is short and roomy. Where a lane forks, the other branch holds nobody. They never cross another
  entrance.
- Lanes take turns one person at a time, however wide they are, and gates take turns at the lift.
  Joins that are less than about 2 m apart are one merge.
- People come at an even pace for the whole rush, and then stop coming. They don't change lanes or
  give up, every seat can be filled, and walking takes no time. Those who'd come to a closed
  entrance are left out, and the page says so.
- The wait that's shown is the longest of the rush, from joining the line to getting a seat. An
  hourly flow is the one that the lanes settle to once they've filled.
- A net closes one bay between two posts, and bays are evenly spaced between a fence's joints.
  Gates and entrances take no posts of their own.
- Things stand on a 50 cm grid, on a site of up to 48 m each way, with up to 300 fences, 12 gates
  and 6 entrances. On the slope, only the nearest part of a large crowd is drawn, but all are counted.

## The code

It's all in site/src, with each file's tests beside it.

| For | Files |
|-|-|
| The plan | geometry, vector, layout, plan, examples |
| Posts and nets | materials |
| Lanes and capacity | terrain, routes, merges, center_line, sides, spots, maze |
| Flows and waits | turns, flows, queues, rush, forecast, crowd, report, wording |
| Editing | targets, tools, frame, limits |
| State | desk, hand, playback, commands, plan_files |
| Views | app, top_bar, tool_bar, board, drawing, skiers, timeline, panel, waits_panel, number_field, sheet, help |

The first five rows have no vars or views. The page uses Stet's look, data_table, zoomable, undo,
uploads, icons, dialog, menus, tabs, toasts, tooltips and shortcuts. It leaves out extra/panes,
because the side panel needs only one width and goes below the plan on a phone, and it uses
extra/gestures only through zoomable, because the plan has edges.
