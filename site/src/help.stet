import widgets/dialog
import widgets/shortcuts
import ./commands

pub view Help(on.close) {
  <dialog.Dialog class="help" aria-label="Help" on.close={on.close()}>
    <header><h2>"How it works"</h2><button on.click={on.close()}>"Close"</button></header>
    <div class="columns">
      <ul>
        <li>
          <strong>"You set the fences, and the skiers find the lanes. "</strong>
          "Each lane follows the easiest way from its entrance to a gate. Where two ways join, there's a "
          "yellow merge, which you can drag."
        </li>
        <li>
          <strong>"The number on a lane is how many it holds. "</strong>
          "A person on skis takes 1.8 m by 75 cm, between two fences, or between a fence and the "
          "station's wall. A lane that's under 1 m wide anywhere, or never reaches a gate, holds nobody."
        </li>
        <li>
          <strong>"Snow that's fenced in fills up, "</strong>
          "with its pens, its funnels and every branch that leads on to a gate. A branch's dark number "
          "is part of its lane's. Blind branches stay empty, and so do pens and branches with a gap in "
          "their fences."
        </li>
        <li>
          <strong>"Lanes take turns at every merge, "</strong>
          "and each gate of 1 m or more takes a turn at the lift. So a lane behind two merges of two "
          "gets one seat in four, however wide it is, and a pen with four of five gates gets four in "
          "five, unless the others run empty. A gate that nobody can reach is marked as unused."
        </li>
        <li>
          <strong>"A wait runs from joining the line to getting a seat. "</strong>
          "People come at an even pace for the whole rush, and don't change lanes. Those who don't "
          "fit stand on the slope, and are counted in red. Time spent walking is left out."
        </li>
        <li>
          <strong>"A square is an anchor post, and a dot is a light post. "</strong>
          "Each end of a fence has an anchor, and the other posts are light. A post that fences share "
          "is counted once, and is an anchor if any of them ends there."
        </li>
        <li>
          <strong>"Without a mouse, "</strong>
          "select something with N and move it with the arrows. With a tool in hand, Enter on the "
          "plan adds a piece in the middle."
        </li>
      </ul>
      <shortcuts.Sheet commands={commands.all.filter(command => command.keys != "backspace")}/>
    </div>
  </dialog.Dialog>
}
