// A planner for the fences in front of a ski lift.
import widgets/toasts
import widgets/tooltips
import ./board { Board }
import ./panel { Panel }
import ./sheet { Sheet }
import ./timeline { Timeline }
import ./tool_bar { ToolBar }
import ./top_bar { TopBar }

view Page() {
  var shows_sheet = false

  <div class="planner">
    <TopBar on.sheet={@shows_sheet = true}/>
    <main class="workbench"><ToolBar/><Board/><Timeline/></main>
    <Panel/>
    if @shows_sheet { <Sheet on.close={@shows_sheet = false}/> }
    <toasts.ToastList/>
    <tooltips.Tooltips/>
  </div>
}
