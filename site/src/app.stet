// A planner for the fences in front of a ski lift.
import widgets/toasts
import widgets/tooltips
import ./board { Board }
import ./panel { Panel }
import ./timeline { Timeline }
import ./tool_bar { ToolBar }
import ./top_bar { TopBar }

view Page() {
  <div class="planner">
    <TopBar/>
    <main class="workbench"><ToolBar/><Board/><Timeline/></main>
    <Panel/>
    <toasts.ToastList/>
    <tooltips.Tooltips/>
  </div>
}
