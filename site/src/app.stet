// A planner for the fences in front of a ski lift.
import widgets/shortcuts
import widgets/toasts
import widgets/tooltips
import ./board { Board }
import ./commands
import ./help { Help }
import ./panel { Panel }
import ./sheet { Sheet }
import ./timeline { Timeline }
import ./tool_bar { ToolBar }
import ./top_bar { TopBar }
import ./unread_plan { UnreadPlan }

view Page() {
  var listener = shortcuts.Listener()

  <div
    class="planner"
    on.keydown={if @listener.press(event, commands.all) is some(order) { commands.run(order) }}
  >
    <TopBar/>
    <main class="workbench"><UnreadPlan/><ToolBar/><Board/><Timeline/></main>
    <Panel/>
    match commands.overlay {
      some(:sheet) => <Sheet on.close={commands.show(none)}/>
      some(:help) => <Help on.close={commands.show(none)}/>
      none => {}
    }
    <toasts.ToastList/>
    <tooltips.Tooltips/>
  </div>
}
