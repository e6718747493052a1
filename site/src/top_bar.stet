import icons { Icon }
import uploads
import widgets/menus
import ./commands
import ./desk
import ./examples { Example }
import ./plan { Plan }
import ./plan_files

pub view TopBar() {
  <header class="top-bar">
    <h1><span class="logo"><Icon name={icons.cable_car}/></span>"Ski Lift Queue Maze"</h1>
    <input
      aria-label="Name of the plan"
      placeholder="Name this plan"
      maxlength="60"
      value={desk.plan.title}
      on.change={desk.save(Plan { ..desk.saved, title: value })}
    />
    <div class="buttons">
      <IconButton label="Undo" disabled={not desk.can_undo} on.click={commands.run(:undo)}>
        <Icon name={icons.undo_2}/>
      </IconButton>
      <IconButton label="Redo" disabled={not desk.can_redo} on.click={commands.run(:redo)}>
        <Icon name={icons.redo_2}/>
      </IconButton>
      <uploads.FileButton
        class="ghost icon"
        aria-label="Open a plan"
        data-tip="Open a plan"
        accept=".json"
        multiple={false}
        on.files={for file in value { plan_files.open(file) }}
      >
        <Icon name={icons.folder_open}/>
      </uploads.FileButton>
      <IconButton label="Download the plan" on.click={plan_files.download()}>
        <Icon name={icons.download}/>
      </IconButton>
      <IconButton label="Help" on.click={commands.run(:show_help)}>
        <Icon name={icons.circle_question_mark}/>
      </IconButton>
    </div>
    <menus.Menu class="ghost">
      view label() { "Examples" <Icon name={icons.chevron_down}/> }
      for example in Example.all {
        <menus.MenuItem aria-label={example.title} on.click={desk.save(example.plan())}>
          <span class="example">{example.title}<small>{example.hint}</small></span>
        </menus.MenuItem>
      }
    </menus.Menu>
    <button class="primary" aria-label="Setup plan" on.click={commands.run(:show_sheet)}>
      <Icon name={icons.printer}/><span>"Setup plan"</span>
    </button>
  </header>
}

view IconButton(label: Str, children: view(), ...button) {
  <button class="ghost icon" aria-label={label} data-tip={label} ...>children()</button>
}
