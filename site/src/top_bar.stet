import icons { Icon }
import uploads
import widgets/menus
import ./commands
import ./desk
import ./earlier_plans
import ./examples { Example }
import ./plan_files

pub view TopBar() {
  <header class="top-bar">
    <h1><span class="logo"><Icon name={icons.cable_car}/></span>"Ski Lift Queue Maze"</h1>
    <input
      aria-label="Name of the plan"
      placeholder="Name this plan"
      maxlength="60"
      value={desk.plan.title}
      on.change={desk.change(it => it.title = value)}
    />
    <div class="buttons">
      <IconButton label="Undo" disabled={not desk.can_undo} on.click={commands.run(:undo)}>
        <Icon name={icons.undo_2}/>
      </IconButton>
      <IconButton label="Redo" disabled={not desk.can_redo} on.click={commands.run(:redo)}>
        <Icon name={icons.redo_2}/>
      </IconButton>
      <uploads.FileButton
        class="ghost icon"
        aria-label="Open a plan"
        data-tip="Open a plan"
        accept=".json"
        multiple={false}
        on.files={for file in value { plan_files.open(file) }}
      >
        <Icon name={icons.folder_open}/>
      </uploads.FileButton>
      <IconButton label="Download the plan" on.click={plan_files.download()}>
        <Icon name={icons.download}/>
      </IconButton>
      <IconButton label="Help" on.click={commands.run(:show_help)}>
        <Icon name={icons.circle_question_mark}/>
      </IconButton>
    </div>
    if not earlier_plans.all.is_empty() { <EarlierPlans/> }
    <menus.Menu class="ghost">
      view label() { "Examples" <Icon name={icons.chevron_down}/> }
      for example in Example.all {
        <menus.MenuItem
          aria-label={example.title}
          on.click={earlier_plans.replace_with(example.plan())}
        >
          <span class="choice">{example.title}<small>{example.hint}</small></span>
        </menus.MenuItem>
      }
    </menus.Menu>
    <button class="primary" aria-label="Setup plan" on.click={commands.run(:show_sheet)}>
      <Icon name={icons.printer}/><span>"Setup plan"</span>
    </button>
  </header>
}

// Plans may share a name, so each also says what's in it.
view EarlierPlans() {
  <menus.Menu class="ghost">
    view label() { "Earlier plans" <Icon name={icons.chevron_down}/> }
    for index, plan in earlier_plans.all key index {
      (fences, entrances) = (plan.layout.fences.size, plan.layout.entrances.size)
      <menus.MenuItem class="earlier-plan" on.click={earlier_plans.replace_with(plan)}>
        <span class="choice">
          <span class="earlier-name">
            if plan.title.is_blank() { "Unnamed plan" } else { {plan.title} }
          </span>
          <small>"{fences.with_noun("fence")}, {entrances.with_noun("entrance")}"</small>
        </span>
      </menus.MenuItem>
    }
  </menus.Menu>
}

view IconButton(label: Str, children: view(), ...button) {
  <button class="ghost icon" aria-label={label} data-tip={label} ...>children()</button>
}
