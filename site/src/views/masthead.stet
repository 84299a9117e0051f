// The page's title, and the buttons that act on the whole plan.
import icons { Icon }
import uploads
import widgets/dialog
import widgets/menus
import widgets/shortcuts
import ../editor
import ../files
import ../keys
import ../pitch
import ../rules/layouts { Layout }
import ../rules/plan { Plan }

pub view Masthead() {
  var is_helping = false

  <header>
    <h1><Icon name={icons.tent}/>"Stretch Tent Puddle Finder"</h1>
    <input
      class="title"
      aria-label="Name of this plan"
      placeholder="Name this plan"
      maxlength="60"
      value={pitch.plan.title}
      on.input={editor.type_in(Plan { ..pitch.plan, title: value })}
      on.change={editor.leave_field()}
      on.blur={editor.leave_field()}
    />
    <p class="printed-title">{pitch.plan.title}</p>
    <div class="tools">
      <menus.Menu class="ghost" aria-label="Start from a layout">
        view label() { "Start from" <Icon name={icons.chevron_down}/> }
        for layout in Layout.all {
          <menus.MenuItem on.click={editor.start_over(layout.plan())}>
            {layout.label}
          </menus.MenuItem>
        }
      </menus.Menu>
      <uploads.FileButton
        class="ghost icon"
        aria-label="Open a file"
        data-tip="Open a file"
        accept=".json"
        multiple={false}
        on.files={for file in value { files.open(file) }}
      >
        <Icon name={icons.folder_open}/>
      </uploads.FileButton>
      <Tool label="Save as a file" icon={icons.download} on.click={files.download()}/>
      <Tool label="Print the plan" icon={icons.printer} on.click={Window.print()}/>
      <Tool
        label="Undo"
        icon={icons.undo_2}
        disabled={not editor.can_undo}
        on.click={editor.undo()}
      />
      <Tool
        label="Redo"
        icon={icons.redo_2}
        disabled={not editor.can_redo}
        on.click={editor.redo()}
      />
      <Tool label="Help" icon={icons.circle_question_mark} on.click={@is_helping = true}/>
    </div>
    if @is_helping { <Help on.close={@is_helping = false}/> }
    if editor.is_asking_to_replace { <ReplaceQuestion/> }
  </header>
}

view Tool(label: Str, icon: icons.Drawing, ...button) {
  <button class="ghost icon" aria-label={label} data-tip={label} ...><Icon name={icon}/></button>
}

view ReplaceQuestion() {
  live title = pitch.plan.title.trim()

  <dialog.AlertDialog class="question" aria-labelledby="question" on.close={editor.keep_plan()}>
    <h2 id="question">
      if @title.is_empty() { "Replace your unnamed plan?" } else { "Replace “{@title}”?" }
    </h2>
    <p>
      "This browser keeps only one plan, so save this one as a file to be sure of it. "
      "Undo can't bring it back after a reload, a change in another tab or "
      "{editor.most_undo_steps} more changes."
    </p>
    <footer>
      <button
        class="primary"
        on.click={
          files.download()
          editor.replace_plan()
        }
      >
        "Save as a file and replace"
      </button>
      <button on.click={editor.replace_plan()}>"Replace"</button>
      <button autofocus on.click={editor.keep_plan()}>"Cancel"</button>
    </footer>
  </dialog.AlertDialog>
}

view Help(on.close) {
  <dialog.Dialog class="help" aria-label="Help" on.close={on.close()}>
    <h2>"Keeping the buffet dry"</h2>
    <p>
      "Rain pools wherever the fabric sags lower than everything round it. Put a pole under a "
      "puddle, or lower a tie-down to give it a way out. Then keep the tables away from the low "
      "edges, where it pours off, or select a tie-down and hang a wall from it to shelter them."
    </p>
    <p>
      "The shape is approximate. It leaves out the weight of standing water, which makes a real "
      "puddle grow, so treat any puddle as a fault. It says nothing about whether a tent is safe in wind."
    </p>
    <p>"To follow a raindrop, point at the fabric, or Tab to the lawn and use the arrow keys."</p>
    <div class="keys">
      <div><h3>"On a selected piece"</h3><shortcuts.Sheet commands={keys.on_a_piece}/></div>
      <div><h3>"Anywhere"</h3><shortcuts.Sheet commands={keys.always}/></div>
    </div>
    <footer><button on.click={on.close()}>"Close"</button></footer>
  </dialog.Dialog>
}
