// The page's title, and the buttons that act on the whole plan.
import icons { Icon }
import widgets/dialog
import widgets/shortcuts
import ../editor
import ../keys

pub view Masthead() {
  var is_helping = false

  <header>
    <h1><Icon name={icons.tent}/>"Stretch Tent Puddle Finder"</h1>
    <div class="tools">
      <Tool
        label="Undo"
        icon={icons.undo_2}
        disabled={not editor.can_undo}
        on.click={editor.undo()}
      />
      <Tool
        label="Redo"
        icon={icons.redo_2}
        disabled={not editor.can_redo}
        on.click={editor.redo()}
      />
      <Tool label="Help" icon={icons.circle_question_mark} on.click={@is_helping = true}/>
    </div>
    if @is_helping { <Help on.close={@is_helping = false}/> }
  </header>
}

view Tool(label: Str, icon: icons.Drawing, ...button) {
  <button class="ghost icon" aria-label={label} data-tip={label} ...><Icon name={icon}/></button>
}

view Help(on.close) {
  <dialog.Dialog aria-label="Help" on.close={on.close()}>
    <h2>"Keeping the buffet dry"</h2>
    <p>
      "Rain pools wherever the fabric sags lower than everything round it. Put a pole under a "
      "puddle, or lower a tie-down to give it a way out. Then keep the tables away from the low "
      "edges, where it pours off."
    </p>
    <p>
      "The shape is approximate. It leaves out the weight of standing water, which makes a real "
      "puddle grow, so treat any puddle as a fault. It says nothing about whether a tent is safe in wind."
    </p>
    <h3>"Keys"</h3>
    <shortcuts.Sheet commands={keys.always}/>
    <h3>"Keys for the selected piece on the plan"</h3>
    <shortcuts.Sheet commands={keys.on_a_piece}/>
    <footer><button on.click={on.close()}>"Close"</button></footer>
  </dialog.Dialog>
}
