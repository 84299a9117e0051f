// The buttons above the plan.
import icons { Icon }
import widgets/menus
import ../additions
import ../rules/furniture { Kind }
import ../words
import ./layers
import ./my_kit { MyKit }

pub view Toolbar() {
  var is_showing_kit = false

  <div class="toolbar">
    <button
      class="small"
      aria-label="Add a pole"
      disabled={not additions.can_add_pole}
      on.click={additions.add_pole()}
    >
      <Icon name={icons.plus}/>"Pole"
    </button>
    <button
      class="small"
      aria-label="Add a tie-down"
      disabled={not additions.can_add_tie}
      on.click={additions.add_tie()}
    >
      <Icon name={icons.plus}/>"Tie-down"
    </button>
    <menus.Menu class="small" aria-label="Add a table" disabled={not additions.can_add_table}>
      view label() { <Icon name={icons.plus}/>"Table" }
      for kind in Kind.all {
        <menus.MenuItem on.click={additions.add_table(kind)}>{words.kind(kind)}</menus.MenuItem>
      }
    </menus.Menu>
    <button class="small" on.click={@is_showing_kit = true}>
      <Icon name={icons.truck}/>"My kit"
    </button>
    <layers.Switch/>
  </div>
  if @is_showing_kit { <MyKit on.close={@is_showing_kit = false}/> }
}
