// The buttons under a board. Each acts on the selected atom.
import icons { Icon }
import widgets/menus
import ../building/bench { Bench, Command }
import ../chemistry/structure { Element }

pub view Toolbar(bench: Bench, on.command: Command) {
  // After a click the keys go back to the board. Someone who tabbed to a button keeps their place.
  fn press(command: Command, event: PointerEvent) {
    on.command(command)
    if event.click_count > 0 { Window.focus("board") }
  }

  <div class="toolbar">
    <div class="elements" role="group" aria-label="Add an atom">
      for element in Element.all {
        <button
          class="plain tool"
          aria-label="Add {element.name}"
          on.click={press(:add(element), event)}
        >
          <span class="orb {element.name}">{element.symbol}</span>
          {element.label}
        </button>
      }
    </div>
    <div class="edits" role="group" aria-label="Edit">
      <Tool icon={icons.equal} label="Double" on.click={press(:double, event)}/>
      <Tool
        icon={icons.hexagon}
        label="Ring"
        aria-pressed={bench.ring_from is not none}
        on.click={press(:ring, event)}
      />
      <menus.Menu class="plain tool" aria-label="Swap">
        view label() { <Icon name={icons.replace}/>"Swap" }
        for element in Element.all {
          <menus.MenuItem
            on.click={
              on.command(:change(element))
              Window.focus("board")
            }
          >
            "Make it {element.name}"
          </menus.MenuItem>
        }
      </menus.Menu>
      <Tool icon={icons.eraser} label="Erase" on.click={press(:erase, event)}/>
      <Tool
        icon={icons.undo_2}
        label="Undo"
        disabled={not bench.can_undo()}
        on.click={press(:undo, event)}
      />
      <Tool
        icon={icons.rotate_ccw}
        label="Restart"
        disabled={bench.is_at_start()}
        on.click={press(:restart, event)}
      />
    </div>
  </div>
}

view Tool(icon: icons.Drawing, label: Str, ...button) {
  <button class="plain tool" ...><Icon name={icon}/>{label}</button>
}
