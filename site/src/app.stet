import widgets/dialog
import widgets/shortcuts { Command }
import widgets/toasts
import widgets/tooltips
import ./chart/chart { Chart }
import ./editing/editor
import ./panel/panel { Panel }

// Nothing here uses this. It has a release prove the promises with the page, and not by themselves,
// where it finds no proof for a guard in Plan.new.
import ./rules/promises
import ./schedule { Schedule }
import ./summary { Summary }
import ./toolbar { Toolbar }

type Shortcut = undo | redo

const commands = [
  Command { id: Shortcut.undo, label: "Undo", keys: "mod+z" },
  Command { id: Shortcut.redo, label: "Redo", keys: "mod+shift+z" },
  Command { id: Shortcut.redo, label: "Redo", keys: "mod+y" },
]

view Page() {
  var listener = shortcuts.Listener()

  fn follow_key(key: KeyEvent) {
    if key.key == "Escape" { editor.cancel_drag() }
    match @listener.press(key, commands) {
      some(:undo) => editor.undo_step()
      some(:redo) => editor.redo_step()
      none => {}
    }
  }

  <div class="app" on.keydown={follow_key(event)}>
    <header class="masthead">
      <hgroup>
        <h1>"Share Grant Designer"</h1>
        <p>"Set the terms, then drag life events along the staircase to see what they do."</p>
      </hgroup>
      <Toolbar/>
    </header>
    <main>
      <Chart/>
      <Panel/>
      <Summary/>
      <Schedule/>
    </main>
    <dialog.ConfirmDialog/>
    <toasts.ToastList/>
    <tooltips.Tooltips/>
  </div>
}
