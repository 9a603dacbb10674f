import widgets/shortcuts
import ./views/workbench { Workbench }
import ./workshop

type Shortcut = undo | cancel

const commands = [
  shortcuts.Command { id: Shortcut.undo, label: "Undo", keys: "mod+z" },
  shortcuts.Command { id: Shortcut.cancel, label: "Cancel the bundle", keys: "escape" },
]

view Page() {
  var listener = shortcuts.Listener()

  fn hear(key: KeyEvent) {
    match @listener.press(key, commands) else return {
      :undo => workshop.undo()
      :cancel => workshop.cancel_cut()
    }
  }

  <div class="page dark" on.keydown={hear(event)}>
    <header><h1>"Flowers in the Rod"</h1></header>
    <main><Workbench/></main>
  </div>
}
