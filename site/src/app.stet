import notices { Notices }
import widgets/shortcuts
import widgets/tabs
import widgets/tooltips
import ./canvases
import ./presses
import ./screens { Screen }
import ./views/gallery { Gallery }
import ./views/pattern_book { PatternBook }
import ./views/workbench { Workbench }
import ./workshop

type Shortcut = undo | cancel

const commands = [
  shortcuts.Command { id: Shortcut.undo, label: "Undo", keys: "mod+z" },
  shortcuts.Command { id: Shortcut.cancel, label: "Cancel the bundle", keys: "escape" },
]

view Page() {
  var listener = shortcuts.Listener()

  fn hear(key: KeyEvent) {
    if screens.current != :bench { return }
    match @listener.press(key, commands) else return {
      :undo => workshop.undo()
      :cancel => workshop.cancel_cut()
    }
  }

  <presses.Frame class="page" on.keydown={hear(event)}>
    <header>
      <h1><img src="/icon.svg" alt="" width="26" height="26"/>"Flowers in the Rod"</h1>
      <tabs.Tabs
        id="screens"
        aria-label="Screens"
        items={Screen.all}
        selected={screens.current}
        on.select={screens.show(value)}
      >
        view label(screen) { {screen.label} }
      </tabs.Tabs>
    </header>
    <main on.mount={canvases.listen()}>
      <tabs.Panel id="screens">
        match screens.current {
          :bench => <Workbench/>
          :book => <PatternBook/>
          :paperweight => <Gallery/>
        }
      </tabs.Panel>
    </main>
    // These are drawn here, and not by Stet, so that the rule for double presses covers Dismiss.
    <div class="notices"><Notices/><Notices status/></div>
    <tooltips.Tooltips/>
  </presses.Frame>
}
