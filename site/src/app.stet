// A classic car club's shared order of parts, which has to fit in one suitcase.
import site
import widgets/shortcuts
import widgets/tabs
import widgets/toasts
import widgets/tooltips
import ./club
import ./views/masthead { Masthead }
import ./views/papers { Papers }
import ./views/parts { Parts }
import ./views/received { Received }
import ./views/repairs { Repairs }
import ./views/starting { Welcome }
import ./views/suggestions { Suggestions }
import ./views/summary { Summary, Ticker }

// A connection can't be counted on in Havana, so after one visit the page opens without one.
const config = site.Config { base: "./", offline: site.Offline { files: ["icon.svg"] } }

table Screen | label: Str {
  repairs    | "Repairs"
  parts      | "Parts"
  papers     | "Buy and pay"
}

var screen = Screen.repairs

type Shortcut = undo | redo

view Page() {
  var keys = shortcuts.Listener()
  live commands = [
    shortcuts.Command { id: Shortcut.undo, label: "Undo", keys: "mod+z" },
    shortcuts.Command { id: Shortcut.redo, label: "Redo", keys: "mod+shift+z" },
  ]

  <div
    on.keydown={match @keys.press(event, @commands) else return {
      :undo => club.undo_change()
      :redo => club.redo_change()
    }}
  >
    <Masthead/>
    <main class="page-width screen-only">
      <div class="beside"><Summary/></div>
      <Screens/>
    </main>
    <Ticker/>
    // The browser's own Print gives the papers too, whichever screen is open.
    <div class="print-only"><Papers/></div>
    <Received/>
    <toasts.ToastList/>
    <tooltips.Tooltips/>
  </div>
}

view Screens() {
  <div class="work">
    <div class="top">
      <tabs.Tabs
        id="screens"
        aria-label="Screens"
        items={Screen.all}
        selected={@screen}
        on.select={@screen = value}
      >
        view label(tab) { {tab.label} }
      </tabs.Tabs>
      <Welcome/>
    </div>
    <tabs.Panel id="screens" class="panel">
      match @screen {
        :repairs => {
          if not club.list.repairs.is_empty() { <Suggestions/> }
          <Repairs/>
        }
        :parts => <Parts/>
        :papers => <Papers/>
      }
    </tabs.Panel>
  </div>
}
