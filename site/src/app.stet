// A classic car club's shared order of parts, which has to fit in one suitcase.
import widgets/dialog
import widgets/tabs
import widgets/toasts
import widgets/tooltips
import ./club
import ./views/masthead { Masthead }
import ./views/papers { Papers }
import ./views/parts { Parts }
import ./views/repairs { Repairs }
import ./views/suggestions { Suggestions }
import ./views/summary { Summary }

table Screen | label: Str {
  repairs    | "Repairs"
  parts      | "Parts"
  papers     | "Buy and pay"
}

var screen = Screen.repairs

view Page() {
  <div class="page">
    <Masthead/>
    <main class="page-width screen-only">
      <div class="beside"><Summary/></div>
      <Screens/>
    </main>
    // The browser's own Print gives the papers too, whichever screen is open.
    <div class="print-only"><Papers/></div>
    <dialog.ConfirmDialog/>
    <toasts.ToastList/>
    <tooltips.Tooltips/>
  </div>
}

view Screens() {
  <div class="work">
    <tabs.Tabs
      id="screens"
      aria-label="Screens"
      items={Screen.all}
      selected={@screen}
      on.select={@screen = value}
    >
      view label(tab) { {tab.label} }
    </tabs.Tabs>
    <tabs.Panel id="screens" class="panel">
      match @screen {
        :repairs => {
          if not club.list.repairs.is_empty() { <Suggestions/> }
          <Repairs/>
        }
        :parts => <Parts/>
        :papers => <Papers/>
      }
    </tabs.Panel>
  </div>
}
