// A classic car club's shared order of parts, which has to fit in one suitcase.
import icons { Icon }
import widgets/tabs
import widgets/tooltips
import ./club
import ./views/papers { Papers }
import ./views/parts { Parts }
import ./views/repairs { Repairs }
import ./views/street { Street }
import ./views/suggestions { Suggestions }
import ./views/summary { Summary }

table Screen | label: Str {
  repairs    | "Repairs"
  parts      | "Parts"
  papers     | "Buy and pay"
}

var screen = Screen.repairs

view Page() {
  <div class="page">
    <Masthead/>
    <main class="screen-only">
      <div class="beside"><Summary/></div>
      <Screens/>
    </main>
    // The browser's own Print gives the papers too, whichever screen is open.
    <div class="print-only"><Papers/></div>
    <tooltips.Tooltips/>
  </div>
}

view Screens() {
  <div class="work">
    <tabs.Tabs
      id="screens"
      aria-label="Screens"
      items={Screen.all}
      selected={@screen}
      on.select={@screen = value}
    >
      view label(tab) { {tab.label} }
    </tabs.Tabs>
    <tabs.Panel id="screens" class="panel">
      match @screen {
        :repairs => {
          if not club.list.repairs.is_empty() { <Suggestions/> }
          <Repairs/>
        }
        :parts => <Parts/>
        :papers => <Papers/>
      }
    </tabs.Panel>
  </div>
}

view Masthead() {
  live trip = club.current.trip

  <header class="masthead screen-only">
    <div class="titles">
      <hgroup>
        <h1>"Car Parts by Suitcase"</h1>
        <p><b>{@trip.club}</b>" · {@trip.traveler} is flying in with one spare suitcase."</p>
      </hgroup>
      <div class="tools">
        <button
          class="icon"
          aria-label="Undo"
          disabled={not club.can_undo}
          on.click={club.undo_change()}
        >
          <Icon name={icons.undo_2}/>
        </button>
        <button
          class="icon"
          aria-label="Redo"
          disabled={not club.can_redo}
          on.click={club.redo_change()}
        >
          <Icon name={icons.redo_2}/>
        </button>
      </div>
    </div>
    <Street/>
  </header>
}
