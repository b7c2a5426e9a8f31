// A drill for building the side chains of the twenty amino acids from memory.
import widgets/tabs
import ./views/gallery { Gallery }
import ./views/sandbox { Sandbox }

table Screen | label: Str {
  gallery    | "The twenty"
  sandbox    | "Free build"
}

var screen = Screen.gallery

view Page() {
  <div class="page">
    <header class="masthead">
      <h1><img src="/icon.svg" alt="" width="28" height="28"/>"Side Chains"</h1>
      <tabs.Tabs
        id="screens"
        aria-label="Screens"
        items={Screen.all}
        selected={@screen}
        on.select={@screen = value}
      >
        view label(tab) { {tab.label} }
      </tabs.Tabs>
    </header>
    <main>
      <tabs.Panel id="screens">
        match @screen {
          :gallery => <Gallery/>
          :sandbox => <Sandbox/>
        }
      </tabs.Panel>
    </main>
  </div>
}
