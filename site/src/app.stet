// A drill for building the side chains of the twenty amino acids from memory.
import icons { Icon }
import widgets/dialog
import widgets/shortcuts
import widgets/tabs
import ./learning/schedule { Topic }
import ./session
import ./views/drill { Drill }
import ./views/gallery { Gallery }
import ./views/help { Help }
import ./views/keys { page_keys }
import ./views/mix_ups { MixUps }
import ./views/name_it { NameIt }
import ./views/sandbox { Sandbox }

table Screen | label: Str {
  drill      | "Drill"
  name_it    | "Name it"
  gallery    | "The twenty"
  mix_ups    | "Mix-ups"
  sandbox    | "Free build"
}

var screen = Screen.drill
var shows_help = false
var listener = shortcuts.Listener()

fn press(event: KeyEvent) {
  if @screen == :name_it { return name_it.press(event) }
  has_board = @screen == :sandbox or (@screen == :drill and session.answers is none)
  if not has_board { return }
  command = @listener.press(event, page_keys()) else return
  if @screen == :drill { session.run(command) } else { sandbox.run(command) }

  // The arrows and Enter are likely to come next, and those are the board's.
  Window.focus("board")
}

fn practice(topic: Topic) {
  @screen = :drill
  session.start(topic)
}

view Page() {
  <div class="page" id="top" on.keydown={press(event)}>
    <header class="masthead">
      <h1><img src="/icon.svg" alt="" width="28" height="28"/>"Side Chains"</h1>
      <tabs.Tabs
        id="screens"
        aria-label="Screens"
        items={Screen.all}
        selected={@screen}
        on.select={@screen = value}
      >
        view label(tab) { {tab.label} }
      </tabs.Tabs>
      // Enter on this button is its own, and doesn't go on from a report.
      <button
        class="ghost icon"
        aria-label="How it works"
        on.click={@shows_help = true}
        on.keydown.enter={event.stop_propagation()}
      >
        <Icon name={icons.circle_question_mark}/>
      </button>
    </header>
    <main>
      <tabs.Panel id="screens">
        match @screen {
          :drill => <Drill/>
          :name_it => <NameIt on.practice={practice(value)}/>
          :gallery => <Gallery on.practice={practice(value)}/>
          :mix_ups => <MixUps on.practice={practice(value)}/>
          :sandbox => <Sandbox/>
        }
      </tabs.Panel>
    </main>
    <dialog.ConfirmDialog/>
    if @shows_help { <Help on.close={@shows_help = false}/> }
  </div>
}
