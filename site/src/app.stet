// One Twirl of Spaghetti: reel in noodles to gather the meatballs, and leave the olives behind.
import icons { Icon }
import router
import widgets/dialog { ConfirmDialog }
import widgets/shortcuts
import widgets/toasts { ToastList }
import ./aim
import ./card { Controls, Heading, Lengths }
import ./commands { Action, commands, kitchen_commands }
import ./double_click
import ./game
import ./help_dialog { HelpDialog }
import ./hint
import ./kitchen
import ./kitchen_card { KitchenControls, KitchenHeading }
import ./menu_dialog { MenuDialog }
import ./overlay
import ./rules/scores { Scores }
import ./sharing { BrowserCopier, Copier, CopyLink, LinkNews }
import ./sound
import ./stage { Stage }
import ./verdict { Verdict }

with Copier = BrowserCopier {}

// Only a twirl records a score, so a reload, Start over or Undo never does.
claim never uses Scores.record except [game.twirl]

var listener = shortcuts.Listener()

fn perform(chosen: Action) {
  if kitchen.is_open { aim.cancel_press() }
  match chosen {
    :undo => game.take_back()
    :start_over => game.start_over()
    :hint => hint.ask()
    :menu => overlay.open(:menu)
    :help => overlay.open(:help)
    :choose_tool(tool) => {
      kitchen.choose_tool(tool)
      Window.focus("plate")
    }
    :undo_edit => kitchen.take_back()
    :drop_noodle => kitchen.drop_noodle()
  }
}

// A link that's pasted over the address doesn't load the page again.
task follow_links {
  restart on router.fragment()

  code = sharing.take_code() else return
  aim.cancel_press()
  sharing.open(code)
}

view Page() {
  live offered = if kitchen.is_open { kitchen_commands } else { commands }

  <main
    class="light"
    on.pointerup={double_click.note(event)}
    on.keydown={
      if @listener.press(event, @offered) is some(chosen) {
        perform(chosen)
      } else if not event.in_text_field {
        aim.steer(event)
      }
    }
  >
    <header class="paper">
      <h1>"One Twirl " <small>"of"</small> " Spaghetti"</h1>
      if kitchen.is_open { <KitchenHeading/> } else { <Heading/> }
      <LinkNews/>
    </header>
    <div class="stage">
      <Stage/>
      if game.outcome is :mouthful(_) and game.is_at_rest and not kitchen.is_open { <Verdict/> }
    </div>
    <aside class="paper">
      if kitchen.is_open {
        <KitchenControls/>
        <KitchenExtras/>
        <Lengths plate={kitchen.draft.plate}/>
      } else {
        <Controls/>
        <Extras/>
        <CopyLink key={game.dish}/>
        <Lengths plate={game.meal.plate}/>
      }
    </aside>
    if overlay.shown == :menu { <MenuDialog on.close={overlay.close()}/> }
    if overlay.shown == :help { <HelpDialog on.close={overlay.close()}/> }
    <ConfirmDialog/>
    <ToastList/>
  </main>
}

view Extras() {
  <div class="buttons">
    <button class="ghost" on.click={perform(:menu)}><Icon name={icons.book_open}/>"Menu"</button>
    <button class="ghost" on.click={perform(:help)}><Icon name={icons.info}/>"How to play"</button>
    <button class="ghost" aria-pressed={sound.is_on} on.click={sound.toggle()}>
      <Icon name={if sound.is_on { icons.volume_2 } else { icons.volume_x }}/>"Sound"
    </button>
  </div>
}

view KitchenExtras() {
  <div class="buttons">
    <button class="ghost" on.click={kitchen.leave()}>
      <Icon name={icons.arrow_left}/>"Leave the kitchen"
    </button>
    <button class="ghost" on.click={perform(:help)}><Icon name={icons.info}/>"How to play"</button>
  </div>
}
