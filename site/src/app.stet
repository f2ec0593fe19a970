// One Twirl of Spaghetti: reel in noodles to gather the meatballs, and leave the olives behind.
import icons { Icon }
import ./card { Controls, Heading, Lengths }
import ./game
import ./menu_dialog { MenuDialog }
import ./stage { Stage }
import ./verdict { Verdict }

var shows_menu = false

view Page() {
  <main class="light">
    <header class="paper">
      <h1>"One Twirl " <small>"of"</small> " Spaghetti"</h1>
      <Heading/>
    </header>
    <div class="stage">
      <Stage/>
      if game.outcome is :mouthful(_) and game.motion is none { <Verdict/> }
    </div>
    <aside class="paper">
      <Controls/>
      <Lengths/>
      <div class="buttons">
        <button class="ghost" on.click={@shows_menu = true}>
          <Icon name={icons.book_open}/>"Menu"
        </button>
      </div>
    </aside>
    if @shows_menu { <MenuDialog on.close={@shows_menu = false}/> }
  </main>
}
