// One Twirl of Spaghetti: reel in noodles to gather the meatballs, and leave the olives behind.
import ./card { Controls, Heading, Lengths }
import ./stage { Stage }

view Page() {
  <main class="light">
    <header class="paper">
      <h1>"One Twirl " <small>"of"</small> " Spaghetti"</h1>
      <Heading/>
    </header>
    <div class="stage"><Stage/></div>
    <aside class="paper">
      <Controls/>
      <Lengths/>
    </aside>
  </main>
}
