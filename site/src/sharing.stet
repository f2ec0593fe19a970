// Links to dishes. A dish goes after the #, so no server ever sees it.
import browser
import icons { Icon }
import router
import widgets/dialog { AlertDialog }
import widgets/toasts
import ./game
import ./kitchen
import ./overlay
import ./rules/dish { Dish }
import ./rules/postcard { Postcard, read_code }
import ./serving { serve_draft }
import ./words

const marker = "dish="

// Why the link that was opened hasn't been served. If a dialog was open, it has to go over that.
data Complaint { text: Text, is_over_dialog: Bool }

var complaint: Complaint? = none

fn complain(text: Str) {
  @complaint = Complaint { text, is_over_dialog: overlay.shown is not none }
}

fn link_to(dish: Dish) -> Text {
  "{window.origin}{window.location.pathname}#{marker}{Postcard(dish.name, dish.puzzle.plate).code()}"
}

// Takes a link's dish out of the address, so that it acts only once.
pub fn take_code() -> Text? {
  code: Text = try router.fragment().strip_prefix(marker)
  router.replace(Href.on_this_site(router.url.cut('#').0) else "/")
  code
}

pub action open(code: Text) {
  restart if running

  @complaint = none
  draft = read_code(code) else return complain("That link is damaged, so nothing has changed.")
  await serve_draft(draft) catch flaw {
    return complain("That link's dish can't be served. {words.why_unserved(flaw)}")
  }

  overlay.close()
  if kitchen.is_open { kitchen.leave() }
}

// A phone may have been scrolled down. The change of address would undo a scroll in this frame.
fn bring_into_view(element: HTMLElement) {
  _ = await Window.next_frame()
  element.scroll_into_view(block: :nearest)
}

view Reason(text: Str) {
  <div class="complaint" on.mount={await bring_into_view(element)}>
    <p role="alert">{text}</p>
    <button on.click={@complaint = none}>"Dismiss"</button>
  </div>
}

pub view LinkNews() {
  if @complaint is some(complaint) {
    if complaint.is_over_dialog {
      <AlertDialog aria-label="A link wasn't served" on.close={@complaint = none}>
        <Reason text={complaint.text}/>
      </AlertDialog>
    } else {
      <Reason key={complaint.text} text={complaint.text}/>
    }
  }
  if open.running {
    <AlertDialog aria-label="Opening a link" on.close={open.stop()}>
      <p>"Searching for the par of this link's dish…"</p>
      <button on.click={open.stop()}>"Cancel"</button>
    </AlertDialog>
  }
}

// The clipboard is behind a port of our own, so that a test can have it refuse.
pub port Copier {
  write(text: Str) within forever -> copied | refused
}

pub data BrowserCopier {}

pub BrowserCopier is Copier {
  fn write(self, text: Str) -> Copier.write {
    if await Clipboard.write(text) { :copied } else { :refused }
  }
}

pub view CopyLink() {
  var uncopied: Text? = none

  action send() {
    restart if running

    link = link_to(game.dish)
    is_copied = (await Copier.write(link)) is :copied
    @uncopied = if is_copied { none } else { link }
    if is_copied { toasts.show("The link is copied.", kind: :success) }
  }

  <div class="share">
    <button on.click={send()}><Icon name={icons.link}/>"Copy link"</button>
    <p>"Send this dish to a friend."</p>
    if @uncopied is some(link) {
      <label>
        "This browser won't copy it, so copy it from here."
        <input readonly autofocus value={link} on.mount={element.select()}/>
      </label>
    }
  </div>
}
