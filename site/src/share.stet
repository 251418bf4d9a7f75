// The week's number, and the button that copies its link.
import browser
import icons { Icon }
import ./game

// A test's browser never refuses to copy, so the tests put their own provider here.
pub port Copier {
  write(text: Str) within forever -> copied | refused
}

pub data BrowserCopier {}

pub BrowserCopier is Copier {
  fn write(self, text: Str) -> Copier.write {
    if await Clipboard.write(text) { :copied } else { :refused }
  }
}

type Outcome = untried | copied | refused

pub view Share() {
  var outcome = Outcome.untried
  var address = ""

  action copy_link() {
    skip if running

    @address = "{window.location.origin}{window.location.pathname}?week={game.number}"
    @outcome = if (await Copier.write(@address)) is :copied { :copied } else { :refused }
  }

  <div class="share">
    <b class="week-number">"Week {game.number}"</b>
    <button class="small" on.click={copy_link()}><Icon name={icons.link}/>"Copy link"</button>
    // This isn't a notice, since a phone shows just one, and those of lost stars would hide it.
    <span role="status">
      if @outcome == :copied { "Link copied" }
    </span>
    if @outcome == :refused {
      <label>
        "This link has to be copied by hand"
        <textarea
          readonly
          autofocus
          rows="1"
          value={@address}
          on.mount={element.select()}
        ></textarea>
      </label>
    }
  </div>
}
