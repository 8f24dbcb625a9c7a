// The notebook's button that copies a link to the search.
import browser
import icons { Icon }
import router
import ../state/address
import ../state/copier { Copier }

type Attempt = copied | refused(link: Text)

pub view CopyLink() {
  var attempt: Attempt? = none

  action copy_link() {
    restart if running

    @attempt = none
    link = "{window.origin}{router.url.cut('?').0}{address.link_query}"
    @attempt = if await Copier.copy_text(link) is :copied { :copied } else { :refused(link) }
  }

  // Another tab, or Back, can change the search while the notebook is open.
  task forget_old_link {
    restart on address.link_query

    @attempt = none
  }

  <div class="copy-link">
    <button on.click={copy_link()}><Icon name={icons.link}/>"Copy a link to my search"</button>
    <p role="status">
      match @attempt {
        some(:copied) => "Copied. Open it in another browser, or send it to a friend."
        some(:refused(_)) => "This browser wouldn't copy it, so copy it by hand:"
        none => {}
      }
    </p>
    if @attempt is some(:refused(link)) {
      <input
        readonly
        autofocus
        aria-label="Link to my search"
        value={link}
        on.mount={element.select()}
      />
    }
  </div>
}
