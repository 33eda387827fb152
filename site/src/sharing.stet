// Keeps the reader's own market in the page's address, so that it can be reloaded and sent.
import browser
import icons { Icon }
import router
import widgets/toasts
import ./link
import ./market { Market }

pub fn market_in_address() -> Market? { link.decode(try router.query("market")) }

// `usual` is the market that an address without one stands for.
pub view Sharing(market: Market, usual: Market) {
  task warn_of_damage {
    if router.query("market") is not none and market_in_address() is none {
      toasts.show("The market in this link is damaged, so here is the usual one.", kind: :warning)
    }
  }

  // Back can bring an older address, as a change brings a newer market. It waits for a drag to
  // pause, since browsers limit how often the address may change.
  task keep_address {
    restart on market, router.url

    await sleep(300ms)
    if market != (market_in_address() else usual) { write_address() }
  }

  fn write_address() { router.replace("?market={link.encode(market)}#sandbox") }

  action copy_link() {
    skip if running

    write_address()
    if await Clipboard.write("{window.origin}{router.url}") {
      toasts.show("The link is copied.", kind: :success)
    } else {
      toasts.show("This browser wouldn’t copy it, but the link is in the address bar.")
    }
  }

  <button type="button" on.click={copy_link()}><Icon name={icons.link}/>"Copy a link"</button>
}
