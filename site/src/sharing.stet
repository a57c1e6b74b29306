// Gives the player a link to send to a friend.
import browser
import widgets/toasts
import ./link
import ./packing { Packing, fresh_stamp, pack_by_hand, random_stamp }
import ./session

const empty_bottle = "A bottle is still empty. Give each one a level first."
const unfair_crate = "Another order of these bottles sounds the same on every crossing, so your friend couldn't work it out."

pub action copy_link() {
  skip if running

  await offer_link(session.packing, "this crate")
}

pub action pack_for_friend() {
  skip if running

  // Nothing is saved, and the clipboard is left alone unless there's a crate to send.
  claim never uses Storage.set
  claim before Clipboard.write(_) { pack_by_hand returned some(_) }
  claim before pack_by_hand(_, _, used) { fresh_stamp returned used }

  guess = session.guess else return refuse(empty_bottle)
  stamp = fresh_stamp(random_stamp(), session.packing)
  packing = pack_by_hand(session.road, guess, stamp) else return refuse(unfair_crate)
  await offer_link(packing, "the crate that you packed")
}

fn refuse(reason: Str) {
  toasts.show("No link was copied. {reason}", kind: :warning, duration: 8s)
}

fn offer_link(packing: Packing, name: Str) {
  page = window.location.origin + window.location.pathname
  setting = if session.game.is_by_ear { "&by=ear" } else { "" }
  address = "{page}?crate={link.code_of(session.road, packing)}{setting}"
  if await Clipboard.write(address) {
    toasts.show(
      "Link copied. A friend who opens it gets {name}, with the cloth on.",
      kind: :success,
    )
  } else {
    toasts.show("This crate is at {address}", duration: 0s)
  }
}
