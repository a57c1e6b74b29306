// Opens the crate in the link that the player came by, if there is one.
import router
import widgets/toasts
import ./link
import ./questions { may_abandon }
import ./session

// The code is taken out of the address, so that a reload doesn't bring back a finished crate.
task open_linked_crate {
  code = router.query("crate") else return
  is_by_ear = router.query("by") == "ear"
  router.replace("?")
  (road, packing) = link.read_code(code) else {
    toasts.show("That link doesn't lead to a crate.", kind: :warning)
    return
  }

  session.go_to_or_start(road, packing, is_by_ear)
  if session.packing != packing and await may_abandon("Open the crate from this link?") {
    session.swap_crate(packing, is_by_ear)
  }
}
