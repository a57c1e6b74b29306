// The buttons at the top of the page, and the link that it may have been opened by.
import icons { Icon }
import router
import widgets/dialog
import widgets/toasts
import ./help { Help }
import ./link
import ./session
import ./sharing
import ./speaker

// Asks first, if the player has started on the present crate and not finished.
fn may_abandon(question: Str) -> Bool {
  before = session.game
  if not before.is_under_way() { return true }
  is_sure = await dialog.confirm(
    question,
    detail: "Your traces and your guess on {before.road.title} will be lost.",
    accept: "Swap crates",
    is_destructive: true,
  )
  is_sure and session.game == before
}

action repack() {
  skip if running

  if await may_abandon("Pack a new crate?") { session.repack() }
}

// The code is taken out of the address, so that a reload doesn't bring back a finished crate.
task open_linked_crate {
  code = router.query("crate") else return
  is_by_ear = router.query("by") == "ear"
  router.replace("?")
  (road, packing) = link.read_code(code) else {
    toasts.show("That link doesn't lead to a crate.", kind: :warning)
    return
  }

  session.go_to_or_start(road, packing, is_by_ear)
  if session.packing != packing and await may_abandon("Open the crate from this link?") {
    session.load_crate(packing, is_by_ear)
  }
}

pub view Toolbar() {
  var shows_help = false

  <div class="tools">
    <Tool label="New crate" on.click={repack()}><Icon name={icons.refresh_cw}/></Tool>
    <Tool label="Copy a link to this crate" on.click={sharing.copy_link()}>
      <Icon name={icons.link}/>
    </Tool>
    <Tool label="Mute" aria-pressed={speaker.is_muted} on.click={speaker.toggle_mute()}>
      <Icon name={if speaker.is_muted { icons.volume_x } else { icons.volume_2 }}/>
    </Tool>
    <Tool label="How to play" on.click={@shows_help = true}>
      <Icon name={icons.circle_question_mark}/>
    </Tool>
  </div>
  if @shows_help { <Help on.close={@shows_help = false}/> }
}

view Tool(label: Str, children: view(), ...button) {
  <button class="ghost icon" aria-label={label} data-tip={label} ...>children()</button>
}
