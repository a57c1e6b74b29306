// The buttons at the top of the page.
import icons { Icon }
import ./help { Help }
import ./questions { may_abandon }
import ./session
import ./sharing
import ./speaker

action ask_for_new_crate() {
  skip if running

  if await may_abandon("Pack a new crate?") { session.take_new_crate() }
}

pub view Toolbar() {
  var shows_help = false

  <div class="tools">
    <Tool label="New crate" on.click={ask_for_new_crate()}><Icon name={icons.refresh_cw}/></Tool>
    <Tool label="Copy a link to this crate" on.click={sharing.copy_link()}>
      <Icon name={icons.link}/>
    </Tool>
    <Tool label="Mute" aria-pressed={speaker.is_muted} on.click={speaker.toggle_mute()}>
      <Icon name={if speaker.is_muted { icons.volume_x } else { icons.volume_2 }}/>
    </Tool>
    <Tool label="How to play" on.click={@shows_help = true}>
      <Icon name={icons.circle_question_mark}/>
    </Tool>
  </div>
  if @shows_help { <Help on.close={@shows_help = false}/> }
}

view Tool(label: Str, children: view(), ...button) {
  <button class="ghost icon" aria-label={label} data-tip={label} ...>children()</button>
}
