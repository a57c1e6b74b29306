import test_tabs
import ./helpers {
  drive, fill_in, go_to, lift_with, open_by_ear, open_with, save_in, set_off, set_save, write_row,
}

type FakeSpeaker {}

FakeSpeaker is Speaker {
  fn play(self, _strikes: [Strike], _delay: F64) {}

  fn hush(self) {}
}

// The notes and clinks of each sound that has been played.
fn sounds() -> List<Text> {
  Speaker.play.calls.map(call => {
    var heard = ""
    for strike in call.args.strikes {
      if strike.voice is :start(level) { heard.add("{level}") }
      if strike.voice == :clink { heard.add("!") }
    }

    heard
  })
}

test "a crossing plays its bottles from the lowest, whatever their order"
    with test_tabs, Speaker = FakeSpeaker {} {
  tab = open_with(:dairy, [3, 2, 3])
  drive(tab, 150, "Close")
  expect sounds() == ["233!!"]
  expect Speaker.play.calls[0].args.delay == 0.5
}

test "by ear, a crossing sounds as it does in an ordinary game"
    with test_tabs, Speaker = FakeSpeaker {} {
  (code, sound) = each(("dairy-0", "12"), ("dairy-1", "22!"))
  tab = open_by_ear(code)
  set_off(tab, 90, "Close")
  tab.click("By ear")
  tab.click("Turn it off")
  tab.click("Replay crossing 1")
  expect sounds() == [sound, sound]
  expect Speaker.play.calls[0].args.strikes == Speaker.play.calls[1].args.strikes
}

test "a muted page stays silent after a reload, until it's unmuted"
    with test_tabs, Speaker = FakeSpeaker {} {
  tab = open_with(:dairy, [3, 2, 3])
  tab.click("Mute")
  tab.reload()
  drive(tab, 150, "Close")
  expect sounds().is_empty()
  tab.click("Mute")
  drive(tab, 120, "Close")
  expect sounds() == ["2"]
}

test "whatever cuts a crossing short cuts its sound" with test_tabs, Speaker = FakeSpeaker {} {
  tab = open_with(:dairy, [3, 2, 3])
  set_off(tab, 150, "Close")
  before = Speaker.hush.calls.size
  match each("Mute", "Drive over the grid", "Moor Road") {
    "Moor Road" => go_to(tab, "Moor Road")
    button => tab.click(button)
  }

  expect Speaker.hush.calls.size == before + 1
}

test "muting in another tab cuts this one's crossing short"
    with test_tabs, Speaker = FakeSpeaker {} {
  tab = open_with(:dairy, [3, 2, 3])
  set_off(tab, 150, "Close")
  before = Speaker.hush.calls.size
  tab.store(:local, saves.muted_key, "true")
  expect tab.attribute("Mute", "aria-pressed") == "true"
  expect Speaker.hush.calls.size == before + 1
}

// Whether a sound has been started since the last time that they were all stopped.
fn may_be_sounding() -> Bool {
  sound = Speaker.play.calls.last() else return false
  Speaker.hush.calls.all(hush => hush.start_index < sound.start_index)
}

test "a muted page is silent, whatever was sounding and wherever it was muted"
    with test_tabs, Speaker = FakeSpeaker {} {
  set_time_limit(120s)
  tab = open_with(:dairy, [2, 1, 3])
  fill_in(tab, [2, 2, 3])
  place = each("here", "in another tab", "in a tab that hides this one")
  noisy_controls = [
    "Bottle 1, level 1",
    "Hear level 2",
    "Hear the clink",
    "Drive over the grid",
    "Replay crossing 1",
    "Test-drive my guess",
    "Lift the cloth",
    "Hear the crate",
  ]
  for control in noisy_controls {
    tab.click(control)
    expect may_be_sounding()
    if place == "in a tab that hides this one" { tab.hide() }
    if place == "here" { tab.click("Mute") } else { tab.store(:local, saves.muted_key, "true") }
    expect not may_be_sounding()
    tab.show()
    tab.click("Mute")
  }
}

test "a bottle rings as it's filled, and the crate plays its tune as the cloth comes off"
    with test_tabs, Speaker = FakeSpeaker {} {
  tab = open_with(:dairy, [2, 1, 3])
  lift_with(tab, [3, 1, 2])
  expect sounds() == ["3", "1", "2", "213"]
}

test "the crate's tune isn't played if its cloth stays on"
    with test_tabs, Speaker = FakeSpeaker {} {
  tab = open_with(:dairy, [2, 1, 3])
  unfilled = save_in(tab)
  fill_in(tab, [3, 3, 3])

  // Another tab starts this crate afresh, while this one is frozen.
  set_save(tab, unfilled, is_heard: false)
  tab.click("Lift the cloth")
  expect tab.is_disabled("Lift the cloth") and sounds() == ["3", "3", "3"]
}

test "a road has a key for each of its levels and the clink, and they change nothing"
    with test_tabs, Speaker = FakeSpeaker {} {
  (code, levels, is_by_ear) = each(("dairy-0", 3, true), ("night-3", 5, false))
  tab = open_by_ear(code)
  if not is_by_ear { tab.click("By ear") }
  drive(tab, 90, "Close")
  if is_by_ear { write_row(tab, 1, "1 ? 0") }
  fill_in(tab, [3])
  (saved, screen) = (save_in(tab), tab.screen())
  expect tab.count(test_tabs.css(".keys button")) == levels + 1
  for level in 1..=levels {
    tab.click("Hear level {level}")
    expect sounds().last() == "{level}"
  }

  tab.click("Hear the clink")
  expect sounds().last() == "!" and sounds().size == levels + 3
  expect save_in(tab) == saved and tab.screen() == screen
}

test "a muted game by ear is silent, and says so" with test_tabs, Speaker = FakeSpeaker {} {
  tab = open_by_ear("dairy-0")
  notice = "The sound is muted. Unmute to listen."
  expect not tab.is_visible(notice)
  tab.click("Mute")
  expect tab.texts(test_tabs.css(".actions p")) == [notice]
  tab.click("By ear")
  expect not tab.is_visible(notice)
  tab.click("By ear")
  for control in ["Hear level 1", "Hear the clink", "Drive over the grid"] { tab.click(control) }
  expect sounds().is_empty()
}
