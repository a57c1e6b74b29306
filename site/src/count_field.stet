// Where a player by ear writes one count.
import browser
import widgets/list_keys
import ./counts { Subject }
import ./session

pub view CountField(subject: Subject, label: Str) {
  live number = session.game.written.get(subject)

  <select
    class="count-field"
    class.blank={@number is none}
    class.some={(@number else 0) > 0 and subject is :bottles(_)}
    aria-label={label}
    value={@number}
    on.change={session.write(subject, value)}
    on.keydown={press(subject, event)}
  >
    <option value="" aria-label="blank">"?"</option>
    for choice in 0..=subject.most_on(session.road) {
      <option value={choice}>{choice}</option>
    }
  </select>
}

// A select would take a quick 1 and 2 for 12, but a listener may type each number as they count.
// These keys do the same whether its list is open or not.
fn press(subject: Subject, event: KeyEvent) {
  if event.ctrl or event.alt or event.meta { return }
  if event.key is "Backspace" | "Delete" {
    session.write(subject, none)
  } else if event.key.to_int() is some(number) {
    session.write(subject, number)
  } else {
    move =
      list_keys.move_for(event.key, :column) else list_keys.move_for(event.key, :row) else return
    options = subject.most_on(session.road) + 2
    option = list_keys.item_after(move, option_of(subject), options, :stop, _ => true) else return
    session.write(subject, if option == 0 { none } else { option - 1 })
  }

  event.prevent_default()

  // In an open list, Enter picks the option that has the focus, so that has to follow the count.
  select = browser.event_of(event.handle)?.target?.as<HTMLOptionElement>()?.closest("select")
  select?.item(option_of(subject))?.focus()
}

// Where the written count is in its list, which begins with the blank.
fn option_of(subject: Subject) -> Size { (session.game.written.get(subject) else -1) + 1 }
