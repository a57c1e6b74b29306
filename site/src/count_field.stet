// Where a player by ear writes one count.
import ./counts { Subject }
import ./session

pub view CountField(subject: Subject, label: Str) {
  live number = session.game.written.get(subject)

  <select
    class="count-field"
    class.blank={@number is none}
    class.some={(@number else 0) > 0 and subject is :bottles(_)}
    aria-label={label}
    value={@number}
    on.change={session.write(subject, value)}
    on.keydown={press(subject, event)}
  >
    <option value="" aria-label="blank">"?"</option>
    for choice in 0..=subject.most_on(session.road) {
      <option value={choice}>{choice}</option>
    }
  </select>
}

// A select would take a quick 1 and 2 for 12, but a listener may type each number as they count.
fn press(subject: Subject, event: KeyEvent) {
  number = event.key.to_int()
  is_clearing = event.key is "Backspace" | "Delete"
  if event.ctrl or event.alt or event.meta or (number is none and not is_clearing) { return }
  event.prevent_default()
  session.write(subject, number)
}
