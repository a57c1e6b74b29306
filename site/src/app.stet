import icons { Icon }
import site
import widgets/dialog
import widgets/tabs
import widgets/toasts
import widgets/tooltips
import ./controls { Controls }
import ./guess { Guess }
import ./linked_crate  // This has only a task, which starts with the page.
import ./listening { Listening }
import ./logbook { Logbook }
import ./questions
import ./road { Road }
import ./scene { Scene }
import ./session
import ./speaker { Speaker, WebAudio }
import ./toolbar { Toolbar }
import ./verdict { VerdictPanel }

// The built site works in any folder.
const config = site.Config { base: "./" }

with Speaker = WebAudio {}

// No sound goes around the mute button.
claim never uses Speaker.play except [speaker.play]

// No question goes around the check that its answer is still about the same game.
claim never uses dialog.confirm except [questions.ask]

view Page() {
  <div class="page">
    <header class="masthead">
      <h1>"Bottles Over the Cattle Grid"</h1>
      <RoadTabs/>
      <Toolbar/>
    </header>
    <main>
      <tabs.Panel id="roads" class="board">
        <div class="column"><div class="picture"><Scene/></div><Controls/><Listening/></div>
        <div class="column">
          <Logbook/>
          if session.verdict is some(verdict) and session.guess is some(guess) {
            <div class="result"><VerdictPanel verdict={verdict} guess={guess}/></div>
          } else {
            <div class="answer"><Guess/></div>
          }
        </div>
      </tabs.Panel>
    </main>
    <dialog.ConfirmDialog/>
    <toasts.ToastList/>
    <tooltips.Tooltips/>
  </div>
}

view RoadTabs() {
  <tabs.Tabs
    id="roads"
    class="roads"
    aria-label="Roads"
    items={Road.all}
    selected={session.road}
    on.select={session.go_to(value)}
  >
    view label(road) { <RoadLabel road={road}/> }
  </tabs.Tabs>
}

// A phone has room only for the first word of a road's name.
view RoadLabel(road: Road) {
  (first, rest) = road.title.cut(' ')

  <span class="road-name">{first}<span class="wide-only">" {rest else ""}"</span></span>
  <span class="awards">
    <span class="best" role="img" aria-label="{session.stars_on(road)} of 3 stars">
      for star in 0..3 {
        <span class.won={star < session.stars_on(road)}><Icon name={icons.star}/></span>
      }
    </span>
    if session.has_good_ear_on(road) {
      <span class="good-ear" role="img" aria-label="Good Ear"><Icon name={icons.ear}/></span>
    }
  </span>
}
