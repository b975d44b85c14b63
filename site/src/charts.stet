// Draws how many people in a room, or in the office, would be cold or hot at each setting.
import page
import widgets/list_keys
import ../../share/chart { Chart, Tally }
import ../../share/comfort { Comfort, Feeling }
import ../../share/temperature { Scale, Setting }
import ./feelings { Axis, ComfortStrip }

// The user's own feelings are drawn under the totals, degree by degree. The whole office has no
// current setting to mark.
pub view FullChart(shown: Chart, mine: Comfort, scale: Scale, marks_current: Bool = true) {
  var tapped: Setting? = none
  live settings = shown.tallies.map(it => it.setting)
  live digits = "{shown.tallies.map(it => max(it.cold, it.hot)).max() else 0}".size

  <figure class="full" class.long-counts={@digits > 1} style.--digits={@digits}>
    <figcaption>
      <span>"People bothered at each {scale.symbol}, of {shown.people} who have reported"</span>
      <span class="legend">
        <span class="cold">"Cold"</span>
        <span class="hot">"Hot"</span>
        if marks_current { <span class="now">"Current setting"</span> }
      </span>
    </figcaption>
    // A finger can't bring up a tip.
    <p class="tapped-counts">
      match shown.tallies.first_where(it => it.setting == @tapped) {
        some(tally) => "{describe(tally, scale)}"
        none => <span class="muted">"Tap a column for its counts."</span>
      }
    </p>
    <Bars shown={shown} scale={scale} takes_focus={true} tapped={@tapped} on.tap={@tapped = value}/>
    <Axis
      settings={@settings}
      scale={scale}
      current={if marks_current { shown.current.setting } else { none }}
    />
    if not mine.is_unknown() {
      <ComfortStrip mine={mine} settings={@settings} scale={scale}/>
      <small class="muted">"The bottom row is how you'd feel. Only you see it."</small>
    }
  </figure>
}

pub view SmallChart(shown: Chart, scale: Scale) {
  <figure class="compact">
    <Bars shown={shown} scale={scale}/>
    <Axis
      settings={shown.tallies.map(it => it.setting)}
      scale={scale}
      current={shown.current.setting}
    />
  </figure>
}

// If it takes the focus, it's one stop for Tab, and the arrows show each column's tip in turn.
view Bars(
  shown: Chart,
  scale: Scale,
  takes_focus: Bool = false,
  tapped: Setting? = none,
  on.tap: Setting,
) {
  var id = page.uuid()
  var last_focused: Setting? = none
  live tab_stop = shown.tallies.first_where(it => it.setting == @last_focused) else shown.current

  fn move_focus(move: list_keys.Move, from: Size) {
    to = list_keys.item_after(move, from, shown.tallies.size, :stop, _ => true) else return
    Window.focus("column-{@id}-{shown.tallies[to].setting}")
  }

  <ol class="degrees bars" aria-label="People bothered at each setting">
    for position, tally in shown.tallies {
      is_best = tally.setting == shown.best.setting
      // allow(a11y): what a click shows, the keyboard's focus shows in a tip.
      <li
        id="column-{@id}-{tally.setting}"
        class.best={is_best}
        class.tapped={tally.setting == tapped}
        data-tip={describe(tally, scale)}
        aria-label={describe(tally, scale)}
        tabindex={
          if takes_focus {
            if tally == @tab_stop { "0" } else { "-1" }
          }
        }
        on.click={on.tap(tally.setting)}
        on.focus={@last_focused = tally.setting}
        on.keydown={
          if event.alt or event.ctrl or event.meta { return }
          move = list_keys.move_for(event.key, :row) else return
          event.prevent_default()
          move_focus(move, position)
        }
      >
        if is_best { <strong>"Best"</strong> }
        if tally.hot > 0 { <span class="count hot">"{tally.hot}"</span> }
        if tally.cold > 0 { <span class="count cold">"{tally.cold}"</span> }
        <Bar feeling={:hot} count={tally.hot} people={shown.people}/>
        <Bar feeling={:cold} count={tally.cold} people={shown.people}/>
      </li>
    }
  </ol>
}

// A column's full height stands for everyone who has reported.
view Bar(feeling: Feeling, count: Size, people: Size) {
  if count > 0 {
    <span class="bar {feeling.name}" style.height="{100.0 * F64(count) / F64(people)}%"></span>
  }
}

fn describe(tally: Tally, scale: Scale) -> Text {
  "{scale.show(tally.setting)}: {tally.cold} cold, {tally.fine} fine, {tally.hot} hot"
}
