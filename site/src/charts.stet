// Draws how many people in a room, or in the office, would be cold or hot at each setting.
import page
import widgets/list_keys
import ../../share/chart { Chart, OfficeChart, Tally }
import ../../share/comfort { Comfort, Feeling }
import ../../share/temperature { Scale, Setting }
import ./feelings { Axis, ComfortStrip }

// What a full-size chart draws. `current` is the setting to mark, if there is one, and Tab enters
// the chart at `first_stop`.
data Plot {
  people: Size,
  tallies: List<Tally>,
  best: Setting,
  current: Setting?,
  first_stop: Setting,
}

pub view RoomChart(shown: Chart, mine: Comfort, scale: Scale) {
  live plot = Plot {
    people: shown.people,
    tallies: shown.tallies,
    best: shown.best.setting,
    current: shown.current.setting,
    first_stop: shown.current.setting,
  }

  <FullChart plot={@plot} mine={mine} scale={scale}/>
}

pub view WholeOfficeChart(shown: OfficeChart, mine: Comfort, scale: Scale) {
  live plot = Plot {
    people: shown.people,
    tallies: shown.tallies,
    best: shown.best.setting,
    current: none,
    first_stop: shown.usual.setting,
  }

  <FullChart plot={@plot} mine={mine} scale={scale}/>
}

// The user's own feelings are drawn under the totals, degree by degree.
view FullChart(plot: Plot, mine: Comfort, scale: Scale) {
  var tapped: Setting? = none
  live settings = plot.tallies.map(it => it.setting)
  live digits = "{plot.tallies.map(it => max(it.cold, it.hot)).max() else 0}".size

  <figure class="full" class.long-counts={@digits > 1} style.--digits={@digits}>
    <figcaption>
      <span>"People bothered at each {scale.symbol}, of {plot.people} who have reported"</span>
      <span class="legend">
        <span class="cold">"Cold"</span>
        <span class="hot">"Hot"</span>
        if plot.current is not none { <span class="now">"Current setting"</span> }
      </span>
    </figcaption>
    // A finger can't bring up a tip.
    <p class="tapped-counts">
      match plot.tallies.first_where(it => it.setting == @tapped) {
        some(tally) => "{describe(tally, scale)}"
        none => <span class="muted">"Tap a column for its counts."</span>
      }
    </p>
    <FullColumns plot={plot} scale={scale} tapped={edit @tapped}/>
    <Axis settings={@settings} scale={scale} current={plot.current}/>
    if not mine.is_unknown() {
      <ComfortStrip mine={mine} settings={@settings} scale={scale}/>
      <small class="muted">"The bottom row is how you'd feel. Only you see it."</small>
    }
  </figure>
}

// These are one stop for Tab, and the arrows show each column's tip in turn.
view FullColumns(plot: Plot, scale: Scale, edit tapped: Setting?) {
  var id = page.uuid()
  var last_focused: Setting? = none
  live tab_stop =
    plot.tallies.first_where(it => it.setting == @last_focused)?.setting else plot.first_stop

  fn move_focus(move: list_keys.Move, from: Size) {
    to = list_keys.item_after(move, from, plot.tallies.size, :stop, _ => true) else return
    Window.focus("column-{@id}-{plot.tallies[to].setting}")
  }

  <ol class="degrees bars" aria-label={columns_label}>
    for position, tally in plot.tallies {
      <Column
        tally={tally}
        people={plot.people}
        best={plot.best}
        scale={scale}
        id="column-{@id}-{tally.setting}"
        class.tapped={tally.setting == @tapped}
        tabindex={if tally.setting == @tab_stop { "0" } else { "-1" }}
        on.click={@tapped = tally.setting}
        on.focus={@last_focused = tally.setting}
        on.keydown={
          if event.alt or event.ctrl or event.meta { return }
          move = list_keys.move_for(event.key, :row) else return
          event.prevent_default()
          move_focus(move, position)
        }
      >
        if tally.hot > 0 { <span class="count hot">"{tally.hot}"</span> }
        if tally.cold > 0 { <span class="count cold">"{tally.cold}"</span> }
      </Column>
    }
  </ol>
}

// This has no counts, and takes neither taps nor the focus.
pub view SmallChart(shown: Chart, scale: Scale) {
  <figure class="compact">
    <ol class="degrees bars" aria-label={columns_label}>
      for tally in shown.tallies {
        <Column tally={tally} people={shown.people} best={shown.best.setting} scale={scale}/>
      }
    </ol>
    <Axis
      settings={shown.tallies.map(it => it.setting)}
      scale={scale}
      current={shown.current.setting}
    />
  </figure>
}

const columns_label = "People bothered at each setting"

// Any children go just above the bars.
// allow(a11y): what a click on a full-size column shows, the keyboard's focus shows in a tip.
view Column(tally: Tally, people: Size, best: Setting, scale: Scale, children: view(), ...li) {
  <li
    class.best={tally.setting == best}
    data-tip={describe(tally, scale)}
    aria-label={describe(tally, scale)}
    ...
  >
    if tally.setting == best { <strong>"Best"</strong> }
    children()
    <Bar feeling={:hot} count={tally.hot} people={people}/>
    <Bar feeling={:cold} count={tally.cold} people={people}/>
  </li>
}

// A column's full height stands for everyone who has reported.
view Bar(feeling: Feeling, count: Size, people: Size) {
  if count > 0 {
    <span class="bar {feeling.name}" style.height="{100.0 * F64(count) / F64(people)}%"></span>
  }
}

fn describe(tally: Tally, scale: Scale) -> Text {
  "{scale.show(tally.setting)}: {counts_of(tally)}"
}

pub fn counts_of(tally: Tally) -> Text { "{tally.cold} cold, {tally.fine} fine, {tally.hot} hot" }
