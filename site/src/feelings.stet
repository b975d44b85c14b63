// How feelings are drawn. style.css gives the classes cold, fine and hot their colors.
import icons { Icon }
import ../../share/comfort { Comfort, Feeling }
import ../../share/temperature { Scale, Setting, Temperature }

pub view FeelingIcon(feeling: Feeling) {
  match feeling {
    :cold => <Icon name={icons.snowflake}/>
    :fine => <Icon name={icons.smile}/>
    :hot => <Icon name={icons.flame}/>
  }
}

// Says how a setting would feel to the user, where none means that their reports don't say.
pub view FitBadge(feeling: Feeling?) {
  if feeling is some(known) {
    <span class="badge fit {known.name}">
      <FeelingIcon feeling={known}/>"{known.label} for you"
    </span>
  } else {
    <span class="badge fit">"May suit you"</span>
  }
}

// A cell for each setting, which shows how the user would feel there.
pub view ComfortStrip(mine: Comfort, settings: List<Setting>, scale: Scale) {
  <ol class="degrees strip" aria-label="How you feel at each setting">
    for setting in settings {
      feeling = mine.feeling_at(setting)
      word = feeling?.name else "unknown"
      <li
        class={feeling?.name}
        data-tip="{scale.show(setting)}: {word}"
        aria-label="{scale.show(setting)}: {word}"
      >
        if feeling is some(known) { <FeelingIcon feeling={known}/> }
      </li>
    }
  </ol>
}

// The numbers under a strip or a chart.
pub view Axis(settings: List<Setting>, scale: Scale, current: Setting? = none) {
  <div class="degrees axis {scale.name}" aria-hidden="true">
    for setting in settings {
      <span class.current={setting == current}>{scale.number(setting)}</span>
    }
  </div>
}

// What the user's reports add up to.
pub view ComfortSummary(mine: Comfort, scale: Scale) {
  <div class="card stack">
    <hgroup>
      <h2>"What bothers you"</h2>
      <p>"Worked out from your reports, in every room."</p>
    </hgroup>
    <dl class="limits">
      <Limit feeling={:cold} text={mine.cold_up_to.map(it => "{scale.show(it)} and below")}/>
      <Limit feeling={:fine} text={range_text(mine.fine_from, mine.fine_up_to, scale)}/>
      <Limit feeling={:hot} text={mine.hot_from.map(it => "{scale.show(it)} and above")}/>
    </dl>
    <div>
      <ComfortStrip mine={mine} settings={scale.settings()} scale={scale}/>
      <Axis settings={scale.settings()} scale={scale}/>
    </div>
  </div>
}

view Limit(feeling: Feeling, text: Text?) {
  <div class={feeling.name}>
    <dt><FeelingIcon feeling={feeling}/>{feeling.label}</dt>
    <dd class.muted={text is none}>{text else "Not known"}</dd>
  </div>
}

fn range_text(from: Temperature?, up_to: Temperature?, scale: Scale) -> Text? {
  (low, high) = (try from, try up_to)
  if low == high { scale.show(low) } else { "{scale.number(low)} to {scale.show(high)}" }
}
