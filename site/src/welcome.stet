// What a visitor sees: what the app is for, and the way in.
import ../../share/chart
import ../../share/comfort { Comfort }
import ../../share/temperature { Scale, usual_setting }
import ./charts { SmallChart }
import ./sign_in { SignInForm }

const imaginary_room = chart.of(
  [person(17, 24), person(18, 26), person(19, 25), person(20, 27), person(21, 29), person(22, 27)],
  :celsius,
  usual_setting,
)

fn person(cold_at: Int, hot_at: Int) -> Comfort {
  Comfort { cold_up_to: Scale.celsius.reading(cold_at), hot_from: Scale.celsius.reading(hot_at) }
}

pub view Welcome() {
  <main class="welcome">
    <div class="stack">
      <h1><span class="hot">"Too Hot, "</span><span class="cold">"Too Cold"</span></h1>
      <p class="pitch">
        "Say how your room feels, in private. Together, your reports find the temperature that bothers the fewest."
      </p>
      <div aria-hidden="true"><SmallChart shown={imaginary_room} scale={:celsius}/></div>
    </div>
    <SignInForm/>
  </main>
}
