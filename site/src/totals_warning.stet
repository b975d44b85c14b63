// Charts are exact and current, so people have to be told what can be worked out from them.
import icons { Icon }

pub view TotalsWarning() {
  <p id="totals-warning" class="alert">
    <Icon name={icons.eye}/>
    "Someone who compares a room's totals before and after you report or move can work out exactly which temperatures bother you. That's easiest in a small room, and a manager can bring it about by disabling or adding accounts."
  </p>
}
