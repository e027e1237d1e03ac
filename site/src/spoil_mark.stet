import icons { Icon }
import ./rules/format { Format }
import ./rules/spoiling { Reason }
import ./rules/wording { reason_text }

// Marks a converter that spoils the picture. A loss of depth has a small solid arrow instead.
pub view SpoilMark() {
  <Icon class="spoil-mark" name={icons.triangle_alert}/>
}

pub view SpoilNote(reason: Reason, gives: Format) {
  <small class="spoils"><SpoilMark/>"Spoils: {reason_text(reason, gives)}"</small>
}
