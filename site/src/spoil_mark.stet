import icons { Icon }
import ./rules/effects { Effect }
import ./rules/wording { reason_text }

// Marks a converter that spoils the picture. A loss of depth has a small solid arrow instead.
pub view SpoilMark() {
  <Icon class="spoil-mark" name={icons.triangle_alert}/>
}

// Draws nothing unless the effect spoils.
pub view SpoilNote(effect: Effect) {
  if effect.spoils is some(reason) {
    <small class="spoils"><SpoilMark/>"Spoils: {reason_text(reason, effect.output)}"</small>
  }
}
