import icons { Icon }

// Marks a converter that spoils the picture. A loss of depth has a small solid arrow instead.
pub view SpoilMark() {
  <Icon class="spoil-mark" name={icons.triangle_alert}/>
}
