import icons { Icon }
import ../screen

// What a screen shows while the drawing is empty.
pub view NoDimensions() {
  <div class="empty">
    <Icon name={icons.drafting_compass}/>
    <p>"There are no dimensions yet. Start with the limits from the drawing."</p>
    <button on.click={screen.show(:drawing)}>"Go to the drawing"</button>
  </div>
}
