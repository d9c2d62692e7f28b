// A double click or tap is one press wherever a second would take something unseen.
//
// If its first half draws a new control under the pointer, Stet drops the second half. So the slate
// only has to give its Remove and Enter buttons a key, which draws them anew after each press. A
// hint's buttons have to stay, to keep the focus, and so their clicks are timed here.
import ./hints
import ./moving_on { lasting }

// Hint is on the toolbar, and the hint's own button is on its card.
pub type HintButton = toolbar | card

// It goes by the time, since not every browser counts taps.
const longest_gap_ms = 500.0

var last_click_ms: F64? = none

// The first click for the next hint always counts, however soon it comes.
live last_button = lasting<HintButton, Bool>(hints.is_open)

fn is_soon_after_click(event: PointerEvent) -> Bool {
  @last_click_ms is some(last) and event.time_stamp - last < longest_gap_ms
}

// Runs `press`, unless this click is the second half of a double one.
pub fn press_once(button: HintButton, click: PointerEvent, press: fn()) {
  is_from_key = click.click_count == 0
  if is_from_key { return press() }

  is_double = @last_button.value == button and is_soon_after_click(click)
  if not is_double { press() }
  @last_button.set(button)
  @last_click_ms = click.time_stamp
}

// A press of a hint's button can scroll the page, so that the second half lands on a spot. Stet
// drops that click, but not its mousedown, which would give the spot the focus and so select it.
pub fn ignore_second_half(mousedown: PointerEvent) {
  if is_soon_after_click(mousedown) { mousedown.prevent_default() }
}
