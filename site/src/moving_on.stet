// Some things only last until the player moves on, such as a message or a hint.

// Holds a value for as long as `about` stays what it was when the value was set.
pub helper lasting<T: Copy + Owned, About: Equal + Copy + Owned>(about: About) {
  var held: (T, About)? = none

  pub live value: T? = if @held is some((kept, then)) and then == about { kept } else { none }

  // Otherwise the value would come back if the player did.
  task forget {
    run while @held is not none and @value is none

    clear()
  }

  pub fn set(take kept: T) { @held = (kept, copy about) }

  pub fn clear() { @held = none }
}
