// The messages that lie over the ship, and the one that announces a damaged save.
import widgets/toasts
import ../game

pub view Notices() {
  task announce_damage {
    await until game.has_lost_save

    // A screen reader only announces what's added to a list that it has already seen.
    await sleep(200ms)
    toasts.show(
      "Your saved voyages couldn't be read, so they have started afresh.",
      kind: :error,
      duration: 0s,
    )
  }

  <toasts.ToastList/>
}
