// Below this width, a data table draws its rows as cards.
const narrow = "(max-width: 639px)"

pub var is_narrow = Window.matches_media(narrow)

task follow_the_window {
  loop {
    await Window.wait_for(["resize"])
    @is_narrow = Window.matches_media(narrow)
  }
}
