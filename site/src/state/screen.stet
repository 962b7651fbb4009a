// Whether there's room for the three plans side by side.

// The style sheets change to their narrow layout at this width too.
const narrow = "(width < 60rem)"

pub var is_narrow = Window.matches_media(narrow)

task follow_window {
  loop {
    await Window.wait_for(["resize"])
    @is_narrow = Window.matches_media(narrow)
  }
}
