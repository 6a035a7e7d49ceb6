// A small screen gets fewer rings and larger names, so that they can be read and tapped.
const narrow_pixels = 640

var width = Window.size().0

pub live rings = if @width < narrow_pixels { 4 } else { 6 }

// In the drawing's units, which shrink with the screen.
pub live smallest_name = if @width < narrow_pixels { 19.0 } else { 10.0 }

task follow_width {
  loop {
    await Window.wait_for(["resize"])
    @width = Window.size().0
  }
}
