// The window, and how the lagoon fits into it.
import ./picture/camera { Camera }

// In pixels.
pub data WindowSize { width: Int, height: Int }

pub var size = measure()

pub live centered = Camera(@size.width, @size.height)
pub live is_turned = @centered.is_turned

fn measure() -> WindowSize {
  (width, height) = Window.size()
  WindowSize { width, height }
}

task follow_window {
  loop {
    await Window.wait_for(["resize"])
    @size = measure()
  }
}
