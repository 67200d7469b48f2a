// What the stage and a screen tell each other. There are two screens, game_screen.stet and
// editor/editor_screen.stet, and each has a `look`, a `handle_pointer` and a `draw`.
import ./levels/plan { Sky }
import ./picture/camera { Camera }

// `description` is for someone who can't see the picture.
pub data Look { sky: Sky, camera: Camera, description: Text, is_grabbable: Bool }

pub type Gesture = press | move | release | cancel
