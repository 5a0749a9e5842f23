// Which surface is on show.
import ./drive

var wanted_surface = 0

// A change of layout may take away the surface that was chosen.
pub live surface = min(@wanted_surface, drive.layout.surfaces - 1)

pub fn show_surface(surface: Int) { @wanted_surface = surface }
