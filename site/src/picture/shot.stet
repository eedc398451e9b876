// What every shader needs to know about the frame that it's drawing.
import shading { smoothstep }
import ./daylight { Daylight }

// The lake moves in steps, and `lag` is the seconds since the last one. Things are drawn that much
// farther on, so they move smoothly on any screen. `pixel` is one pixel's width in the lake's
// units.
pub data Shot { pixel: F32, time: F32, lag: F32, light: Daylight }

// How much of a pixel a shape covers, given the distance to its outline, which is negative inside.
pub fn Shot.coverage(self, distance: F32) -> F32 {
  smoothstep(@pixel * 0.7, @pixel * -0.7, distance)
}
