// Shows what the pointer is aimed at.
import gpu
import graphics { RenderPass }
import shading { Quad, Vec2, abs, rgb, rgba, saturate }
import ../hand { Aim }
import ../rules/convection
import ./land
import ./polar { Polar }

const torch_radius = F32(convection.torch_radius)

pub fn draw(edit pass: RenderPass, aim: Aim, pixel_size: F32) {
  (ghost, glow) = (rgba(0.3, 0.3, 0.3, 0.3), rgba(1, 1, 1, 0))
  match aim {
    :nothing => {}
    :torch(place) => draw_torch(edit pass, Polar.of_place(place).point(), pixel_size)
    :landing(new) => land.draw(edit pass, land.unstressed_columns(new), pixel_size, ghost)
    :lifting(chosen) => land.draw(edit pass, land.unstressed_columns(chosen), pixel_size, glow)
  }
}

fn draw_torch(edit pass: RenderPass, at: Vec2, pixel_size: F32) {
  pass.draw_quads(
    gpu.Buffer.of([at]),
    :alpha,
    center => Quad.square(center, torch_radius + 2 * pixel_size),
    (pixel, center) => {
      from_rim = abs((pixel.position_2d() - center).length() - torch_radius)
      rgb(1, 0.85, 0.6).with_alpha(saturate(1.3 - from_rim / pixel_size) * 0.8)
    },
  )
}
