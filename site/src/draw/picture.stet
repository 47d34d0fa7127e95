// Draws a world from back to front, and then makes its bright parts glow.
import browser
import graphics { Fragment, Frame, RenderPass, Texture }
import shading { Rgb, Vec2, black, direction, exp, gray, random, smoothstep, transparent, vec2 }
import ../sea/world { World }
import ./light { Light }
import ./water

pub type Picture {}

pub fn Picture.new() -> Picture { Picture {} }

pub fn Picture.draw(edit self, world: World, canvas: HTMLCanvasElement) {
  var frame = Frame.new(canvas)
  lighting = Light.of(world, frame.width, frame.height)
  scene = frame.render_to_texture(frame.width, frame.height, transparent, (edit pass) => {
    pass.camera = lighting.view
    @draw_scene(edit pass, lighting)
  })

  // The second blur fills the gaps between the first one's samples.
  glow = blurred(edit frame, blurred(edit frame, scene, 5, lighting), 30, lighting)
  frame.render_to_screen(black, (edit pass) => pass.fill(pixel => develop(pixel, scene, glow)))
}

fn Picture.draw_scene(self, edit pass: RenderPass, lighting: Light) {
  pass.fill(pixel => water.backdrop(pixel.position_2d(), lighting))
}

const blur_samples = 20

// Turning by this much each time spreads samples evenly around a point.
const golden_angle: F32 = 2.4

fn blurred(edit frame: Frame, source: Texture, radius: F32, lighting: Light) -> Texture {
  reach = vec2(radius, radius) / lighting.view.size
  (width, height) = (frame.width.ceil_div(4), frame.height.ceil_div(4))
  frame.render_to_texture(width, height, transparent, (edit pass) => pass.fill(pixel => {
    var sum = black
    for k in 0..blur_samples {
      offset = direction(F32(k) * golden_angle) * (F32(k) / F32(blur_samples))
      sum += source.sample(pixel.uv + offset * reach).rgb()
    }

    sum / F32(blur_samples)
  }))
}

// Bright colors fade gently to white, as on film. A little grain hides the bands in dark water.
fn develop(pixel: Fragment, scene: Texture, glow: Texture) -> Rgb {
  haze = glow.sample(pixel.uv).rgb()
  color = scene.sample(pixel.uv).rgb() + haze * (0.08 + smoothstep(0.3, 2.5, haze.r + haze.g) * 0.3)
  vignette = 1.25 - (pixel.uv - vec2(0.5, 0.45)).length_squared() * 0.7
  grain = 0.98 + random(pixel.column() +% pixel.row() *% 4099) * 0.04
  (color * (vignette * grain)).map(amount => 1 - exp(-amount))
}
