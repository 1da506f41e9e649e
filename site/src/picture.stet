// Puts the picture together: all of the grains, and then their glow.
import browser
import gpu
import graphics { Frame, RenderPass, Sampler, Texture }
import shading { Camera2d, Rgb, Vec2, black, exp, log2, noise, rgb, transparent, vec2 }
import ./bus
import ./fingertip
import ./letters
import ./line
import ./markings
import ./passengers
import ./ride { Ride }
import ./scenery
import ./sketch { Grain, Sketch }
import ./streaks { Spark, View }
import ./street { Street }
import ./typeface { Typeface }
import ./woman

// The next three numbers decide where her print shows, and style.css keeps the title below that.
// If you change one, work out the three variables of `.picture` there again.

// At least this much shows, whatever the window's shape.
const least_size = vec2(104, 112)

// Her fingertip is this far across that, and this far down.
const still_point = vec2(0.5, 0.76)

// This much of any room to spare goes to the left and above, so a tall window mostly adds sky.
const spare_share = vec2(0.5, 0.65)

// The glow is blurred across and then down, from samples that are this far apart.
const glow_step = 0.6

fn view_of(width: F32, height: F32) -> View {
  pixel = max(least_size.x / width, least_size.y / height)
  size = vec2(width, height) * pixel
  top_left = -least_size * still_point - (size - least_size) * spare_share
  View { camera: Camera2d { top_left, size }, pixel }
}

// The place in the picture that shows this far from the top left of a canvas of this size.
pub fn place_at(offset: Vec2, size: Vec2) -> Vec2 {
  view = view_of(size.x, size.y)
  view.camera.top_left + offset * view.pixel
}

// The grains that stay on the GPU from one frame to the next.
pub type Picture {
  skin: gpu.Buffer<Spark>,
  face: Typeface,
  aboard: gpu.Buffer<Grain>,
  outside: Street,
}

pub fn Picture.new() -> Picture {
  Picture {
    skin: gpu.Buffer.of(fingertip.ridges()),
    face: Typeface(),
    aboard: gpu.Buffer.of(everything_aboard()),
    outside: Street(),
  }
}

// Nearer things are drawn later, and hide what's behind them.
fn everything_aboard() -> List<Grain> {
  var art = Sketch()
  bus.add_body(edit art)
  passengers.add_all(edit art)
  woman.add(edit art)
  bus.add_wheels(edit art)
  art.grains
}

pub fn Picture.draw(self, canvas: HTMLCanvasElement, ride: Ride) {
  var frame = Frame(canvas)
  view = view_of(F32(frame.width), F32(frame.height))
  grains = frame.render_to_texture(
    frame.width,
    frame.height,
    transparent,
    sampler: Sampler { repeats: false, most_mipmaps: 6 },
    (edit pass) => @draw_grains(edit pass, view, ride),
  )
  glow = glow_of(edit frame, grains, view)

  frame.render_to_screen(black, (edit pass) => {
    pass.camera = view.camera
    pass.fill(pixel => {
      light = grains.sample(pixel.uv).rgb() + glow.sample(pixel.uv).rgb() * 0.3

      // A little film grain keeps the dark sky from showing bands.
      speckle = 0.85 + noise(vec2(pixel.x, pixel.y)) * 0.3
      develop(light + night_at(pixel.position_2d()) * speckle)
    })
  })
}

fn Picture.draw_grains(self, edit pass: RenderPass, view: View, ride: Ride) {
  exposure = gpu.Buffer.of(ride.exposure)
  @outside.draw(edit pass, view, ride.progress().legs, exposure)
  scenery.draw(edit pass, view, @aboard, scenery.aboard, exposure)
  fingertip.draw(edit pass, view, @skin, ride, letters.overhang_of(ride, @face.metrics, view))
  markings.draw(edit pass, view, ride, exposure)
  line.draw(edit pass, view, ride, exposure)
  letters.draw(edit pass, view, @face, ride)
}

fn glow_of(edit frame: Frame, grains: Texture, view: View) -> Texture {
  (width, height) = (frame.width / 4 + 1, frame.height / 4 + 1)
  smeared = frame.render_to_texture(width, height, transparent, (edit pass) => {
    level = max(log2(glow_step / view.pixel), 0)
    pass.fill(pixel => blur(grains, level, pixel.uv, vec2(glow_step, 0) / view.camera.size))
  })

  frame.render_to_texture(width, height, transparent, (edit pass) => {
    pass.fill(pixel => blur(smeared, 0, pixel.uv, vec2(0, glow_step) / view.camera.size))
  })
}

// The weights follow a bell curve, and add up to 9.
fn blur(texture: Texture, level: F32, uv: Vec2, step: Vec2) -> Rgb {
  var sum = black
  for k in -12..=12 {
    sum += texture.sample(uv + step * F32(k), mip_level: level).rgb() * exp(F32(k * k) / -26)
  }

  sum / 9
}

fn night_at(at: Vec2) -> Rgb {
  rgb(0.003, 0.004, 0.014) + rgb(0.012, 0.004, 0.012) * exp(-at.length() / 40)
}

// Like film, this deepens the shadows and lets the brightest light fade to white.
fn develop(light: Rgb) -> Rgb {
  spill = (light.r + light.g + light.b).powi(2) * 0.012
  (light + spill).map(amount => (1 - exp(-max(amount, 0) * 1.5)).pow(1.2))
}
