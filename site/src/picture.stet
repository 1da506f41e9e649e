// Puts the picture together: all of the grains, and then their glow.
import browser
import gpu
import graphics { Frame, RenderPass, Sampler, Texture }
import shading { Camera2d, Rgb, Vec2, black, direction, exp, log2, rgb, transparent, vec2 }
import ./bus
import ./fingertip
import ./letters
import ./line
import ./passengers
import ./ride { Ride }
import ./scenery
import ./sketch { Grain, Sketch }
import ./streaks { Spark, View }
import ./street { Street }
import ./typeface { Typeface }
import ./woman

// At least this much shows, whatever the window's shape.
const least_size = vec2(104, 112)

// Her fingertip is this far across the window, and this far down.
const still_point = vec2(0.5, 0.76)

const glow_samples = 24

pub fn view_of(width: F32, height: F32) -> View {
  pixel = max(least_size.x / width, least_size.y / height)
  size = vec2(width, height) * pixel
  top_left = -least_size * still_point - (size - least_size) / 2
  View { camera: Camera2d { top_left, size }, pixel }
}

// The grains that stay on the GPU from one frame to the next.
pub type Picture {
  skin: gpu.Buffer<Spark>,
  face: Typeface,
  aboard: gpu.Buffer<Grain>,
  outside: Street,
}

pub fn Picture.new() -> Picture {
  Picture {
    skin: gpu.Buffer.of(fingertip.ridges()),
    face: Typeface(),
    aboard: gpu.Buffer.of(everything_aboard()),
    outside: Street(),
  }
}

// Nearer things are drawn later, and hide what's behind them.
fn everything_aboard() -> List<Grain> {
  var art = Sketch()
  bus.add_body(edit art)
  passengers.add_all(edit art)
  woman.add(edit art)
  bus.add_wheels(edit art)
  art.grains
}

pub fn Picture.draw(self, canvas: HTMLCanvasElement, ride: Ride) {
  var frame = Frame(canvas)
  view = view_of(F32(frame.width), F32(frame.height))
  grains = frame.render_to_texture(
    frame.width,
    frame.height,
    transparent,
    sampler: Sampler { repeats: false, most_mipmaps: 6 },
    (edit pass) => @draw_grains(edit pass, view, ride),
  )
  glow = frame.render_to_texture(
    frame.width / 4 + 1,
    frame.height / 4 + 1,
    transparent,
    (edit pass) => pass.fill(pixel => glow_at(grains, pixel.uv, view)),
  )

  frame.render_to_screen(black, (edit pass) => {
    pass.camera = view.camera
    pass.fill(pixel => {
      light = grains.sample(pixel.uv).rgb() + glow.sample(pixel.uv).rgb() * 0.3
      develop(light + night_at(pixel.position_2d()))
    })
  })
}

fn Picture.draw_grains(self, edit pass: RenderPass, view: View, ride: Ride) {
  exposure = gpu.Buffer.of(ride.exposure)
  @outside.draw(edit pass, view, ride, exposure)
  scenery.draw(edit pass, view, @aboard, scenery.aboard(ride.progress().legs), exposure)
  fingertip.draw(edit pass, view, @skin, ride)
  line.draw(edit pass, view, ride, exposure)
  letters.draw(edit pass, view, @face, ride)
}

// Averages a small copy of the picture over a spiral, whose samples crowd toward its middle.
fn glow_at(grains: Texture, uv: Vec2, view: View) -> Rgb {
  var sum = black
  for k in 0..glow_samples {
    distance = (F32(k) + 0.5) / glow_samples * 4.5
    offset = direction(F32(k) * 2.39996) * distance / view.camera.size
    sum += grains.sample(uv + offset, mip_level: log2((0.6 + distance * 0.5) / view.pixel)).rgb()
  }

  sum / glow_samples
}

fn night_at(at: Vec2) -> Rgb {
  rgb(0.003, 0.004, 0.014) + rgb(0.012, 0.004, 0.012) * exp(-at.length() / 40)
}

// Like film, this deepens the shadows and lets the brightest light fade to white.
fn develop(light: Rgb) -> Rgb {
  spill = (light.r + light.g + light.b).powi(2) * 0.012
  (light + spill).map(amount => (1 - exp(-max(amount, 0) * 1.5)).pow(1.2))
}
