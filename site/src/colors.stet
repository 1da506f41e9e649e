// The colors of the grains. Gold is kept for her and her book, so that the eye finds her first.
import shading { rgb }

pub const gold = rgb(1.5, 0.85, 0.26)
pub const cream = rgb(1.4, 1.15, 0.8)
pub const amber = rgb(1.5, 0.45, 0.05)
pub const coral = rgb(1.4, 0.24, 0.18)
pub const red = rgb(0.7, 0.05, 0.01)
pub const pink = rgb(1.25, 0.18, 0.62)
pub const violet = rgb(0.55, 0.25, 1.5)
pub const blue = rgb(0.12, 0.32, 1.4)
pub const ice = rgb(0.45, 0.85, 1.4)
pub const teal = rgb(0.05, 0.7, 0.8)
pub const green = rgb(0.14, 0.9, 0.4)

// This one is kept for the captioned cell's frame and its letter.
pub const mint = rgb(0.2, 1.2, 0.65)
