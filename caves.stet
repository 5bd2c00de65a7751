// Grows game caves from random noise.

pub module

import ./noise { Noise }
import ./passages
import ./pockets
import ./problem
import ./rooms
import ./rules
import ./settings as model
import ./terrain { Terrain }
import ./tiles { Layout }

pub type Cell = rooms.Cell
pub type Counts = rules.Counts
pub type InvalidDrawing = rooms.InvalidDrawing
pub type InvalidRule = rules.InvalidRule
pub type Lock = rooms.Lock
pub type Percent = model.Percent
pub type Point = model.Point
pub type Problem = problem.Problem
pub type Room = rooms.Room
pub type Rule = rules.Rule
pub type Settings = model.Settings
pub type Side = model.Side
pub type Stage = model.Stage

pub type Cave { layout: Layout, floor: List<u64> }

pub fn generate(seed: u64, settings: Settings) -> Cave fails Problem {
  layout = Layout { width: settings.width, height: settings.height }
  noise = Noise(seed)
  var terrain = Terrain(layout)
  for room in settings.rooms {
    for lock in room.locks { terrain.lock(lock) }
  }

  terrain.dig(noise.floor(layout, settings.rock_percent))
  terrain.grow(settings.schedule)
  largest = pockets.fill(edit terrain, settings.min_chamber_size)
  if largest.size == 0 { fail :too_little_floor }
  passages.connect(edit terrain, largest.items(), noise, settings.passage_radius)
  Cave { layout, floor: terrain.floor }
}

pub fn Cave.width(self) -> Side { @layout.width }

pub fn Cave.height(self) -> Side { @layout.height }

// Everything beyond the map counts as rock.
pub fn Cave.is_floor(self, x: Int, y: Int) -> Bool { @layout.has(@floor, Point { x, y }) }

pub fn Cave.floor_count(self) -> Int { @floor.sum(tile => tile.count_ones()) }

// Returns a line for each row, with # for rock and . for floor.
pub fn Cave.drawing(self) -> Text {
  var drawing = ""
  for y in 0..@height() {
    if y > 0 { drawing.push('\n') }
    for x in 0..@width() {
      drawing.push(if @is_floor(x, y) { '.' } else { '#' })
    }
  }

  drawing
}
