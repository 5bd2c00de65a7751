// Says what the noise and the schedule make of each cell, for the claims. None of this is compiled.
import ./boards { Layout }
import ./drawn { is_drawn, is_locked_floor }
import ./noise { Noise }
import ./rules { Rule }
import ./settings { Settings, Stage }

// A rule for each step, in the order that they run.
pub spec fn steps_of(schedule: [Stage]) -> [Rule] {
  last = schedule.last() else return []
  steps_of(schedule[..schedule.size - 1]) + repeated(last.rule, last.steps)
}

pub spec fn repeated(rule: Rule, count: Int) -> [Rule] {
  if count <= 0 { [] } else { repeated(rule, count - 1) + [rule] }
}

// Floor becomes rock if its count is in birth, and rock stays rock if its count is in survival.
pub spec fn makes_floor(rule: Rule, is_floor: Bool, rocks: Int) -> Bool {
  not has_bit(if is_floor { rule.birth } else { rule.survival }, rocks)
}

// Whether a cell is floor after some steps.
pub spec fn is_floor_after(
  noise: Noise,
  settings: Settings,
  steps: [Rule],
  x: Int,
  y: Int,
) -> Bool {
  decreases (steps.size, 0)

  if not (0 < x < settings.width - 1 and 0 < y < settings.height - 1) { return false }
  layout = Layout { width: settings.width, height: settings.height }
  if is_locked_floor(layout, settings.rooms, settings.entrance, x, y) { return true }
  if is_drawn(settings.rooms, x, y, :rock) { return false }
  rule = steps.last() else return noise.starts_as_floor(x, y, settings.rock_percent)
  earlier = steps[..steps.size - 1]
  makes_floor(
    rule,
    is_floor_after(noise, settings, earlier, x, y),
    rocks_after(noise, settings, earlier, x, y),
  )
}

// The rocks among a cell's eight neighbors.
pub spec fn rocks_after(noise: Noise, settings: Settings, steps: [Rule], x: Int, y: Int) -> Int {
  decreases (steps.size, 1)

  8
    - Int(is_floor_after(noise, settings, steps, x - 1, y - 1))
    - Int(is_floor_after(noise, settings, steps, x, y - 1))
    - Int(is_floor_after(noise, settings, steps, x + 1, y - 1))
    - Int(is_floor_after(noise, settings, steps, x - 1, y))
    - Int(is_floor_after(noise, settings, steps, x + 1, y))
    - Int(is_floor_after(noise, settings, steps, x - 1, y + 1))
    - Int(is_floor_after(noise, settings, steps, x, y + 1))
    - Int(is_floor_after(noise, settings, steps, x + 1, y + 1))
}
