import ./site { Equipment }

test "a condition reads its own piece of equipment, and not what was saved" (equipment: Equipment) {
  site = Site { equipment }
  is_on = each(true, false)
  signal = each(Signal.all)
  expect Condition.lamp(is_on).holds_at(site) == (equipment.is_lamp_on == is_on)
  expect Condition.hook(is_on).holds_at(site) == (equipment.is_hook_on == is_on)
  expect Condition.signal(signal).holds_at(site) == (equipment.signal == signal)
}
