// A legend may repeat its ground, and a room its pin, but neither may be changed.
import ./syntax { Ground, Pin, Refusal }

// Returns the first line, which is `earlier` if there is one. All the others have to say the same.
fn only_line<T: Copy, V: Equal>(
  earlier: T?,
  lines: [T],
  value: fn(T) -> V,
  refusal: fn(T, T) -> Refusal,
) -> T? {
  first = try (earlier else lines.first())
  for line in lines {
    if value(line) != value(first) { fail refusal(line, first) }
  }

  first
}

pub fn only_ground(earlier: Ground?, grounds: [Ground]) -> Ground? {
  claim if succeeds {
    result == (earlier else grounds.first())
      and every ground in grounds { result?.material == ground.material }
  }

  only_line(
    earlier,
    grounds,
    ground => ground.material,
    (ground, first) => {
      ground.source.refusal(
        "the ground can't be {ground.material.value}, since it's {first.material.value} at {first.source.text()}"
      )
    },
  )
}

pub fn only_pin(pins: [Pin]) -> Pin? {
  claim succeeds == every pin in pins { pin.at == pins[0].at }
  claim if succeeds { result == pins.first() }

  only_line(
    none,
    pins,
    pin => pin.at,
    (pin, first) => {
      pin.source.refusal(
        "the room can't be pinned at {pin.at.text()}, since it's pinned at {first.at.text()} by {first.source.text()}"
      )
    },
  )
}
