import ./pixel { Color }
import ./ramp { Ramp }

fn agrees_with_floats(ramp: Ramp, format: Format, length: EvenLength, at: Position) -> Bool {
  pixel_for(format, format.levels(ramp.start), format.levels(ramp.end), length, at)
    == ramp.pixel_for(format, length, at)
}

test "whole numbers give the floats' pixel" (ramp: Ramp, format: Format, half: u16, at: u16) {
  length = 2 + 2 * (Int(half) % (max_length / 2))
  expect agrees_with_floats(ramp, format, length, at % length)
}

// These are the pixels that come closest to halfway between two levels.
test "whole numbers give the floats' pixel where rounding is hardest" {
  length = each(1366, 7680, max_length - 2, max_length)
  span = each(128, 251, 254, 255)
  ramp = Ramp {
    start: Color { red: 0, green: 255, blue: u8(255 - span) },
    end: Color { red: u8(span), green: u8(255 - span), blue: 255 },
  }

  steps = length - 1
  for at in 0..length {
    if (2 * (span * at % steps) - steps).abs() <= 40 {
      expect agrees_with_floats(ramp, :rgb888, length, at)
    }
  }
}
