// The dummy that stands in for a sleeper, and where its weight falls.

import ./layout { Load, Region }

pub type Kilograms = Int where 0 <= it <= 250
pub type Degrees = Int where 0 <= it <= 70

// A weight of 0 is an empty mattress.
pub data Dummy { weight: Kilograms = 0, backrest: Degrees = 0 }

pub fn Dummy.is_present(self) -> Bool { @weight > 0 }

pub fn Dummy.load(self, region: Region) -> Load {
  claim result <= region.heaviest

  head = @weight * 80
  back = @weight * 340
  match region {
    :head => head - @shifted_to_seat(head)
    :back => back - @shifted_to_seat(back)
    :seat => @weight * 420 + @shifted_to_seat(head) + @shifted_to_seat(back)
    :legs => @weight * 160
  }
}

// The backrest at its highest moves half of the upper body's weight onto the seat.
fn Dummy.shifted_to_seat(self, grams: Load) -> Load { grams * @backrest / 140 }

// The backrest moves weight between regions, and never adds or loses any.
pub proof fn loads_add_up(dummy: Dummy) {
  claim dummy.load(:head) + dummy.load(:back) + dummy.load(:seat) + dummy.load(:legs)
    == dummy.weight * 1000
}

expect Dummy { weight: 100 }.load(:seat) == 42_000
expect Dummy { weight: 100, backrest: 70 }.load(:seat) == 63_000
