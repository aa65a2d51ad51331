// The workshop's bench, which is all the state that the connections share.

import ./dummy { Degrees, Dummy, Kilograms }

pub type Bench { pub readonly dummy: Dummy = Dummy {} }

// What the workshop does to the mattress.
pub type Action = weight(Kilograms) | backrest(Degrees)

pub fn Bench.new() -> Bench { Bench {} }

pub fn Bench.act(edit self, action: Action) {
  match action {
    :weight(weight) => @dummy.weight = weight
    :backrest(backrest) => @dummy.backrest = backrest
  }
}
