// What a run is asked to simulate, apart from its plan.
import ./network { Percent }

// A Size that isn't 0. It's spelled out, or --help would print the limits of both types.
pub type ServerCount = Int where 1 <= it <= 1 << 56

// The translations and the incidents are random ones, which come on top of any plan.
pub data Settings {
  seed: Int = 1,
  translations: Size = 24,
  moves: Size = 2,
  crashes: Size = 3,
  partitions: Size = 1,
  servers: ServerCount = 3,
  loss: Percent = 5,
}
