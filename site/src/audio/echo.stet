// The echo of the caves, from four delays that feed one another.

type Delay { samples: List<F64>, position: Size = 0, muffled: F64 = 0.0 }

fn Delay.new(seconds: F64, rate: F64) -> Delay {
  Delay { samples: List.filled((seconds * rate).to_int_clamped(1, 1_000_000), 0.0) }
}

// Each pass loses some of its treble, as it would on wet rock.
fn Delay.read(edit self) -> F64 {
  @muffled += (@samples[@position] - @muffled) * 0.35
  @muffled
}

fn Delay.write(edit self, sample: F64) {
  @samples[@position] = sample
  @position = (@position + 1) % @samples.size
}

pub type Echo { delays: List<Delay> }

// The lengths share no factor, so that the repeats blur together.
pub fn Echo.new(rate: F64) -> Echo {
  Echo { delays: [0.067, 0.089, 0.113, 0.149].map(seconds => Delay(seconds, rate)) }
}

// At 0.5 the echo would last for ever.
const feedback = 0.39

// Returns the left and right echoes.
pub fn Echo.next(edit self, input: F64) -> (F64, F64) {
  (a, b, c, d) = (@delays[0].read(), @delays[1].read(), @delays[2].read(), @delays[3].read())
  @delays[0].write(input + feedback * (a + b + c + d))
  @delays[1].write(input + feedback * (a - b + c - d))
  @delays[2].write(input + feedback * (a + b - c - d))
  @delays[3].write(input + feedback * (a - b - c + d))
  (a + c, b + d)
}
