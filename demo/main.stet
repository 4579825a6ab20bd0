import cli
import ./flock { Flock }
import ./picture
import ./sight { Degrees, Metres, Sight }

// Flies a murmuration, in which every starling watches the seven nearest flockmates it can see.
data Options {
  birds: BirdCount = 50_000,  // how many starlings there are
  frames: Size = 60,          // how many frames to fly, at ten to the second
  seed: Int = 1,              // picks where the birds start
  sight: Metres?,             // how many metres a starling can see, if there's a limit
  blind: Degrees = 0,         // how many degrees wide the blind cone behind a starling is
}

// A much larger flock wouldn't have room to turn in a world that's 2 km wide.
type BirdCount = Int where 0 <= it <= 10_000_000

Options is cli.Cli

fn main() -> u8 {
  options = cli.read<Options>("murmuration") catch e { return cli.report(e) }
  var flock = Flock.new(options.birds, options.seed, Sight.new(options.sight, options.blind))
  var most_scared = 0
  start = Clock.monotonic()
  for _ in 0..options.frames { most_scared = max(most_scared, flock.advance()) }
  elapsed = Clock.monotonic() - start

  Console.print(picture.draw(flock.starlings, flock.falcon))
  Console.print(
    "{options.birds.with_noun("starling", "starlings")} flew {options.frames.with_noun("frame", "frames")} in {elapsed.ms()} ms."
  )
  Console.print("Up to {most_scared} were near the falcon at once.")
  too_few = flock.starlings.count(bird => bird.saw_too_few)
  Console.print(
    "{too_few.with_noun("starling", "starlings")} saw fewer than seven flockmates in the last frame."
  )
  0
}
