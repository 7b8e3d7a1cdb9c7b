// Generated sessions: the lines that one tablet might send, each with what it should do.
import ./hand { Nudge, at, nudged }
import /src/stylus { Sample }

// These stay within one character, as a hand does.
pub type SmallNudge = Nudge<12, 63>
pub type Gesture = down(SmallNudge) | moves([SmallNudge; 3]) | lift | dip(u16) | bad_number
pub type Gestures = List<Gesture> where it.size <= 10

// A line, and what README.md says that it does.
pub data Command { line: Text, refusal: Text? = none, may_mark: Bool = false, offered: Int = 0 }

type Hand { sample: Sample = at(0.0, 0.0, 1000), stroke_time: Int? = none }

// The clock loses 3 ms at each sample, so that some go back in time.
fn Hand.advance(edit self, nudge: SmallNudge) -> Text {
  @sample = nudged(@sample, nudge)
  @sample.time -= 3
  "{@sample.x} {@sample.y} {@sample.pressure} {@sample.time}"
}

fn Hand.drag(edit self, nudge: SmallNudge) -> Command {
  line = "move {@advance(nudge)}\n"
  latest = @stroke_time else return Command { line }
  if @sample.time < latest { return Command { line, refusal: "time_went_back" } }
  @stroke_time = @sample.time
  Command { line, may_mark: true }
}

fn Hand.make(edit self, gesture: Gesture) -> List<Command> {
  match gesture {
    :down(nudge) => {
      line = "down {@advance(nudge)}\n"
      @stroke_time = @sample.time
      [Command { line, may_mark: true }]
    }
    :moves(nudges) => nudges.map(nudge => @drag(nudge))
    :lift => {
      @stroke_time = none
      [Command { line: "lift\n" }]
    }
    :dip(units) => {
      @stroke_time = none
      [Command { line: "dip {units}\n", offered: units }]
    }
    :bad_number => [Command { line: "down 0 0 2 0\n", refusal: "bad_pressure" }]
  }
}

// Each session begins with a wet brush on the paper, so that most of them draw something.
pub fn session(gestures: [Gesture]) -> List<Command> {
  var hand = Hand {}, commands: List<Command> = [Command { line: "dip 900000\n", offered: 900_000 }]
  commands.append(hand.make(:down(Nudge { dx: 0.0, dy: 0.0, pressure: 0.5, ms: 0 })))
  for gesture in gestures { commands.append(hand.make(gesture)) }
  commands
}

pub fn text_of(commands: [Command]) -> Text { commands.map(command => command.line).join("") }
