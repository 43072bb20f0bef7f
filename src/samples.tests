// Notes for a test, written with a semicolon between each line and the next, and what they give.
import ./board { Board }
import ./notes { Line }
import ./replay { Replay }

pub const town = "innings: Town = Ames, Bell, Cole, Dean;bowler: Khan"

// A side with the wickets for a bowler to take five.
pub const seven_a_side = "innings: Town = Ames, Bell, Cole, Dean, Eden, Ford, Gray; bowler: Khan"

// A first innings that leaves a target of 7.
pub const city = "innings: City = Lowe, Moss;6;bowled"

pub const short_match = """
  match: Cup final; overs: 2
  innings: Town = Ames, Bell, Cole; bowler: Khan; 4; 1; wd; 0; 0; 2; 0
  bowler: Reid; caught Khan; 6; 1 run out
  innings: City = Khan, Reid, Shaw; bowler: Cole; 1; 4 nb; 6; 4
  """

// The notes as a file would have them.
pub fn text_of(lines: Str) -> Text { lines.replace(";", "\n") }

pub fn parse(lines: Str) -> List<Line> { notes.parse(text_of(lines)) }

pub fn replay_of(lines: Str) -> Replay { Replay.new(parse(lines)) }

pub fn board_of(lines: Str) -> Board { Board.of(parse(lines)) }

// The words of each talking point, from the first to the latest.
pub fn points(lines: Str) -> List<Text> {
  board_of(lines).panel.points.map(point => point.fact.words)
}

// The latest talking point, if it's still true.
pub fn headline(lines: Str) -> Text? {
  if board_of(lines).panel.is_current { points(lines).last() } else { none }
}
