// Where a line's money goes, and why.
import ./book { Line, LineId }
import ./parts { Part }

pub type Reason = unexplained | by_hand

// A line that has no parts is undecided.
pub data Standing { reason: Reason, parts: List<Part> = [] }

pub fn Standing.is_undecided(self) -> Bool { @parts.is_empty() }

pub fn of(lines: [Frozen<Line>], id: LineId) -> Standing {
  require id < lines.size

  match lines[id].choice {
    :filed(parts) => Standing { reason: :by_hand, parts }
    :unmade => Standing { reason: :unexplained }
  }
}
