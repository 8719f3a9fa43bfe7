// Why a run may be refused before it begins.
import cli
import io
import ./marks
import ./ranges

pub table Input | title: Str {
  scan          | "the scan"
  cuts          | "the list of cuts"
}

pub type Refusal =
  | reports_to_input
  | prints_to(Input)
  | overwrites(Input)
  | removes(Input)
  | unreadable_cuts(io.Error)
  | wrong_line(marks.WrongLine, list: cli.File?)  // A list is only named if there are several.
  | black_too_high(highest: Int)

// Returns none if the message would be printed into an input.
pub fn Refusal.message(self) -> Text? {
  match self {
    :reports_to_input => none
    :prints_to(input) => "standard output goes to {input.title}"
    :overwrites(input) => "OUT would overwrite {input.title}"
    :removes(input) => "{input.title} is an unfinished output, which saving may remove: rename it"
    :unreadable_cuts(e) => "{e}"
    :wrong_line(line, list) => {
      name = list.map(file => " \"{file.text()}\"") else ""
      "line {line.line_number} of the list of cuts{name} {describe(line.mistake)}"
    }
    :black_too_high(highest) => "--black has to be from 0 to {highest} at this depth"
  }
}

table describe(mistake: ranges.Mistake) -> Str {
  :malformed => "isn't a frame number, or a mark such as bad 20-23"
  :backward  => "has a range that runs backward"
}
