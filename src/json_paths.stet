// Says where a byte is in a JSON text. The json module's own paths cut a long name short, and leave
// its escapes as they were written.
import json

// An object is `unnamed` until its next member's name has been read.
type Step = item(Int) | member(Text) | unnamed

// Returns a path such as sessions[1].audience.Sydney, for the value that begins at `offset` or the
// string that's around it. The text has to be well formed that far.
pub fn path_at(source: [u8], offset: Size) -> Text {
  var steps = List<Step>(), at = 0
  while at < offset {
    end = if source[at] == '"' { end_of_string(source, at) } else { at + 1 }
    match (source[at], steps.last()) {
      ('{', _) => steps.push(:unnamed)
      ('[', _) => steps.push(:item(0))
      ('}' | ']', _) => _ = steps.pop()
      (',', some(:item(index))) => steps[steps.size - 1] = :item(index + 1)
      (',', some(:member(_))) => steps[steps.size - 1] = :unnamed
      ('"', some(:unnamed)) => {
        name = json.unquote(source[at..end].utf8_lossy()) else panic("the name is well formed")
        steps[steps.size - 1] = :member(name)
      }
      else => {}
    }

    at = end
  }

  steps.map(step => step.text()).join("").trim_prefix(".")
}

fn Step.text(self) -> Text {
  match self {
    :item(index) => "[{index}]"
    :member(name) => ".{name}"
    :unnamed => ""
  }
}

fn end_of_string(source: [u8], start: Int) -> Int {
  var at = start + 1
  while source[at] != '"' {
    at += if source[at] == '\\' { 2 } else { 1 }
  }

  at + 1
}
