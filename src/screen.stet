// Lays out replies and the strip of drops as whole lines of text.
import unicode
import unicode/wrapping
import ./cabin { Cabin, Ml, pouch_size }
import ./mood { Mood }
import ./voice { Line }

// With no width, each line is left whole for whatever reads it.
pub data Style { has_color: Bool = false, width: Int? = none }

const margin = "      "

table Ink | code: Str {
  name    | "1;96"
  faint   | "2"
  large   | "1;38;5;208"
  medium  | "1;38;5;214"
  small   | "1;38;5;226"
}

fn Style.paint(self, text: Str, ink: Ink) -> Text {
  if @has_color { "\u{1b}[{ink.code}m{text}\u{1b}[0m" } else { "{text}" }
}

fn Style.wrap(self, text: Str) -> List<Text> {
  width = @width else return ["{text}"]
  wrapping.at_spaces(text, F64(width - margin.size), word => F64(unicode.display_width(word)))
}

pub fn Style.rows(self, line: Line) -> List<Text> {
  match line {
    :speech(text) => {
      var rows = List<Text>()
      for index, row in @wrap(text) {
        rows.push(if index == 0 { "{@paint("Ines:", :name)} {row}" } else { "{margin}{row}" })
      }

      rows
    }
    :action(text) => @wrap("({text})").map(row => "{margin}{@paint(row, :faint)}")
    :note(text) => @wrap(text).map(row => "{margin}{row}")
  }
}

// The cabin from the side, with one column for each cell, and the hatch at the right.
pub fn Style.strip(self, cabin: Cabin, mood: Mood) -> Text {
  air = cabin.air.map(drop => @circle(drop)).join("")
  status = "pouch {cabin.pouch}/{pouch_size} ml, {mood.label()}"
  "Ines [{air}] {@paint(status, :faint)}"
}

fn Style.circle(self, drop: Ml) -> Text {
  match drop {
    0 => " "
    1..=11 => @paint("∘", :small)
    12..=23 => @paint("•", :medium)
    else => @paint("●", :large)
  }
}
