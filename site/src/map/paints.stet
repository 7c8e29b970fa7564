// Each line's color, for the map and for the panels.
import shading { Rgb, srgb }
import ../rules/plan { Color }

pub table css(color: Color) -> Literal {
  :red    => "#ff5a52"
  :orange => "#ff9a3c"
  :yellow => "#ffdf4f"
  :green  => "#6fd65b"
  :teal   => "#2fd8c8"
  :blue   => "#4c9dff"
  :violet => "#b08aff"
  :pink   => "#ff8fd0"
  :white  => "#f2f0ea"
}

pub fn hex(color: Color) -> u32 {
  u32(css(color)[1..].parse_digits(16) else panic("each color is in hex"))
}

const all: List<Rgb> = Color.all.map(color => srgb(hex(color)))

pub fn of(color: Color) -> Rgb { all[Int(color)] }
