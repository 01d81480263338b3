// How cameras, ratings and groups are written and colored, wherever they're shown.
import extra/tui { Color, Run, Style }
import ./app { App, Seen }
import ./groups { Group }
import ./listing { Rating }
import ./shoot { Shoot }

pub const plain = Style {}
pub const muted = Style { dim: true }
pub const strong = Style { bold: true }
pub const warning = Style { color: :yellow }
pub const chosen = Style { color: :green, bold: true }

// Yellow is kept for warnings.
const camera_colors: [Color; 5] = [:cyan, :magenta, :green, :blue, :red]

pub fn run(text: Str, style: Style = plain) -> Run { Run { text, style } }

pub fn camera_style(camera: Size) -> Style {
  Style { color: camera_colors[camera % camera_colors.size] }
}

// A camera's letter, with a question mark if it's unaligned.
pub fn camera_tag(seen: Seen) -> Text {
  letter = if seen.camera < 26 { "{Char(u8(65 + seen.camera))}" } else { "{seen.camera + 1}" }
  if seen.is_aligned { letter } else { "{letter}?" }
}

pub fn camera_label(whole: Shoot, seen: Seen) -> Text {
  "{camera_tag(seen)} {whole.catalog.cameras[seen.camera].title()}"
}

pub fn stars(rating: Rating) -> Text {
  if rating < 0 { "✗" } else { "★".repeat(rating) }
}

pub fn lens_title(lens: Str) -> Str {
  if lens.is_empty() { "(no lens)" } else { lens }
}

// Such as "7 pictures", or "2 of 7" if the filter hides some.
pub fn picture_count(state: App, group: Group) -> Text {
  (shown, all) = (state.shown_in(group).size, group.span.size())
  if shown == all {
    all.with_noun("picture", "pictures")
  } else {
    "{shown.with_commas()} of {all.with_commas()}"
  }
}

pub fn group_title(group: Group) -> Text {
  match group.level {
    :season | :undated => group.level.title
    :event | :scene | :burst | :picture => "{group.level.title} {group.number}"
  }
}
