// Rows that the form and the lists of calls both draw.
import unicode
import extra/term_ui as ui
import ./district { District, Source }
import ./doubts { Doubt }
import ./names { Names }
import ./styles
import ./wording

// One row with the codes that an area's report names, or how many there are if they don't fit.
pub fn list_names(source: Source, names: Names, district: District) {
  if names.is_empty() { return }
  var codes = List<Text>()
  for at, place in district.areas[source.area].places {
    if names.includes(at) { codes.push(place.code) }
  }

  in_full = "Names {codes.join(", ")}"
  in_short = "Names {codes.size.with_noun("place", "places")}"
  ui.with_size(height: :fixed(1), (columns, _) => {
    ui.label(if unicode.display_width(in_full) <= columns { in_full } else { in_short })
  })
}

pub fn list_doubts(found: [Doubt], district: District) {
  for doubt in found {
    (mark, style) = if doubt.can_be_waived() { ("?", styles.doubtful) } else { ("!", styles.bad) }
    ui.row(style: style, () => {
      ui.label(mark, width: :fixed(2))
      ui.text(wording.doubt(district, doubt), width: :fill)
    })
  }
}
