// The page that compares the fit with shuffled tables.
import extra/term_ui as ui
import extra/tui { Frame, Run, Style }
import ./shuffles { Comparison, Kind, Shuffling, shuffle_count }
import ./study { Study }
import ./wording

// The shuffles can't tell a p between these two from 0.05.
const max_seldom_p = 0.030
const min_could_well_p = 0.070

const max_bar_width = 4
const axis_rows = 3
const eighths: [Str; 9] = [" ", "▁", "▂", "▃", "▄", "▅", "▆", "▇", "█"]
const own_style = Style { color: :yellow, bold: true }

pub fn show(shuffling: Shuffling) {
  ui.styled_text(heading(shuffling.kind))
  comparison = shuffling.comparison else return ui.spacer()
  ladder = shuffling.ladder.value
  displayed = ladder.exceptions()

  // On a low screen the histogram gives up its room first, then the details, and never the verdict.
  ui.with_size((_, _) => {
    ui.with_size((_, _) => histogram(comparison.shuffled, comparison.score(displayed)))
    if comparison.is_finished() { details(comparison, displayed) }
  })

  if comparison.is_finished() {
    verdict(comparison, displayed, ladder.study)
  } else {
    ui.label("Shuffled {comparison.shuffled.size} of {shuffle_count} times…")
  }
}

fn heading(kind: Kind) -> List<Run> {
  (name, deal) = match kind {
    :by_form => ("by form", "every form's known marks out again among the same speakers")
    :by_speaker => ("by speaker", "every speaker's known marks out again among the same forms")
  }

  [
    Run { text: "Shuffles {name}. ", style: Style { bold: true } },
    Run {
      text: "Each deals {deal}, and then gets its own search for the best order.",
      style: Style { dim: true },
    },
  ]
}

fn histogram(shuffled: [Int], own: Int) {
  ui.column(height: :fill, padding: (0, 1), () => {
    ui.canvas((edit frame) => draw_histogram(edit frame, shuffled, own))
  })
}

fn details(comparison: Comparison, displayed: Int) {
  mean = F64(comparison.shuffled.sum()) / F64(shuffle_count)
  ui.text(
    "This order has {wording.exceptions(displayed)}. Shuffled tables have {mean.to_fixed(1)} on average."
  )
  if comparison.real < displayed {
    ui.text("The search finds an order with {comparison.real}. Press r to rearrange.")
  } else if comparison.real > displayed {
    ui.text(
      "It's counted as {comparison.real}, which is what the shuffles' search finds in your table."
    )
  }
}

fn verdict(comparison: Comparison, displayed: Int, study: Study) {
  p_value = comparison.p_value(displayed)
  ui.text(
    "{comparison.fit_as_well(displayed)} of {shuffle_count} fit as well or better: p = {p_value.to_fixed(3)}."
  )
  ui.text(conclusion(comparison.kind, p_value), style: Style { bold: true })

  // The shuffles deal marks as if any cell could get any, but a mark depends on its cell's chances.
  if is_seldom(p_value) and study.unequal_chances() is some((fewest, most)) {
    ui.text(
      "Unequal chances ({fewest} to {most} a cell) can make p small by themselves.",
      style: Style { color: :yellow },
    )
  }
}

fn is_seldom(p_value: F64) -> Bool { p_value <= max_seldom_p }

fn conclusion(kind: Kind, p_value: F64) -> Text {
  outcome = match kind {
    :by_form => "a ladder this good"
    :by_speaker => "speakers agree this well on an order"
  }

  if is_seldom(p_value) {
    "Chance alone would seldom make {outcome}."
  } else if p_value >= min_could_well_p {
    "Chance alone could well make {outcome}."
  } else {
    "Too close to 0.05 to call from {shuffle_count} shuffles."
  }
}

test "the verdict is only called up to 0.030, and from 0.070" {
  kind = each(Kind.all)
  expect conclusion(kind, each(1.0, 30.0) / 1000.0).contains("would seldom")
  expect conclusion(kind, each(31.0, 50.0, 69.0) / 1000.0).contains("Too close")
  expect conclusion(kind, each(70.0, 1000.0) / 1000.0).contains("could well")
}

// Draws how many shuffles had each number of exceptions, and points to `own` on the axis.
fn draw_histogram(edit frame: Frame, shuffled: [Int], own: Int) {
  height = frame.rows - axis_rows
  if shuffled.is_empty() or height < 1 or frame.columns < 1 { return }

  span = max(own, shuffled.max() else own) + 1
  per_bar = span.ceil_div(frame.columns)
  var bars = List.filled(span.ceil_div(per_bar), 0)
  for exceptions in shuffled { bars[exceptions / per_bar] += 1 }

  bar_width = min(frame.columns / bars.size, max_bar_width)
  tallest = bars.max() else panic("there's a bar for no exceptions")
  for index, count in bars {
    // This rounds up, so that even one shuffle shows.
    size = (count * height * 8).ceil_div(tallest)
    for level in 0..height {
      block = eighths[(size - level * 8).clamp(0, 8)].repeat(max(bar_width - 1, 1))
      frame.put(index * bar_width, height - 1 - level, block, Style { color: :cyan })
    }
  }

  width = bars.size * bar_width
  frame.put(0, height, "─".repeat(width), Style { dim: true })
  frame.put(0, height + 1, "0", Style {})
  end_label = wording.exceptions(bars.size * per_bar - 1)
  if span > 1 {
    frame.put(max(width - end_label.size, 2), height + 1, end_label, Style {})
  }

  own_x = own / per_bar * bar_width + (bar_width - 1) / 2
  own_label = "your table: {own}"
  frame.put(own_x, height, "▲", own_style)
  frame.put(min(own_x, frame.columns - own_label.size), height + 2, own_label, own_style)
}

test "the histogram has a bar for each number of exceptions" {
  var frame = Frame.new((20, 5))
  draw_histogram(edit frame, [2, 3, 3, 3, 3, 4, 4], 1)
  expect frame.text().lines().map(line => "{line.trim_end()}") == [
    "            ███",
    "        ▄▄▄ ███ ███",
    "─────▲──────────────",
    "0       4 exceptions",
    "     your table: 1",
  ]
}
