// The column beside the map: the verdict, the crews, the stretches and what the colors mean.
import extra/term_ui as ui
import extra/tui { Run, Style }
import ./app { App }
import ./board { Board }
import ./debrief
import ./map_view
import ./plan
import ./timetable { Visit }
import ./verdict { Band }

const columns = 27
const bold = Style { bold: true }

pub fn show(state: App) {
  ui.column(width: :fixed(columns), () => {
    ui.label(
      " {debrief.headline(state.board)}".pad_end(columns),
      style: headline_style(state.board),
    )
    ui.text(debrief.damage_text(state.board))
    crew_list(state.board)
    stretch_list(state)
    legend()
  })
}

fn headline_style(shown: Board) -> Style {
  if shown.stretches.is_empty() { return Style { reverse: true } }
  map_view.band_style(if shown.judged.passes { :enough } else { :too_late })
}

fn crew_list(shown: Board) {
  ui.label("Crew               min/cell", style: bold)
  for index, crew in shown.drill.crews {
    ui.row(gap: 1, () => {
      ui.label(" {index + 1} {crew.name}", width: :fill)
      ui.label("{crew.pace}")
    })
  }
}

fn stretch_list(state: App) {
  ui.label("Stretch       spare retreat", style: bold)
  ui.with_size((_, rows) => {
    selected = state.selected else return
    first = max(selected + 1 - rows, 0)
    for index in first..min(first + rows, state.board.stretches.size) {
      stretch_row(state.board, index, is_selected: index == selected)
    }
  })
}

fn stretch_row(shown: Board, index: Size, is_selected: Bool) {
  job = shown.judged.played.jobs[index]
  in_time = least_spare(shown, verdict.work_deadlines(job))
  (work, retreat) = match shown.judged.problems[index] {
    some(:unfinished) => (figure("lost", :too_late), Run { text: "" })
    some(:no_retreat) => (in_time, figure("none", :too_late))
    some(:lacks_margin) | none => (in_time, least_spare(shown, verdict.way_back(shown.drill, job)))
  }

  pointer = if is_selected { ">" } else { " " }
  ui.row(() => {
    ui.label("{pointer}{plan.letter(index)} {shown.drill.crews[job.crew].name}", width: :fill)
    ui.styled_text([work], wraps: false, align: :right, width: :fixed(7))
    ui.styled_text([retreat], wraps: false, align: :right, width: :fixed(8))
  })
}

fn least_spare(shown: Board, visits: [Visit]) -> Run {
  least =
    verdict.pinch(shown.judged.played.arrivals, visits) else return figure("clear", :never_reached)
  figure(" {least.minutes}", verdict.band(least.minutes, shown.drill.margin))
}

fn figure(text: Str, band: Band) -> Run {
  Run { text: "{text}{map_view.band_look(band).1}", style: map_view.band_style(band) }
}

fn legend() {
  bands: List<Run> = [
    figure("late", :too_late),
    figure(" tight", :tight),
    figure(" enough", :enough),
    figure(" clear", :never_reached),
  ]
  ui.label("Minutes to spare", style: bold)
  ui.styled_text(bands, wraps: false)

  var shades = map_view.fire_shades.map(((minute, shade)) => swatch(" <{minute}  ", shade))
  shades.push(swatch("  later  ", map_view.last_fire_shade))
  ui.label("Minute that it burns", style: bold)
  ui.styled_text(shades, wraps: false)
}

fn swatch(text: Str, shade: u8) -> Run {
  Run { text, style: Style { color: :numbered(231), background: :numbered(shade) } }
}
