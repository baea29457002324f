// The column beside the map: the verdict, the crews, the stretches and what the colors mean.
import extra/term_ui as ui
import extra/tui { Color, Run, Style }
import ./app { App }
import ./board { Board }
import ./debrief
import ./leeway { Band, Pinch }
import ./map_view
import ./palette
import ./plan
import ./verdict { Ruling }

const columns = 27
const bold = Style { bold: true }

pub fn show(state: App) {
  ui.column(width: :fixed(columns), () => {
    ruling = state.board.judged.ruling
    ui.label(" {debrief.headline(ruling)}".pad_end(columns), style: headline_style(ruling))
    ui.text(debrief.damage_text(state.board))
    ui.with_size((_, rows) => {
      // Under their two headings, each list gets half the room, and any that the other can't use.
      room = max(rows - 2, 0)
      crew_rows =
        min(state.board.drill.crews.size, max(room / 2, room - state.board.stretches.size))
      crew_list(state, crew_rows)
      stretch_list(state, room - crew_rows)
    })

    legend()
  })
}

table headline_style(ruling: Ruling) -> Style {
  :no_plan                   => Style { reverse: true }
  :failed or :clears_nothing => map_view.band_style(:too_late)
  :passed                    => map_view.band_style(:enough)
}

// The part of a list that's in view, and arrows toward the rest.
data Window { first: Int, end: Int, arrows: Text }

fn window_on(item: Size, count: Size, rows: Int) -> Window {
  end = min(max(item + 1, rows), count)
  first = max(end - rows, 0)
  up = if first > 0 { "↑" } else { " " }
  down = if end < count { "↓" } else { " " }
  Window { first, end, arrows: up + down }
}

fn crew_list(state: App, rows: Int) {
  crews = state.board.drill.crews
  assigned = state.selected.map(index => state.board.stretches[index].crew)
  window = window_on(assigned else 0, crews.size, rows)
  ui.label("Crew {window.arrows}            min/cell", style: bold)
  for index in window.first..window.end {
    ui.row(gap: 1, () => {
      ui.label(" {index + 1} {crews[index].name}", width: :fill)
      ui.label("{crews[index].pace}")
    })
  }
}

fn stretch_list(state: App, rows: Int) {
  window = window_on(state.selected else 0, state.board.stretches.size, rows)
  ui.label("Stretch {window.arrows}    spare retreat", style: bold)
  for index in window.first..window.end {
    stretch_row(state.board, index, is_selected: state.selected == index)
  }
}

fn stretch_row(shown: Board, index: Size, is_selected: Bool) {
  job = shown.judged.played.jobs[index]
  arrivals = shown.judged.played.arrivals
  in_time = pinch_figure(shown, leeway.work_pinch(job, arrivals))
  (work, retreat) = match shown.judged.problems[index] {
    some(:unfinished) => (figure("lost", :too_late), Run { text: "" })
    some(:no_retreat) => (in_time, figure("none", :too_late))
    some(:lacks_margin) | none => {
      (in_time, pinch_figure(shown, leeway.retreat_pinch(shown.drill, job, arrivals)))
    }
  }

  pointer = if is_selected { ">" } else { " " }
  ui.row(() => {
    ui.label("{pointer}{plan.letter(index)} {shown.drill.crews[job.crew].name}", width: :fill)
    ui.styled_text([work], wraps: false, align: :right, width: :fixed(7))
    ui.styled_text([retreat], wraps: false, align: :right, width: :fixed(8))
  })
}

fn pinch_figure(shown: Board, pinch: Pinch?) -> Run {
  least = pinch else return figure("clear", :never_reached)
  figure(" {least.minutes}", leeway.band(least.minutes, shown.drill.margin))
}

fn figure(text: Str, band: Band) -> Run {
  Run { text: "{text}{map_view.band_look(band).sign}", style: map_view.band_style(band) }
}

fn legend() {
  bands: List<Run> = [
    figure("late", :too_late),
    figure(" tight", :tight),
    figure(" enough", :enough),
    figure(" clear", :never_reached),
  ]
  ui.label("Minutes to spare", style: bold)
  ui.styled_text(bands, wraps: false)

  var shades = map_view.fire_shades.map(shade => swatch(" <{shade.before}  ", shade.color))
  shades.push(swatch("  later  ", map_view.later_fire_color))
  ui.label("Minute that it burns", style: bold)
  ui.styled_text(shades, wraps: false)
}

fn swatch(text: Str, color: Color) -> Run { map_view.tile_of(text, palette.white, on: color) }
