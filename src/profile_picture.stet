// Draws slip against distance along the trace, with a panel for each fault.
import markup
import ./grouping { FaultOutcomes, PatchOutcome }
import ./svg { Frame, Scale }

const page_width = 820.0
const header_height = 50.0
const panel_height = 200.0

pub fn draw(faults: [FaultOutcomes]) -> Text {
  var parts: List<Html> = [svg.state_key(page_width - 300.0, 24.0)]
  for at, fault in faults {
    parts.push(panel(fault, header_height + panel_height * F64(at)))
  }

  svg.page(page_width, header_height + panel_height * F64(faults.size), "Slip profiles", parts)
}

fn panel(fault: FaultOutcomes, top: F64) -> Html {
  frame = frame_for(fault.patches, top)
  var parts: List<Html> = [
    svg.label(frame.x.from + 8.0, frame.y.to - 10.0, :start, fault.name),
    svg.line([frame.place(0.0, 0.0), frame.place(frame.x.high, 0.0)], "#cccccc", 1.0),
    svg.line(steps(fault.patches, frame), "#999999", 1.0),
  ]

  for run in fault.patches.chunks_by(each => each.outcome.state.label()) {
    pen = svg.pen_for(run[0].outcome.state)
    parts.push(svg.line(steps(run, frame), pen.color, pen.width))
  }

  parts.push(frame.axes("distance along the trace (km)", "slip (m)"))
  Html.join(parts)
}

// Each fault has a slip scale of its own, since triggered slip can be a tiny part of the imposed.
fn frame_for(patches: [PatchOutcome], top: F64) -> Frame {
  slips_m = patches.map(each => each.outcome.state.slip_m())
  last = patches[patches.size - 1].patch
  Frame {
    x: Scale {
      low: 0.0,
      high: last.along_km + last.length_km(),
      from: 80.0,
      to: page_width - 30.0,
    },
    y: Scale.of_meters(slips_m, from: top + 150.0, to: top + 25.0),
  }
}

// Slip is uniform on each patch, so a profile is a staircase.
fn steps(patches: [PatchOutcome], frame: Frame) -> List<(F64, F64)> {
  patches.flat_map(each => {
    (start_km, slip_m) = (each.patch.along_km, each.outcome.state.slip_m())
    [frame.place(start_km, slip_m), frame.place(start_km + each.patch.length_km(), slip_m)]
  })
}
