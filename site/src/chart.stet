// A chart of the back, for printing. It's SVG, which stays sharp on paper.
import ./weaving/cartoon { row_count, top_row, warp_count }
import ./drawing/chart_paths {
  hook_symbol, middle_x, middle_y, symbol, wherever, whole_square, wrap_symbol,
}
import ./weaving/dyes { Dye }
import ./drawing/rulers { is_numbered }
import ./weaving/tally
import ./work

pub view Chart() {
  live used = tally.by_dye(work.woven).map(line => line.dye)

  <section class="chart">
    <h2>"Chart, seen from the back"</h2>
    <svg class="squares" viewBox="-22 -18 684 756" role="img" aria-label="A chart of the back">
      for dye in @used {
        <Dyed
          dye={dye}
          squares={wherever(dye, work.painted, whole_square)}
          symbols={wherever(dye, work.painted, symbol(dye))}
        />
      }
      <path class="grid" d={chart_paths.grid(1)}/>
      <path class="grid fifths" d={chart_paths.grid(5)}/>
      <path class="outlines" d={chart_paths.outlines(work.painted)}/>
      <path class="wraps" d={chart_paths.wraps(work.woven)}/>
      <path class="hooks" d={chart_paths.hooks(work.woven)}/>
      <Numbers/>
    </svg>
    <Key used={@used}/>
  </section>
}

// The tint only helps the eye, on a printer that has color.
view Dyed(dye: Dye, squares: Str, symbols: Str) {
  <path class="tint" d={squares} fill="{dye.color()}"/>
  <path class="symbols" data-dye={dye.name} d={symbols}/>
}

view Numbers() {
  for warp in 0..warp_count {
    if not is_numbered(warp) and warp != warp_count - 1 { continue }
    for y in [-9, chart_paths.height + 9] {
      <text class="warp-number" x={middle_x(warp)} y={y}>"{warp + 1}"</text>
    }
  }
  for row in 0..row_count {
    if not is_numbered(row) and row != top_row { continue }
    for x in [-11, chart_paths.width + 11] {
      <text class="row-number" x={x} y={middle_y(row)}>"{row + 1}"</text>
    }
  }
}

view Key(used: [Dye]) {
  <ul class="key" aria-label="Key">
    for dye in used {
      <li>
        <svg viewBox="-5 -5 10 10" aria-hidden="true">
          <Dyed dye={dye} squares="M0 0 {whole_square}" symbols="M0 0 {symbol(dye)}"/>
        </svg>
        {dye.label}
      </li>
    }
    <li>
      <svg viewBox="-5 -5 10 10" aria-hidden="true">
        <path class="hooks" d="M0 0 {hook_symbol}"/>
      </svg>
      "Hook"
    </li>
    <li>
      <svg viewBox="-5 -5 10 10" aria-hidden="true">
        <path class="wraps" d="M0 0 {wrap_symbol}"/>
      </svg>
      "Wrap"
    </li>
  </ul>
  <p>"Each square is one crossing. Warps are numbered from the left, and rows from the bottom."</p>
}
