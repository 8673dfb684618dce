// A slider that's drawn as a scale of thirds, with a bar from where it started to where it is.
import icons { Icon }
import ./range_input { RangeInput }
import ./stops

pub data Scale {
  name: Text,

  // There's one for each mark, though only a few are printed.
  labels: List<Text>,
  printed_every: Int,
  down: Text,
  up: Text,
}

fn Scale.percent(self, marks: Int) -> F64 { 100.0 * F64(marks) / F64(@labels.size - 1) }

// It can be moved from the mark `least` to the mark `most`, and the rest of the scale is hatched.
pub view Ruler(
  scale: Scale,
  least: Int,
  most: Int,
  start: Int,
  mark: Int,
  is_locked: Bool = false,
  on.move: Int,
) {
  live last = scale.labels.size - 1

  <div class="ruler" class.locked={is_locked}>
    <button
      class="ghost icon small"
      aria-label={scale.down}
      data-tip={scale.down}
      disabled={is_locked or mark == least}
      on.click={on.move(mark - 1)}
    >
      <Icon name={icons.chevron_left}/>
    </button>
    <div class="track">
      <Ticks scale={scale} least={least} most={most}/>
      <div class="beyond" style.left="0" style.width="{scale.percent(least)}%"></div>
      <div class="beyond" style.right="0" style.width="{scale.percent(@last - most)}%"></div>
      <div
        class="moved"
        style.left="{scale.percent(min(start, mark))}%"
        style.width="{scale.percent((mark - start).abs())}%"
      ></div>
      <div class="origin" style.left="{scale.percent(start)}%"></div>
      // The browser's own slider lies unseen over the marks that can be reached, and takes the
      // input.
      <div
        class="reach"
        style.left="{scale.percent(least)}%"
        style.right="{scale.percent(@last - most)}%"
      >
        <RangeInput
          aria-label={scale.name}
          aria-valuetext={scale.labels[mark]}
          least={least}
          most={most}
          disabled={is_locked}
          number={mark}
          on.slide={on.move(value)}
        />
      </div>
      <div class="needle" style.left="{scale.percent(mark)}%"></div>
    </div>
    <button
      class="ghost icon small"
      aria-label={scale.up}
      data-tip={scale.up}
      disabled={is_locked or mark == most}
      on.click={on.move(mark + 1)}
    >
      <Icon name={icons.chevron_right}/>
    </button>
  </div>
}

view Ticks(scale: Scale, least: Int, most: Int) {
  for mark, label in scale.labels key mark {
    <div
      class="tick"
      class.whole={mark % stops.thirds_per_stop == 0}
      class.out={mark < least or mark > most}
      style.left="{scale.percent(mark)}%"
      aria-hidden="true"
    >
      if mark % scale.printed_every == 0 {
        <span class.minor={mark / scale.printed_every % 2 == 1}>{label}</span>
      }
    </div>
  }
}
