// Says what's brushed, and has sliders to brush with for those who can't or won't drag.
import widgets/range_slider { Range }
import ./brush
import ./job
import ./regions { Span }
import ./words

pub view Scope() {
  <div class="scope">
    <SpanSlider
      noun="floor"
      span={brush.floors}
      count={job.floor_count}
      on.choose={brush.choose_floors(value)}
    />
    <SpanSlider
      noun="week"
      span={brush.weeks}
      count={job.chart_weeks}
      on.choose={brush.choose_weeks(value)}
    />
    <button class="small" disabled={brush.is_whole} on.click={brush.clear()}>"Clear brush"</button>
  </div>
}

view SpanSlider(noun: Str, span: Span, count: Size, on.choose: Span) {
  var range = Range { low: span.first + 1, high: span.end }

  task follow_brush {
    restart on span

    @range = Range { low: span.first + 1, high: span.end }
  }

  <div class="span-slider">
    <b>{words.span_name(noun, span)}</b>
    <range_slider.Slider
      aria-label="Brushed {noun}s"
      low_label="First {noun}"
      high_label="Last {noun}"
      min={1}
      max={count}
      value={edit @range}
      on.input={on.choose(Span.between(@range.low - 1, @range.high - 1))}
    />
  </div>
}
