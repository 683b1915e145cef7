// One member's ridge as a bar, with a hole for each gap.
import ../club
import ../rules/span { Span }
import ../words
import ./geometry { across, width_of }

pub view Strip(whole: Span, gaps: [Span], ...div) {
  <div class="strip" ...>
    for gap in gaps key gap.start {
      <span
        class="gap"
        style.left="{across(gap.start, whole)}%"
        style.width="{width_of(gap, whole)}%"
        data-tip="{words.span_name(club.ridge, gap)}, {words.km(gap.length())}"
      ></span>
    }
  </div>
}
