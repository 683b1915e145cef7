// One member's ridge as a bar, with a hole for each gap. `marked` is what a trip would fill in.
import ../club
import ../rules/span { Span }
import ../words
import ./geometry { across, width_of }

pub view Strip(whole: Span, gaps: [Span], marked: [Span] = []) {
  <div class="strip">
    for gap in gaps key gap.start {
      <span
        class="gap"
        style.left="{across(gap.start, whole)}%"
        style.width="{width_of(gap, whole)}%"
        data-tip="{words.span_name(club.ridge, gap)}, {words.km(gap.length())}"
      ></span>
    }
    for span in marked key span.start {
      <span
        class="marked"
        style.left="{across(span.start, whole)}%"
        style.width="{width_of(span, whole)}%"
      ></span>
    }
  </div>
}
