// The frame around every screen.
import icons { Icon }
import router
import widgets/toasts
import widgets/tooltips

pub view Layout(children: view()) {
  <div class="shell">
    <header>
      <a class="brand" href="/"><Icon name={icons.mountain_snow}/>"Section Book"</a>
      <nav>
        <a href="/" aria-current={current_if("")}><Icon name={icons.chart_no_axes_gantt}/>"Club"</a>
        <a href="/members" aria-current={current_if("members")}>
          <Icon name={icons.users}/>"Members"
        </a>
      </nav>
    </header>
    <main class="flow">children()</main>
    <toasts.ToastList/>
    <tooltips.Tooltips/>
  </div>
}

fn current_if(section: Str) -> Literal? {
  if (router.segments().first() else "") == section { "page" } else { none }
}
