// A small picture of a whole trip, which shows only when its chart is too long to fit.
import ../rules/sheet { Flow, Sheet }

// `children` draw the picture. A dot marks each stop that's repaired, and a click goes to that
// stop. The keys can reach every stop in the chart itself, so this is for the pointer alone.
pub view Overview(sheet: Sheet, flows: List<Flow>, children: view()) {
  <div class="overview" aria-hidden="true">
    children()
    for at, counted in sheet.counted() key at {
      <button
        class="plain"
        class.changed={flows[at] != counted}
        tabindex="-1"
        aria-label="Go to {sheet.stops[at].name}"
        data-tip={sheet.stops[at].name}
        on.click={Window.scroll_into_view("stop-{at}")}
      ></button>
    }
  </div>
}
