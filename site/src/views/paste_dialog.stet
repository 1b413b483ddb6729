// Where counts are pasted or opened from a file, with a preview of what adding them will do.
import icons { Icon }
import uploads
import extra/code_view
import widgets/dialog
import widgets/toasts
import ../desk
import ../rules/paste { read_counts }
import ../rules/rows { Problem }
import ../rules/survey { Survey }
import ./paste_summary { summarize }

const example = """
  route,departs,bus,stop,on,off,certainty
  5,07:30,B9,Depot,14,0,sure
  5,07:30,B9,Park Gate,9,4,guess
  5,07:30,B9,Clinic,3,8,fair
  5,07:30,B9,Terminus,0,12,sure
  """

const problems_shown = 4

var is_open = false

// This outlasts the dialog, so that a stray Escape doesn't lose a paste that's half corrected.
var text = ""

pub fn start_pasting() { @is_open = true }

// Pasting anywhere on the page opens the dialog, with that text in it.
pub fn catch_paste(paste: TextEvent) {
  if paste.in_text_field or paste.text.is_blank() { return }
  paste.prevent_default()
  @text = paste.text
  @is_open = true
}

action open_file(file: File) {
  restart if running

  if await Files.read_text(file) is some(contents) {
    @text = contents
  } else {
    toasts.show("That file isn't text. Save it as CSV (UTF-8), or paste its cells.", kind: :error)
  }
}

pub view PasteDialog(on.add) {
  if @is_open {
    <dialog.AlertDialog class="paste" aria-label="Paste counts" on.close={@is_open = false}>
      <PasteForm on.add={on.add()}/>
    </dialog.AlertDialog>
  }
}

view PasteForm(on.add) {
  var drops_sample = true
  live base = if desk.is_sample and @drops_sample { Survey() } else { desk.survey }
  live reading = read_counts(@text)
  live summary = summarize(@base, @reading)
  live lines = @text.lines()
  live marks = @reading.problems.map(problem => code_view.Mark {
    line: problem.line,
    start: 0,
    end: @lines.get(problem.line - 1)?.size else 0,
  })

  fn add() {
    if not desk.replace_survey(@summary.survey) { return }
    on.add()
    @text = ""
    @is_open = false
  }

  <uploads.DropZone class="stack" on.files={if value.first() is some(file) { open_file(file) }}>
    <h2>"Paste counts"</h2>
    <Instructions/>
    // The field keeps Tab for itself, so the first Escape leaves it, and the second closes the
    // dialog.
    <div on.keydown.escape.prevent={Window.focus("cancel-paste")}>
      <code_view.CodeField
        aria-label="Counts"
        autofocus
        placeholder="Paste here, or drop a CSV file."
        indent="\t"
        marks={@marks}
        value={edit @text}
      />
    </div>
    <div class="findings" role="status">
      if not @reading.problems.is_empty() {
        <Problems problems={@reading.problems}/>
      } else if not @text.is_blank() {
        for at, sentence in @summary.sentences key at {
          match sentence.tone {
            :plain => <p>{sentence.text}</p>
            :warning => <p class="caution">
              <Icon name={icons.triangle_alert}/><span>{sentence.text}</span>
            </p>
          }
        }
      }
    </div>
    if desk.is_sample {
      <label><input type="checkbox" checked={edit @drops_sample}/>"Remove the sample trips"</label>
    }
    <div class="row">
      <uploads.FileButton
        class="ghost"
        accept=".csv,.tsv,.txt"
        multiple={false}
        on.files={if value.first() is some(file) { open_file(file) }}
      >
        <Icon name={icons.folder_open}/>
        "Open a file"
      </uploads.FileButton>
      if @text.is_blank() {
        <button class="ghost" on.click={@text = example}>"Show an example"</button>
      }
      <button id="cancel-paste" class="end" on.click={@is_open = false}>"Cancel"</button>
      <button
        class="primary"
        disabled={not @reading.problems.is_empty() or @summary.survey == @base}
        on.click={add()}
      >
        "Add to the survey"
      </button>
    </div>
  </uploads.DropZone>
}

view Instructions() {
  <p class="muted">
    "Copy a row for each stop from your spreadsheet, under the headings "
    <b>"route, departs, stop, on"</b> " and " <b>"off"</b> ". You can add "
    <b>"certainty"</b> " (sure, fair or guess), " <b>"date, direction, starting"</b>
    " (riders already aboard) and " <b>"bus"</b> ", which links a trip to the next."
  </p>
}

view Problems(problems: List<Problem>) {
  for problem in problems[..min(problems.size, problems_shown)] key problem.line {
    <p class="danger">"Line {problem.line}: {problem.message}"</p>
  }
  if problems.size > problems_shown {
    <p class="danger">"And {problems.size - problems_shown} more."</p>
  }
}
