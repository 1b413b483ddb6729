// A dialog in which a table is pasted or opened from a file, with a preview of what adding it will
// do.
import icons { Icon }
import uploads
import extra/code_view
import widgets/dialog
import widgets/toasts
import ../desk
import ../rules/rows { Problem, find_long_cells }
import ./removal_preview { preview_sample_removal }
import ./sentences { Sentence }
import ./table_preview { tell_of_long_cells }

const problems_shown = 4

// The words for one kind of table.
pub data Wording { title: Text, field: Text, action: Text, example: Text }

// `children` say what to paste.
pub view PasteForm(
  wording: Wording,
  edit text: Text,
  edit drops_sample: Bool,
  problems: List<Problem>,
  sentences: List<Sentence>,
  can_add: Bool,
  children: view(),
  on.add,
  on.close,
) {
  live lines = @text.lines()
  live marks = problems.map(problem => code_view.Mark {
    line: problem.line,
    start: 0,
    end: @lines.get(problem.line - 1)?.size else 0,
  })

  live removal = if @drops_sample {
    preview_sample_removal(desk.survey, desk.survey_without_sample)
  } else {
    []
  }

  live long_cells = tell_of_long_cells(find_long_cells(@text))

  action open_file(file: File) {
    restart if running

    if await Files.read_text(file) is some(contents) {
      @text = contents
    } else {
      toasts.show("That file isn't text. Save it as CSV (UTF-8), or paste its cells.", kind: :error)
    }
  }

  <dialog.AlertDialog class="paste" aria-label={wording.title} on.close={on.close()}>
    <uploads.DropZone class="stack" on.files={if value.first() is some(file) { open_file(file) }}>
      <h2>{wording.title}</h2>
      <p class="muted">children()</p>
      // The field keeps Tab for itself, so the first Escape leaves it, and the second closes the
      // dialog.
      <div on.keydown.escape.prevent={Window.focus("cancel-paste")}>
        <code_view.CodeField
          aria-label={wording.field}
          autofocus
          placeholder="Paste here, or drop a CSV file."
          indent="\t"
          marks={@marks}
          value={edit @text}
        />
      </div>
      <div class="findings" role="status">
        <Problems problems={problems}/>
        if not @text.is_blank() {
          <Sentences sentences={@removal}/>
          <Sentences sentences={sentences}/>
          <Sentences sentences={@long_cells}/>
        }
      </div>
      if desk.has_sample {
        <label>
          <input type="checkbox" checked={edit @drops_sample}/>"Remove the sample trips"
        </label>
      }
      <div class="row">
        <uploads.FileButton
          class="ghost"
          accept=".csv,.tsv,.txt"
          multiple={false}
          on.files={if value.first() is some(file) { open_file(file) }}
        >
          <Icon name={icons.folder_open}/>
          "Open a file"
        </uploads.FileButton>
        if @text.is_blank() {
          <button class="ghost" on.click={@text = wording.example}>"Show an example"</button>
        }
        <button id="cancel-paste" class="end" on.click={on.close()}>"Cancel"</button>
        <button
          class="primary"
          disabled={not problems.is_empty() or not can_add}
          on.click={on.add()}
        >
          {wording.action}
        </button>
      </div>
    </uploads.DropZone>
  </dialog.AlertDialog>
}

view Sentences(sentences: List<Sentence>) {
  for at, sentence in sentences key at {
    match sentence.tone {
      :plain => <p>{sentence.text}</p>
      :warning => <p class="caution">
        <Icon name={icons.triangle_alert}/><span>{sentence.text}</span>
      </p>
    }
  }
}

view Problems(problems: List<Problem>) {
  for problem in problems[..min(problems.size, problems_shown)] key problem.line {
    <p class="danger">"Line {problem.line}: {problem.message}"</p>
  }
  if problems.size > problems_shown {
    <p class="danger">"And {problems.size - problems_shown} more."</p>
  }
}
