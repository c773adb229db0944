// Where the foreman pastes his records, chooses a file of them, or corrects them.
import icons { Icon }
import uploads
import extra/code_view
import ./drafts { Draft }
import ./my_records
import ./opened
import ./trades { Trade }
import ./words

const example = """
  Elm Wharf,4
  2026-09-07,1,Concrete
  2026-09-08,1,Concrete,done
  2026-09-09,2,Concrete
  2026-09-10,2,Concrete,done
  2026-09-16,1,Wiring
  2026-09-18,1,Wiring,done
  2026-09-21,3,Concrete
  """

// Editing begins with "Edit records", or with the first change to the field, so that a form that's
// in use stays open even if another tab keeps the first records. It ends when the records are
// opened, with "Cancel", or on going to another site.
var is_editing = false

// When it closes, it forgets its field and any refusal.
pub live is_open = @is_editing or opened.needs_records

pub fn start_editing() {
  @is_editing = true
  Window.focus("records")
}

pub fn stop_editing() { @is_editing = false }

fn return_to_chart() {
  stop_editing()
  Window.focus("edit-records")
}

pub view RecordsForm(on.open) {
  var draft = Draft.of_kept(my_records.kept_text)
  var chosen: File? = none
  var problem: Text? = none

  // This keeps the field up to date on the screen. `keep` covers a save that the tab never heard
  // of.
  task follow_kept_text {
    restart on my_records.kept_text

    @draft = @draft.following(my_records.kept_text)
  }

  fn stay_open_if_changed() {
    if @draft.is_changed() { @is_editing = true }
  }

  // A file only goes into the field if it needs correcting.
  fn open_draft(take offered: Draft) {
    @problem = none
    is_kept = await my_records.keep(offered) catch refusal {
      (@draft, @problem) = (offered, words.refusal(refusal))
      stay_open_if_changed()
      return
    }

    if not is_kept { return }
    return_to_chart()
    await on.open()
  }

  // The file button's own handler can't ask, since its question may be taken for a stale one.
  task open_file {
    restart on @chosen

    file = @chosen else return
    if await Files.read_text(file) is some(text) {
      await open_draft(Draft.of_file(text))
    } else {
      @problem = "That file couldn't be read as text. Save it as CSV, in UTF-8."
    }
  }

  <form class="records-form" on.submit={await open_draft(@draft)}>
    <uploads.DropZone on.files={@chosen = value.first()}>
      <h2>"Paste your records, or choose a file"</h2>
      // Escape frees the Tab key here, so it mustn't clear the brush too.
      <div on.keydown.escape={event.stop_propagation()}>
        <code_view.CodeField
          id="records"
          aria-label="Records"
          value={edit @draft.text}
          on.input={stay_open_if_changed()}
        />
      </div>
      if @problem is some(problem) { <p class="alert danger" role="alert">{problem}</p> }
      <div class="row">
        <button class="primary">"Open records"</button>
        <uploads.FileButton
          accept=".csv,.txt,text/csv,text/plain"
          multiple={false}
          on.files={@chosen = value.first()}
        >
          <Icon name={icons.file_up}/> "Choose a file"
        </uploads.FileButton>
        if my_records.kept_records is not none {
          <button type="button" class="ghost" on.click={return_to_chart()}>"Cancel"</button>
        }
      </div>
    </uploads.DropZone>
    <Example/>
  </form>
}

view Example() {
  <aside>
    <h3>"Example"</h3>
    <pre>{example}</pre>
    <p>
      "The first line is the site's name and its floors. Each other line is a date, a floor and a trade, with "
      <code>",done"</code> " on the day that the trade finished that floor."
    </p>
    <p>
      "For each day when the site was closed, add a line such as " <code>"2026-09-17,closed"</code>
      ". No trade is blamed for that day."
    </p>
    <p>
      "Records that begin partway through a job still need the earlier trades' " <code>"done"</code>
      " lines."
    </p>
    <p>"The trades are {words.trade_names(Trade.all)}."</p>
    <p>"Your records stay in this browser, and aren't sent anywhere."</p>
  </aside>
}
