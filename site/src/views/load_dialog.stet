// What a file of hours would do, or else its mistakes, and the button that loads it.
import widgets/dialog
import widgets/toasts
import ../chain
import ../now
import ../rules/load_preview { Count, Line, LoadPreview, load_outlook }
import ../rules/sheet { Problem }
import ../rules/store { Place }
import ../rules/words { report_text }

// `text` is none if the file isn't UTF-8.
pub data Chosen { name: Text, text: Text? }

const problems_to_name = 20
const places_to_name = 3
const notes_to_show = 8

// The preview follows the desk, so it stays true if another tab changes that.
pub view LoadDialog(file: Chosen, on.close) {
  var failure = ""
  live outlook = file.text.map(text => load_outlook(chain.desk, chain.tills, text, now.today))

  fn load() {
    is_saved = chain.load_hours(file.text else return, file.name) catch _ {
      @failure = "Nothing was loaded, since the stores have just been changed in another tab."
      return
    }

    if is_saved {
      toasts.show("{file.name} was loaded.", kind: :success)
      on.close()
    } else {
      @failure = "This browser has no room for these hours, so nothing was loaded."
    }
  }

  <dialog.AlertDialog class="wide" aria-label="Load {file.name}" on.close={on.close()}>
    <div class="load">
      <h2>"Load {file.name}"</h2>
      <div class="preview stack" tabindex="0" role="group" aria-label="Preview">
        match @outlook {
          none => <p class="alert warning">"It isn't UTF-8 text. Save it as “CSV UTF-8”."</p>
          some(:refused(problems)) => <Problems problems={problems}/>
          some(:ready(preview)) => <Preview preview={preview}/>
        }
      </div>
      if not @failure.is_empty() { <p class="alert warning" role="alert">{@failure}</p> }
      <footer>
        <button autofocus on.click={on.close()}>"Cancel"</button>
        if @outlook is some(:ready(preview)) and preview.has_news() {
          <button class="primary" on.click={load()}>"Load it"</button>
        }
      </footer>
    </div>
  </dialog.AlertDialog>
}

view Problems(problems: [Problem]) {
  <p class="alert warning">
    "It has {problems.size.with_noun("mistake", "mistakes")}, so nothing can be loaded."
    if problems.size > problems_to_name { " These are the first {problems_to_name}." }
  </p>
  <ul class="lines problems">
    for at, problem in problems[..min(problems.size, problems_to_name)] key at {
      <li><span class="muted">"Line {problem.line}"</span> " " <span>{problem.why}</span></li>
    }
  </ul>
}

view Preview(preview: LoadPreview) {
  <dl class="stats">
    <Counted label="New stores" count={preview.stores}/>
    <Counted label="New counters" count={preview.counters}/>
    <Counted label="New changes" count={preview.changes()}/>
  </dl>
  if not preview.has_news() { <p class="alert">"There's nothing new in this file."</p> }
  if not preview.closes.is_empty() {
    <h3>"Reports that will close"</h3>
    <ul class="closes">
      for at, report in preview.closes key at {
        <li>"{report.place.name()}: {report_text(report, now.today)}"</li>
      }
    </ul>
  }
  if not preview.lines.is_empty() {
    <h3>"Changes"</h3>
    <ul class="lines changes">
      for line in preview.lines { <ChangeLine line={line}/> }
    </ul>
  }
}

view Counted(label: Str, count: Count) {
  <div>
    <dt>{label}</dt>
    <dd>{count.added.with_commas()}</dd>
    <dd class="muted">"{count.skipped.with_commas()} skipped"</dd>
  </div>
}

view ChangeLine(line: Line) {
  live notes = line.notes.map((text, places) => (Text(text), places))
  live shown = min(@notes.size, notes_to_show)

  <li>
    <span class="muted">"Line {line.number}"</span> " "
    <div>
      <p class="what">
        <strong>{line.text}</strong> " "
        <small class="muted">"{line.changes.added} new, {line.changes.skipped} skipped"</small>
      </p>
      for (text, places) in @notes[..@shown] key text { <Note text={text} places={places}/> }
      if @shown < @notes.size {
        <details class="more">
          <summary>{(@notes.size - @shown).with_noun("more warning", "more warnings")}</summary>
          for (text, places) in @notes[@shown..] key text { <Note text={text} places={places}/> }
        </details>
      }
    </div>
  </li>
}

view Note(text: Str, places: [Place]) {
  live names = places.map(place => place.name()).join(", ")

  if places.size <= places_to_name {
    <p class="note">"{@names}: {text}"</p>
  } else {
    <details class="note">
      <summary>"{places[0].name()} and {places.size - 1} more: {text}"</summary>
      {@names}
    </details>
  }
}
